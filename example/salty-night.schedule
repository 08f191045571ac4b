2027-07-01T00:00:00Z intake farm 1000  # The farm draws 1,000 L/s.
2027-07-01T01:00:00Z water river 900   # The river turns brackish.
2027-07-01T06:00:00Z end
