# Spring. The outfall flushes out the salt that the sea lock lets in. Rates are in L/s.
2027-04-01 pump inlet 6000
2027-04-01 pump lock 150
2027-04-01 pump outfall 4000
2027-04-01 intake trees 300
2027-04-01 intake bulbs 500
2027-04-01 intake grass 700

# The farms begin to irrigate.
2027-06-01 intake bulbs 1500
2027-06-01 intake grass 1500

# The river runs low, and the sea creeps up it. The inlet is shut two days too late.
2027-07-10 water river 900
2027-07-12T08:00:00+02:00 pump inlet 0

# With no water to spare, flushing stops, and the dune canal turns around.
2027-07-12T08:00:00+02:00 pump outfall 0
2027-07-12T08:00:00+02:00 pump lock 300

# Rain upstream.
2027-09-05 water river 150
2027-09-05 pump inlet 9000
2027-09-05 pump outfall 6000

2027-10-01 end
