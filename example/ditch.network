water    river  150                    # Open water, at 150 mg/L.
junction weir
canal    ditch  river weir 10800 150   # It holds 10,800 m³, at 150 mg/L.
intake   farm   weir 500               # It's warned above 500 mg/L.
