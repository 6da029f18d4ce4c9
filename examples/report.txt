front bumper: REPLACE
  mark 1: 50 mm across, 3 mm deep
  because mark 1 touches a forbidden zone: radar window

hood: REPAIR
  marks 1 + 2: 141 mm across, 2.5 mm deep, creased for 58 mm
  because a repair is allowed, and a replacement would raise the bill to 2,020.00

left fender: REPLACE
  marks 1 + 2: 320 mm across, 11 mm deep
  mark 3: 20 mm across, 0 mm deep, torn for 20 mm
  because the size of marks 1 + 2 is 320 mm, and the limit is 300 mm

replace front bumper              380.00
repair hood                       442.50
replace left fender               310.00
mix paint                          75.00  once for front bumper, hood, left fender
remove and refit front bumper       0.00  included in its replacement
remove and refit left headlamp     35.00  for left fender
remove and refit radar             25.00  once for front bumper, left fender
aim headlamps                      40.00  for left fender
calibrate radar                   250.00  once for front bumper, left fender
Total                           1,557.50
Total-loss threshold            1,500.00

TOTAL LOSS: the bill is 57.50 over the threshold.
