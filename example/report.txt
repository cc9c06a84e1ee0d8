Rain is a total of 0.2 or more in a forecast's window.

Lead  Scored  Excluded   Brier  Reliability  Resolution  Uncertainty
 24h       5         2  0.1600       0.0267      0.1067       0.2400
 48h       5         2  0.2520       0.0187      0.0067       0.2400

Brier = reliability - resolution + uncertainty, apart from rounding.
Lower is better for Brier and reliability, and higher is better for resolution.

Lead 24h (windows of 12h)
Probability  Scored  Rained  Frequency
       0.20       3       1     0.3333
       0.80       2       2     1.0000
Excluded 1 (missing): a reading in the window is marked as missing
Excluded 1 (overhang): the readings span the window, but no run of them fits it exactly

Lead 48h (windows of 12h)
Probability  Scored  Rained  Frequency
       0.30       2       1     0.5000
       0.60       3       2     0.6667
Excluded 1 (gap): no reading is listed for some or all of the window
Excluded 1 (missing): a reading in the window is marked as missing
