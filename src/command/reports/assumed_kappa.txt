Runs: 6 used, 0 partly missing, 0 missing, 0 unexpected
Combinations of alternatives: all 2
Simulation error: kappa 1.25 to 1.35, truncation 3.00
Assumed: Japan Trench:whole/rare

== Kuji ==

Height in meters, by rarity
    once in  mean    p5   p50   p95
  100 years  1.88  1.87  1.87  1.91
  500 years  3.40  3.15  3.15  5.37
2,000 years  8.83  8.51  8.51  9.29

Sources responsible
    once in  reaching  largest shares
  100 years    1.88 m  Japan Trench 85%, Outer rise 15%
  500 years    3.40 m  Outer rise 54%, Japan Trench 46%
2,000 years    8.83 m  Japan Trench 89%, Outer rise 11%

Yearly chance of exceeding a height
 height      mean        p5       p50       p95
 1.00 m  1.48e-02  1.47e-02  1.47e-02  1.50e-02
 4.00 m  1.66e-03  1.30e-03  1.30e-03  2.49e-03
 8.00 m  6.78e-04  5.87e-04  5.87e-04  8.90e-04
12.00 m  8.63e-05  8.13e-05  8.13e-05  9.79e-05
