Runs: 1 used, 0 partly missing, 0 missing, 0 unexpected
Combinations of alternatives: all 2
Simulation error: kappa 1.00 to 1.45, truncation 2.00

== Kuji ==

Height in meters, by rarity
    once in  mean    p5   p50   p95
  500 years  5.00  4.58  4.58  5.00
5,000 years  7.98  5.00  8.43  8.43

Sources responsible
    once in  reaching  largest shares
  500 years    5.00 m  Trench 100%
5,000 years    7.98 m  Trench 100%

Yearly chance of exceeding a height
 height      mean        p5       p50       p95
 3.00 m  3.18e-03  3.11e-03  3.11e-03  3.33e-03
 5.00 m  1.17e-03         0  1.67e-03  1.67e-03
 8.00 m  1.96e-04         0  2.80e-04  2.80e-04
20.00 m         0         0         0         0
