Runs: 1 used, 0 partly missing, 0 missing, 0 unexpected
Combinations of alternatives: all 1
Simulation error: kappa 2.00, truncation 3.00

== Kuji ==

Height in meters, by rarity
    once in            mean              p5             p50             p95
  110 years          159.28          159.28          159.28          159.28
1,000 years  600.00 or more  600.00 or more  600.00 or more  600.00 or more

Sources responsible
    once in  reaching  largest shares
  110 years  159.28 m  Trench 100%
1,000 years  600.00 m  Trench 100%

Yearly chance of exceeding a height
  height      mean        p5       p50       p95
100.00 m  9.74e-03  9.74e-03  9.74e-03  9.74e-03
600.00 m  2.78e-03  2.78e-03  2.78e-03  2.78e-03
