Runs: 1 used, 0 partly missing, 0 missing, 0 unexpected
Combinations of alternatives: all 1
Simulation error: kappa 1.50, truncation 3.00

== Kuji ==

Height in meters, by rarity
     once in  mean    p5   p50   p95
   100 years  0.00  0.00  0.00  0.00
   250 years  2.85  2.85  2.85  2.85
 1,000 years  5.63  5.63  5.63  5.63
10,000 years  9.11  9.11  9.11  9.11

Sources responsible
     once in  reaching  largest shares
   100 years    0.01 m  Trench 100%
   250 years    2.85 m  Trench 100%
 1,000 years    5.63 m  Trench 100%
10,000 years    9.11 m  Trench 100%

Yearly chance of exceeding a height
 height      mean        p5       p50       p95
 0.00 m  4.99e-03  4.99e-03  4.99e-03  4.99e-03
 1.00 m  4.99e-03  4.99e-03  4.99e-03  4.99e-03
 4.00 m  2.50e-03  2.50e-03  2.50e-03  2.50e-03
 8.00 m  2.12e-04  2.12e-04  2.12e-04  2.12e-04
12.00 m  1.01e-05  1.01e-05  1.01e-05  1.01e-05
14.00 m         0         0         0         0
