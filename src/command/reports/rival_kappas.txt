Runs: 3 used, 0 partly missing, 0 missing, 0 unexpected
Combinations of alternatives: all 2
Simulation error: kappa 1.25 to 1.55, truncation 2.30 to 3.00

== Kuji ==

Height in meters, by rarity
     once in   mean     p5    p50    p95
   100 years   2.17   2.12   2.23   2.23
 1,000 years   8.50   8.35   8.35   8.63
10,000 years  15.46  12.53  17.22  17.22

Sources responsible
     once in  reaching  largest shares
   100 years    2.17 m  Trench 67%, Chile 33%
 1,000 years    8.50 m  Trench 96%, Chile 4%
10,000 years   15.46 m  Trench 100%

Yearly chance of exceeding a height
 height      mean        p5       p50       p95
 1.00 m  1.70e-02  1.68e-02  1.68e-02  1.73e-02
 3.00 m  6.05e-03  4.96e-03  6.77e-03  6.77e-03
10.00 m  6.18e-04  5.30e-04  6.77e-04  6.77e-04
16.00 m  8.57e-05         0  1.43e-04  1.43e-04
