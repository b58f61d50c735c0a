Runs: 2 used, 1 partly missing, 1 missing, 0 unexpected
Combinations of alternatives: all 1
Simulation error: kappa 1.45, truncation 3.00

Runs to look into
m9    partly missing  no valid height at P2
lost  missing         no such file or folder

== Miyako ==
2 scenarios lack a height here, so a range shows all that a figure could be.

Height in meters, by rarity
    once in          mean            p5           p50           p95
  100 years  1.54 to 1.58  1.54 to 1.58  1.54 to 1.58  1.54 to 1.58
1,000 years  3.76 to 4.25  3.76 to 4.25  3.76 to 4.25  3.76 to 4.25
5,000 years  6.60 or more  6.60 or more  6.60 or more  6.60 or more

Sources responsible
    once in  reaching  largest shares
  100 years    1.54 m  Trench 98% to 100%, Chile 0% to 2%
1,000 years    3.76 m  Trench 80% to 100%, Chile 0% to 20%
5,000 years    6.60 m  Trench 44% to 100%, Chile 0% to 56%

Yearly chance of exceeding a height
 height                  mean                    p5                   p50                   p95
 0.00 m  1.29e-02 to 1.32e-02  1.29e-02 to 1.32e-02  1.29e-02 to 1.32e-02  1.29e-02 to 1.32e-02
 2.00 m  6.73e-03 to 6.98e-03  6.73e-03 to 6.98e-03  6.73e-03 to 6.98e-03  6.73e-03 to 6.98e-03
 5.00 m  4.13e-04 to 8.18e-04  4.13e-04 to 8.18e-04  4.13e-04 to 8.18e-04  4.13e-04 to 8.18e-04
30.00 m         0 to 7.50e-04         0 to 7.50e-04         0 to 7.50e-04         0 to 7.50e-04
