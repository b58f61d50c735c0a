Runs: 6 used, 0 partly missing, 1 missing, 0 unexpected
Combinations of alternatives: all 3
Simulation error: kappa 1.00 to 1.45, truncation 3.00

Runs to look into
kuril  missing  no such file or folder

== Kuji ==
1 scenario lacks a height here, so a range shows all that a figure could be.

Height in meters, by rarity
    once in           mean            p5            p50             p95
  100 years   2.53 to 2.61          2.00   2.61 to 2.67    2.68 to 2.75
  500 years   5.67 to 6.16          5.00   6.08 to 6.56    8.03 to 8.51
2,000 years  9.29 to 11.67  6.07 to 7.62  9.83 to 12.57  10.91 to 12.86

Sources responsible
    once in  reaching  largest shares
  100 years    2.53 m  Trench 69% to 71%, Chile 28% to 29%, Kuril 0% to 3%
  500 years    5.67 m  Trench 58% to 67%, Chile 28% to 33%, Kuril 0% to 14%
2,000 years    9.29 m  Trench 54% to 91%, Kuril 0% to 40%, Chile 6% to 9%

Yearly chance of exceeding a height
 height                  mean                    p5                   p50                   p95
 1.00 m  2.11e-02 to 2.15e-02  2.02e-02 to 2.05e-02  2.16e-02 to 2.19e-02  2.22e-02 to 2.25e-02
 4.00 m  5.15e-03 to 5.48e-03  4.84e-03 to 5.18e-03  5.05e-03 to 5.38e-03  5.95e-03 to 6.28e-03
 8.00 m  8.42e-04 to 1.17e-03  1.26e-04 to 4.59e-04  9.70e-04 to 1.30e-03  2.02e-03 to 2.35e-03
12.00 m  1.42e-04 to 4.75e-04  3.17e-06 to 3.36e-04  2.28e-04 to 5.61e-04  2.47e-04 to 5.80e-04
