Runs: 1 used, 1 partly missing, 1 missing, 0 unexpected
Combinations of alternatives: all 1

Runs to look into
m9      partly missing  no valid height at P1
failed  missing         no valid height at P1, P2

== Kuji ==
2 scenarios lack a height here, so a range shows all that a figure could be.

Height in meters, by rarity
    once in          mean            p5           p50           p95
  100 years          2.00          2.00          2.00          2.00
1,000 years  2.00 or more  2.00 or more  2.00 or more  2.00 or more

Sources responsible
    once in  reaching  largest shares
  100 years    2.00 m  Trench 100%
1,000 years    2.00 m  Trench 100%

Yearly chance of exceeding a height
height                  mean                    p5                   p50                   p95
1.00 m  1.24e-02 to 1.49e-02  1.24e-02 to 1.49e-02  1.24e-02 to 1.49e-02  1.24e-02 to 1.49e-02
5.00 m         0 to 2.50e-03         0 to 2.50e-03         0 to 2.50e-03         0 to 2.50e-03

== Miyako ==
1 scenario lacks a height here, so a range shows all that a figure could be.

Height in meters, by rarity
    once in  mean    p5   p50   p95
  100 years  3.00  3.00  3.00  3.00
1,000 years  8.00  8.00  8.00  8.00

Sources responsible
    once in  reaching  largest shares
  100 years    3.00 m  Trench 100%
1,000 years    8.00 m  Trench 100%

Yearly chance of exceeding a height
height                  mean                    p5                   p50                   p95
1.00 m  1.44e-02 to 1.49e-02  1.44e-02 to 1.49e-02  1.44e-02 to 1.49e-02  1.44e-02 to 1.49e-02
5.00 m  2.00e-03 to 2.50e-03  2.00e-03 to 2.50e-03  2.00e-03 to 2.50e-03  2.00e-03 to 2.50e-03
