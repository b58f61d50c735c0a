Runs: 2 used, 1 partly missing, 0 missing, 0 unexpected
Combinations of alternatives: all 2

Runs to look into
near/all  partly missing  no valid height at P2

== 宮古 ==

Height in meters, by rarity
    once in  mean    p5   p50   p95
  100 years  1.25  1.25  1.25  1.25
1,000 years  9.50  4.00  9.50  9.50

Sources responsible
    once in  reaching  largest shares
  100 years    1.25 m  Far 80%, Near 20%
1,000 years    9.50 m  Near 100%

Yearly chance of exceeding a height
height      mean        p5       p50       p95
1.00 m  1.24e-02  1.19e-02  1.19e-02  1.39e-02
5.00 m  1.50e-03         0  2.00e-03  2.00e-03

== Kuji ==
1 scenario lacks a height here, so a range shows all that a figure could be.

Height in meters, by rarity
    once in          mean    p5           p50           p95
  100 years          2.00  2.00          2.00          2.00
1,000 years  2.00 or more  2.00  2.00 or more  2.00 or more

Sources responsible
    once in  reaching  largest shares
  100 years    2.00 m  Far 87% to 100%, Near 0% to 13%
1,000 years    2.00 m  Far 87% to 100%, Near 0% to 13%

Yearly chance of exceeding a height
height                  mean        p5                   p50                   p95
1.00 m  9.95e-03 to 1.14e-02  9.95e-03  9.95e-03 to 1.19e-02  9.95e-03 to 1.19e-02
5.00 m         0 to 1.50e-03         0         0 to 2.00e-03         0 to 2.00e-03
