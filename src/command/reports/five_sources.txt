Runs: 5 used, 0 partly missing, 0 missing, 1 unexpected
Combinations of alternatives: all 1

Runs to look into
spare  unexpected  it isn't in scenarios.csv

== Kuji ==

Height in meters, by rarity
    once in  mean    p5   p50   p95
   10 years  0.00  0.00  0.00  0.00
  100 years  2.00  2.00  2.00  2.00
2,000 years  4.00  4.00  4.00  4.00

Sources responsible
    once in  reaching  largest shares
   10 years    0.01 m  C 75%, B 25%, D <1%, and 1 more
  100 years    2.00 m  C 75%, B 25%, D <1%, and 1 more
2,000 years    4.00 m  B 99%, D <1%, A <1%

Yearly chance of exceeding a height
height      mean        p5       p50       p95
1.00 m  1.59e-02  1.59e-02  1.59e-02  1.59e-02
3.00 m  4.02e-03  4.02e-03  4.02e-03  4.02e-03

== Inland ==

Height in meters, by rarity
    once in  mean    p5   p50   p95
   10 years  0.00  0.00  0.00  0.00
  100 years  0.00  0.00  0.00  0.00
2,000 years  0.00  0.00  0.00  0.00

Sources responsible
    once in  reaching  largest shares
   10 years    0.01 m  none
  100 years    0.01 m  none
2,000 years    0.01 m  none

Yearly chance of exceeding a height
height  mean  p5  p50  p95
1.00 m     0   0    0    0
3.00 m     0   0    0    0
