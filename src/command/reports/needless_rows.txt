Runs: 2 used, 0 partly missing, 0 missing, 0 unexpected
Combinations of alternatives: all 2

== Kuji ==

Height in meters, by rarity
    once in  mean    p5   p50   p95
  100 years  2.00  2.00  2.00  2.00
1,000 years  9.00  9.00  9.00  9.00

Sources responsible
    once in  reaching  largest shares
  100 years    2.00 m  Trench 100%
1,000 years    9.00 m  Trench 100%

Yearly chance of exceeding a height
height      mean        p5       p50       p95
1.00 m  1.44e-02  1.44e-02  1.44e-02  1.44e-02
5.00 m  2.00e-03  2.00e-03  2.00e-03  2.00e-03
