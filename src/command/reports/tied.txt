Runs: 4 used, 0 partly missing, 0 missing, 0 unexpected
Combinations of alternatives: all 1

== Kuji ==

Height in meters, by rarity
    once in  mean    p5   p50   p95
  100 years  2.00  2.00  2.00  2.00
1,000 years  2.00  2.00  2.00  2.00

Sources responsible
    once in  reaching  largest shares
  100 years    2.00 m  A 50%, B 50%
1,000 years    2.00 m  A 50%, B 50%

Yearly chance of exceeding a height
height      mean        p5       p50       p95
1.00 m  1.98e-02  1.98e-02  1.98e-02  1.98e-02
5.00 m         0         0         0         0
