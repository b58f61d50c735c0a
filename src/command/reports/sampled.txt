Runs: 4 used, 0 partly missing, 0 missing, 0 unexpected
Combinations of alternatives: a sample of 100, so the percentiles are estimates

== Kuji ==

Height in meters, by rarity
  once in  mean    p5   p50   p95
100 years  1.50  0.00  4.00  4.00
500 years  4.00  2.00  4.00  9.00

Sources responsible
  once in  reaching  largest shares
100 years    1.50 m  Trench 74%, Chile 26%
500 years    4.00 m  Trench 100%

Yearly chance of exceeding a height
height      mean        p5       p50       p95
1.00 m  1.28e-02  5.82e-03  1.43e-02  1.57e-02
5.00 m  5.00e-04         0         0  2.50e-03
