Runs: 6 used, 0 partly missing, 0 missing, 0 unexpected
Combinations of alternatives: all 1
Assumed: Outer rise:steep
Assumed: Japan Trench:whole/frequent

== Kuji ==

Height in meters, by rarity
    once in  mean    p5   p50   p95
  100 years  2.00  2.00  2.00  2.00
  500 years  9.00  9.00  9.00  9.00
2,000 years  9.00  9.00  9.00  9.00

Sources responsible
    once in  reaching  largest shares
  100 years    2.00 m  Japan Trench 89%, Outer rise 11%
  500 years    9.00 m  Japan Trench 100%
2,000 years    9.00 m  Japan Trench 100%

Yearly chance of exceeding a height
 height      mean        p5       p50       p95
 1.00 m  1.67e-02  1.67e-02  1.67e-02  1.67e-02
 4.00 m  4.31e-03  4.31e-03  4.31e-03  4.31e-03
 8.00 m  2.50e-03  2.50e-03  2.50e-03  2.50e-03
12.00 m         0         0         0         0
