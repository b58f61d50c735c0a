Runs: 6 used, 0 partly missing, 0 missing, 0 unexpected
Combinations of alternatives: all 2
Assumed: Japan Trench:whole/rare

== Kuji ==

Height in meters, by rarity
    once in  mean    p5   p50   p95
  100 years  2.00  2.00  2.00  2.00
  500 years  3.50  3.50  3.50  6.00
2,000 years  9.00  9.00  9.00  9.00

Sources responsible
    once in  reaching  largest shares
  100 years    2.00 m  Japan Trench 90%, Outer rise 10%
  500 years    3.50 m  Outer rise 65%, Japan Trench 35%
2,000 years    9.00 m  Japan Trench 100%

Yearly chance of exceeding a height
 height      mean        p5       p50       p95
 1.00 m  1.48e-02  1.47e-02  1.47e-02  1.50e-02
 4.00 m  1.38e-03  8.33e-04  8.33e-04  2.65e-03
 8.00 m  8.33e-04  8.33e-04  8.33e-04  8.33e-04
12.00 m         0         0         0         0
