Runs: 6 used, 0 partly missing, 0 missing, 0 unexpected
Combinations of alternatives: all 2
Assumed: Japan Trench:worst

== Kuji ==

Height in meters, by rarity
    once in   mean     p5    p50    p95
  100 years   2.00   2.00   2.00   2.00
  500 years   3.50   3.50   3.50   6.00
2,000 years  15.00  15.00  15.00  15.00

Sources responsible
    once in  reaching  largest shares
  100 years    2.00 m  Japan Trench 90%, Outer rise 10%
  500 years    3.50 m  Outer rise 55%, Japan Trench 45%
2,000 years   15.00 m  Japan Trench 100%

Yearly chance of exceeding a height
 height      mean        p5       p50       p95
 1.00 m  1.52e-02  1.51e-02  1.51e-02  1.54e-02
 4.00 m  1.79e-03  1.25e-03  1.25e-03  3.06e-03
 8.00 m  1.25e-03  1.25e-03  1.25e-03  1.25e-03
12.00 m  1.25e-03  1.25e-03  1.25e-03  1.25e-03
