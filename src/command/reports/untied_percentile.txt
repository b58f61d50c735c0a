Runs: 1 used, 0 partly missing, 0 missing, 0 unexpected
Combinations of alternatives: all 983,040

== Kuji ==

Height in meters, by rarity
  once in   mean    p5    p50    p95
500 years  10.00  0.00  10.00  10.00

Sources responsible
  once in  reaching  largest shares
500 years   10.00 m  Z 100%

Yearly chance of exceeding a height
height      mean  p5       p50       p95
1.00 m  9.46e-03   0  9.95e-03  9.95e-03
