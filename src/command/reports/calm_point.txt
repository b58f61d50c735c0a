Runs: 1 used, 1 partly missing, 1 missing, 0 unexpected
Combinations of alternatives: all 1

Runs to look into
b  partly missing  no valid height at P2
c  missing         no valid height at P1, P2

== Kuji ==
2 scenarios lack a height here, so a range shows all that a figure could be.

Height in meters, by rarity
  once in  mean    p5   p50   p95
500 years  3.00  3.00  3.00  3.00

Sources responsible
  once in  reaching  largest shares
500 years    3.00 m  A 100%

Yearly chance of exceeding a height
height                  mean                    p5                   p50                   p95
1.00 m  9.95e-03 to 1.07e-02  9.95e-03 to 1.07e-02  9.95e-03 to 1.07e-02  9.95e-03 to 1.07e-02
