Runs: 1 used, 1 partly missing, 1 missing, 0 unexpected
Combinations of alternatives: all 1

Runs to look into
twice  missing         line 4: the point P1 appears twice
cut    partly missing  no valid height at P2; the last line has no line break, so it may be cut short and wasn't read

== Kuji ==
2 scenarios lack a height here, so a range shows all that a figure could be.

Height in meters, by rarity
    once in          mean            p5           p50           p95
  100 years          2.00          2.00          2.00          2.00
1,000 years  3.00 or more  3.00 or more  3.00 or more  3.00 or more

Sources responsible
    once in  reaching  largest shares
  100 years    2.00 m  Trench 100%
1,000 years    3.00 m  Trench 100%

Yearly chance of exceeding a height
height                  mean                    p5                   p50                   p95
1.00 m  1.35e-02 to 1.38e-02  1.35e-02 to 1.38e-02  1.35e-02 to 1.38e-02  1.35e-02 to 1.38e-02
5.00 m         0 to 1.44e-03         0 to 1.44e-03         0 to 1.44e-03         0 to 1.44e-03
