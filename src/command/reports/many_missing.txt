Runs: 1 used, 0 partly missing, 23 missing, 0 unexpected
Combinations of alternatives: all 1

Runs to look into
lost1   missing  no such file or folder
lost2   missing  no such file or folder
lost3   missing  no such file or folder
lost4   missing  no such file or folder
lost5   missing  no such file or folder
lost6   missing  no such file or folder
lost7   missing  no such file or folder
lost8   missing  no such file or folder
lost9   missing  no such file or folder
lost10  missing  no such file or folder
lost11  missing  no such file or folder
lost12  missing  no such file or folder
lost13  missing  no such file or folder
lost14  missing  no such file or folder
lost15  missing  no such file or folder
lost16  missing  no such file or folder
lost17  missing  no such file or folder
lost18  missing  no such file or folder
lost19  missing  no such file or folder
lost20  missing  no such file or folder
and 3 more, which runs.csv lists

== Kuji ==
23 scenarios lack a height here, so a range shows all that a figure could be.

Height in meters, by rarity
    once in          mean            p5           p50           p95
  100 years          2.00          2.00          2.00          2.00
1,000 years  2.00 or more  2.00 or more  2.00 or more  2.00 or more

Sources responsible
    once in  reaching  largest shares
  100 years    2.00 m  Trench 100%
1,000 years    2.00 m  Trench 100%

Yearly chance of exceeding a height
height                  mean                    p5                   p50                   p95
1.00 m  1.24e-02 to 1.47e-02  1.24e-02 to 1.47e-02  1.24e-02 to 1.47e-02  1.24e-02 to 1.47e-02
