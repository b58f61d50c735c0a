Runs: 4 used, 0 partly missing, 0 missing, 0 unexpected
Combinations of alternatives: all 2

== 宮古 ==

Height in meters, by rarity
     once in   mean    p5    p50    p95
    50 years   0.00  0.00   0.00   0.00
   100 years   1.01  1.01   1.01   1.01
   250 years   3.25  3.25   3.25   3.25
   500 years   3.25  3.25   3.25   5.00
 1,000 years  15.20  5.00  15.20  15.20
 2,500 years  15.20  5.00  15.20  15.20
 5,000 years  15.20  5.00  15.20  15.20
10,000 years  15.20  5.00  15.20  15.20

Sources responsible
     once in  reaching  largest shares
    50 years    0.01 m  日本海溝 83%, Chile 17%
   100 years    1.01 m  日本海溝 83%, Chile 17%
   250 years    3.25 m  Chile 62%, 日本海溝 38%
   500 years    3.25 m  Chile 62%, 日本海溝 38%
 1,000 years   15.20 m  日本海溝 100%
 2,500 years   15.20 m  日本海溝 100%
 5,000 years   15.20 m  日本海溝 100%
10,000 years   15.20 m  日本海溝 100%

Yearly chance of exceeding a height
 height      mean        p5       p50       p95
 0.20 m  1.72e-02  1.70e-02  1.70e-02  1.75e-02
 0.50 m  1.72e-02  1.70e-02  1.70e-02  1.75e-02
 1.00 m  1.72e-02  1.70e-02  1.70e-02  1.75e-02
 2.00 m  4.82e-03  4.66e-03  4.66e-03  5.19e-03
 3.00 m  4.82e-03  4.66e-03  4.66e-03  5.19e-03
 5.00 m  1.17e-03         0  1.67e-03  1.67e-03
 7.50 m  1.17e-03         0  1.67e-03  1.67e-03
10.00 m  1.17e-03         0  1.67e-03  1.67e-03
15.00 m  1.17e-03         0  1.67e-03  1.67e-03
20.00 m         0         0         0         0
30.00 m         0         0         0         0
