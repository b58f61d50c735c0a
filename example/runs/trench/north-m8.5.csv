point,height
P1,9.85
P2,10.30
P3,8.75
P4,1.95
