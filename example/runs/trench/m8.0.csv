point,height
P1,1.62
P2,1.95
P3,1.40
P4,0.88
