point,height
P1,1.15
P2,0.74
P3,0.81
P4,0.79
