point,height
P1,8.70
P2,12.45
P3,15.10
P4,8.35
