point,height
P1,1.70
P2,3.15
P3,3.60
P4,5.40
