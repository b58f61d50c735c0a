point,height
P1,3.80
P2,2.45
P3,4.25
P4,2.90
