point,height
P1,5.55
P2,7.90
P3,6.85
P4,2.10
