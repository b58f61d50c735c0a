point,height
P1,13.20
P2,17.80
P3,21.65
P4,11.90
