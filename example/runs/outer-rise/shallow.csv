point,height
P1,4.10
P2,5.65
P3,5.20
P4,NaN
