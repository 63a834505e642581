disk,rack
a1,A
a2,A
a3,A
b1,B
b2,B
b3,B
c1,C
c2,C
c3,C
