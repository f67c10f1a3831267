# Eleven pinned fields and 64 rows. Several second tables save bits, and the best one saves 88.
signal a1
signal a2
signal a3
signal b1
signal c1
signal d1
signal e1
signal f1
signal g1
signal h1
signal h2
signal h3
signal i1
signal j1
signal k1
signal k2
signal k3
field a1 a2 a3
field b1
field c1
field d1
field e1
field f1
field g1
field h1 h2 h3
field i1
field j1
field k1 k2 k3
top:
a2 b1 e1 f1 h3 i1 k3
a1 b1 c1 e1 f1 g1 h1 j1 k3
a2 b1 e1 f1 g1 j1 k3
a2 b1 c1 d1 e1 g1 h2 i1 j1 k3
a2 c1 e1 f1 g1 h3 k1
a3 b1 e1 g1 i1 k1
a1 c1 d1 f1 g1 h2 j1 k1
b1 d1 g1 j1 k1
a3 b1 c1 e1 h3 i1 k3
a3 c1 d1 g1 h1 i1 k1
a3 c1 g1 h3 i1 k2
a3 h3 i1 j1 k3
a1 c1 e1 g1 h1 i1 j1 k2
a2 h2 i1 k3
a2 b1 c1 d1 f1 g1 h2 i1 k3
a3 c1 f1 h3 i1 j1 k1
a2 d1 f1 g1 h3 j1 k1
a1 d1 f1 g1 h3 k3
a2 c1 d1 g1 h1 k1
a3 c1 f1 h3 i1 k2
a1 d1 h3 k3
a3 b1 c1 e1 h2 i1 j1 k3
a3 e1 f1 g1 i1 j1 k3
a2 b1 f1 g1 h2 i1 k1
a2 b1 c1 d1 e1 g1 h3 i1 k3
a3 b1 d1 f1 h3 k3
a2 b1 e1 g1 h3 k1
a3 d1 e1 f1 h2 i1 k1
a3 c1 e1 f1 h2 k2
a3 b1 c1 e1 f1 g1 h1 j1 k3
a3 b1 f1 h3 i1 j1 k1
a1 d1 e1 g1 h1 i1 k1
a3 c1 g1 h3 k1
a2 e1 f1 h1 k1
b1 f1 g1 h3 j1 k1
a3 d1 f1 h1 k3
a2 b1 e1 f1 h2 i1 k3
b1 c1 e1 i1 k3
a3 c1 d1 e1 f1 h1 j1 k2
a2 b1 e1 h3 j1 k1
a3 d1 e1 f1 h3 i1 j1 k1
b1 d1 f1 h3 j1 k3
c1 g1 i1 k2
a2 b1 c1 d1 e1 f1 g1 h3 i1 k3
e1 h1 j1 k1
a1 e1 g1 j1 k1
a2 c1 d1 g1 h1 j1 k2
c1 f1 g1 h3 j1 k2
b1 c1 e1 g1 h2 j1 k3
b1 c1 d1 h1 i1 k3
c1 d1 h2 j1 k2
a1 b1 e1 f1 g1 h1 j1 k3
a1 c1 e1 i1 k2
a3 d1 e1 f1 g1 h2 i1 k1
a1 b1 c1 e1 h2 i1 k3
b1 c1 j1 k3
a2 e1 f1 g1 h1 j1 k3
a3 e1 h1 i1 j1 k1
a3 c1 e1 f1 g1 h3 k2
a2 b1 c1 e1 h3 i1 j1 k3
a1 c1 e1 f1 i1 j1 k2
a1 c1 e1 f1 g1 h3 k1
d1 g1 i1 j1 k1
b1 c1 e1 g1 h1 i1 j1 k3 -> top
