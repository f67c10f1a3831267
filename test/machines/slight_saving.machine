# Ten pinned fields and 32 rows. Even the best second table saves only 8 of their 480 bits.
signal a1
signal a2
signal a3
signal b1
signal c1
signal c2
signal c3
signal d1
signal e1
signal f1
signal g1
signal g2
signal g3
signal h1
signal i1
signal i2
signal i3
signal j1
field a1 a2 a3
field b1
field c1 c2 c3
field d1
field e1
field f1
field g1 g2 g3
field h1
field i1 i2 i3
field j1
top:
a3 c3 f1
a1 c2 d1 f1 g3 i2 j1
a3 b1 c1 e1 f1 g2 h1 i1
a3 b1 c2 e1 g3 i1 j1
a1 d1 e1 f1 g2 h1 j1
c3 d1 h1 i2 j1
a3 f1 h1 i2 j1
a1 b1 d1 e1 g3 i3
c1 g1 h1 j1
a2 b1 d1 h1 i1 j1
a1 c1 f1
a1 c3 h1 j1
a2 b1 d1 f1 g1 h1
b1 c2 e1 f1 h1 i1 j1
a1 e1 g1 h1
a2 b1 c2 d1 e1 f1 g1 h1 i1 j1
a1 c2 d1 h1 i2
c3 d1 f1 i2
a1 b1 c3 f1 i1
c2 d1 e1 f1 g1 h1 i3 j1
e1 f1 g1 h1 i3
a3 b1 c3 d1 e1 i3 j1
b1 c3 d1 e1 f1 h1
a2 b1 c1 d1 e1 f1 g1 h1 i1
a1 c1 f1 g1 h1 i2 j1
a2 b1 c2 d1 e1 h1 i1
c2 g1 h1 i1
a1 b1 g3 i3
a1 e1 g3 i1
a1 b1 c1 d1 g1 h1 i3
a2 b1 g1 h1 i3 j1
a2 b1 c2 d1 h1 i3 -> top
