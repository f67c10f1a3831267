# Twelve sets of 15 signals, declared set by set. No row uses two of a set.
signal a1
signal a2
signal a3
signal a4
signal a5
signal a6
signal a7
signal a8
signal a9
signal a10
signal a11
signal a12
signal a13
signal a14
signal a15
signal b1
signal b2
signal b3
signal b4
signal b5
signal b6
signal b7
signal b8
signal b9
signal b10
signal b11
signal b12
signal b13
signal b14
signal b15
signal c1
signal c2
signal c3
signal c4
signal c5
signal c6
signal c7
signal c8
signal c9
signal c10
signal c11
signal c12
signal c13
signal c14
signal c15
signal d1
signal d2
signal d3
signal d4
signal d5
signal d6
signal d7
signal d8
signal d9
signal d10
signal d11
signal d12
signal d13
signal d14
signal d15
signal e1
signal e2
signal e3
signal e4
signal e5
signal e6
signal e7
signal e8
signal e9
signal e10
signal e11
signal e12
signal e13
signal e14
signal e15
signal f1
signal f2
signal f3
signal f4
signal f5
signal f6
signal f7
signal f8
signal f9
signal f10
signal f11
signal f12
signal f13
signal f14
signal f15
signal g1
signal g2
signal g3
signal g4
signal g5
signal g6
signal g7
signal g8
signal g9
signal g10
signal g11
signal g12
signal g13
signal g14
signal g15
signal h1
signal h2
signal h3
signal h4
signal h5
signal h6
signal h7
signal h8
signal h9
signal h10
signal h11
signal h12
signal h13
signal h14
signal h15
signal i1
signal i2
signal i3
signal i4
signal i5
signal i6
signal i7
signal i8
signal i9
signal i10
signal i11
signal i12
signal i13
signal i14
signal i15
signal j1
signal j2
signal j3
signal j4
signal j5
signal j6
signal j7
signal j8
signal j9
signal j10
signal j11
signal j12
signal j13
signal j14
signal j15
signal k1
signal k2
signal k3
signal k4
signal k5
signal k6
signal k7
signal k8
signal k9
signal k10
signal k11
signal k12
signal k13
signal k14
signal k15
signal l1
signal l2
signal l3
signal l4
signal l5
signal l6
signal l7
signal l8
signal l9
signal l10
signal l11
signal l12
signal l13
signal l14
signal l15
top:
c5 i15 l13
a13 b15 f2 k7 l11
e13 h14 i14
b12 c14 d15 f3 h2
a5 i10 k4 l4
b11 c2 d13 e3 k12
b4 l10
a10 d12 e12 f13 g7 i3 k14
d11 e14 g6 i10 j3
b11 c7 f2 h3 i8 j2 l5
a12 f13 g11 h3 i5 j15 k3 l11
a10 e11 f9 i12 j5 k13
a5 f5 g7 i10 j6 k4
a15 d14 f11 h2 i3 j15
d8 e14 h11 k1 l11
a1 b12 g10 j3 k14
b15 f9 i3 j1 k4
e12 k14
a10 b3 c6 d6 f10 g5 h10 i7 k2
a1 b14 d7 f2 g15 i13 k8 l8
a5 b11 f11 g13 h12 i7 j7 l15
d6 e5 g4 h2 k9
b7 c11 d13 e3 f8 g9 i10 k7
a9 d8 j12
b3 e7 i2 l3
a1 c14 d3 g7
e9 g8 k14
b3 c10 d2 f14 g7 h7 i11 k12
a1 c15 g6 h10 k13 l1
b6 c9 e13 l2
c14 d15 e5 l13
a6 e1 g5 l2
h15 l2
a3 c8 d7 e15 g5 h2 i12 j6 k14
b15 c1 d11 h12 i10 j3 k2
b1 d8 f15 i2 j10 k7
c4 d3 e7 i12 j7 k7
a7 b6 c8 g1 h12 j6 k8 l3
b9 d12 e7 f7 g4 i9 j8 l13
a1 c8 d5 e11 f10 g12 i8 k13 l11
b15 d7 g2 i14
a13 b9 c9 g14 h9 i9 l11
d8 e11 f2 h10 k11
a8 f3 h10 i6 l9
c12 e6 f10 g5 k13
a7 c3 d11 f8 h6 i15 j6 l13
d4 f7 g11 h3 i12 k10 l2
c15 e1
c5 d1 e1 f1 g13 h4 j15 k4 l2
b6 c8 e9 f6 g14 i4 j12 l14
a8 b12 c5 e8 g15 k2 l14
b15 c10 d7 g3 h4 i14 j6 k7 l15
a9 h1 i13 k7 l5
c9 f11 g12 i12 l14
b5 d11 g1 i10
a3 c13 d15 h12 i4 k10 l8
b14 c10 d8 e4 g15 k14 l3
e1 f6 i8 l6
b6 d11 e1 g4 h4 j14 k11 l15
b3 c3 g1 h5
c7 d9 e14 i4 l1
g14 k10 l6
c15 f11 g4 i13 j5
a9 g11 h7 j8 k5
a11 i14 k10
c11 f15 h14 j14 k3
a11 b8 f3 h6
d9 f14 g3 h11 i2
a7 b5 c13 j13 k3
b11 e8 h10 l3
f15 g3 j8 k12 l9
c4 d15 e7 h15 j6 k1
b7 c13 i10 j12 k14 l8
b2 d1 e12 f9 h14 k15 l13
b3 d5 f15 g8
d3 e10 g3 i5 j12 k5
d3 e10 f9 g13 h2 i13 k8
c13 g14 i10 j8 k7
c6 e3 f15 h11 i5
b15 d1 e10 k1
a7 b2 c6 d7 g8
b13 d11 g6 j15
b6 c9 e13 h15 j1
b4 d4 e3 i10 k10 l7
b3 c14 d1 e13 h3 j1 k10
a4 c4 e7 g2 h7 i7 j7 k8 l10
a5 d1 h10 i13 j11 k15
a7 b7 e2 h6 j15 l9
a6 b11 c8 f5 g10 h7 j7 k7 l12
a3 b10 c1 d7 h7 k4 l1
c15 e13 f2 k3 l9
c7 f15 h7
c1 h13 j11
a12 c13 d2 h8 i12 j8 l3
c14 f11 k12
a10 b7 c8 g10 h4 l14
c5 d9 e5 h2 l2
a4 c6 e14 f11 g9 h1
e2 g8 i4 j6
a2 b7 c6 f5 k7
b6 f15 g5 h7 k2
a8 b15 c3 e4 f7
a7 d11 e8 f15 i1 k2 l12
a2 b12 c4 e9 f2 j8 k1
b9 c4 d7 e13 f4 g13 h5 i6
c2 e12 f13 h10 j7 l2
d3 f7 g2 i14 l13
b12 g4 h8 i8 j11
a14 c5 f1 g1 h10
a4 b1 j15
b12 f8 g8 k1 l4
a11 d13 h11 i11 j6 l8
a11 b8 c4 g8 i6 k4 l7
c4 i9 k12
a7 c2 f14 g14 i8 j10 k15
a7 d10 e2 f6 i9 k12
a10 f7 g11 h7 i5 j13
b9 d8 g3 h2 j13 l2
g9 i3 l10
b3 c15 d9 f14 g3 h11 j11 l12
b2 d2 e5 h8 i9 k2
b5 c7 e1 h14 j9 l13
d10 e7 f10 g6 l3
b13 d2 e14 f3 h13 i7 j4 l7
c12 f3 g5 i5 k14
a15 c13 g4
a8 d3 e7 f9 h14 i1 l12
d7 g2 i4
a13 b8 c12 f11 h10 i11 j14
b8 g5 h8 l14
b10 c15 h4 i3
f7 g15 i12 j5 l4
f15 g3 k11
a10 c14 d14 e14 g6 h7 l9
a12 b15 c6 d3 f10 l15
d2 e6 i1 j3 k11
d11 e13 j8 k3
a3 e13 f3 j13 k5
d1 i13 l14
a12 b10 d4 e15 g13 h9 j7
b14 c9 d15 e4 g2 i5 j11 k11
e3 i6 j14 k3 l13
a6 b8 c8 f8 g7 l7
c2 d1 e10 f2 i11
a11 d13 h13 j2 l13
d1 f6 g5 k13
a11 d13 g1
d1 i8 j6
d6 e4 f4 k6
a4 b13 c3 f15 g4 l8
b5 d7 e1 f4 h9 j5 l6
e15 f1 g3 k15 l15
b11 c2 f1 i12
a1 e10
b3 e3 g13 h12 j3
b14 d11 f14 h12
b3 f3 h6
a11 c12 d6 f10 h9 i3 j10 l14
a14 d15 f13 g2 h6 i1 j14 k12 l3
e8 h8 i2 j7 k11
b4 c10 d2 h2 i14 j3
j13
a4 b9 e8 i6
a11 b2 d10 f3 g15 h1 j14
a9 b11 d13 f5 h12 j3 k5
a4 d3 f12 g3 h15 j3 l8
d8 e1 f12 j10 k9
a11 b14 i3
f2 g5 j7
a8 b6 c7 d1 g2 i14
a5 b9 d6 i8 k13
b6 c1 d11 e11 g10 l14
a2 d15 g8 h14 i1 j5
a1 b6 e13 h6 k11
a7 b10 c2 f13 j11 l11
c9 d11 f3 g6 j6
a3 c2 d6 f2 h2 i10 j1 k14 l3
a3 e14 h2 i2 k5
a11 d7 f7 i9 j11
c5 e4 g1 h10 l2
d7 h7 l4
b3 g5 h7 i8 k15 l10
a13 d12 f1 g7 i11 l8
f11 i15
d7 h7 i8 j11 k6 l1
b14 f10 g11 i9 l7
a7 b9 c8 d15 e2 i7 j14 k13
a11 c15 g15 h1 i15 j1 k1 l10
a14 c11 d3 e12 h2 k2
a2 f2 g6 i3 j9
b13 f12 h5 i12 j10 k13
d1 e12 g15 h2 l5
c11 d12 e11 f13 i11 j11 l7
f6 g1 i5 k5 l5
d11 e11 j15
a8 b10 d5 g1 i3 k9
b9 g10 j2 l6
a14 k14
d11 e8 i2 k10 l15
b3 c7 d15 f12 g8 h10 i5 k9 l15
c5 h2 j13 k8
a9 b8 k7 l2
a10 c15 j6
c9 d14 g15 h3 i15 j1 k8 l9
a11 c5 d6 h2 k11 l10
a13 b13 d4 e14 f8 g8 i13 j7 l2
c13 e3 g6 j10
a11 b5 f6 h14 j11
a9 b4 c9 f7 h8 k2 l2
c2 e14 g14 h3
b15 f11 i12
a7 e6 f4 h15 j6 l3
a10 j5 k11
a4 d8 e1 k7 l13
a6 c12 e12 g2 i3 k6
g7
a12 b12 c1 f13 g10 k5
g13 i6
b14 e7 k4
a15 b14 g8 h15 i3 j1
f4 h2 i3 j15
d7 f15 g12 h15 j11 k8
a2 c1 d7 i8 k7
a6 b2 e13 g3 j12
a7 c5 d14 e15 g13 i10 j13 k10 l3
a1 b3 e7
b12 d10 e2 f2 g15 k14 l5
a5 b9 e8 f14 g13 l12
c10 d13 e12 g2 h7 i13 j10
a15 e2 g2 h12 l3
b10 d8 f1 h1 j13
c6 f10 g5 k7 l6
c2 d3 e12 f11 i4 l1
a10 c13 d1 f7 j14 k7
a7 b6 i9 k14 l8
c4 d13 e12 f3 g12 h1 k10
e7 f11 g10 i1 l7
c2 d3 e6 f10 j7 k13
a9 b8 d7 i11 j14 k6
a5 c4 e14 f11 g9 k7 l9
d12 e5 h7 j3 l14
c15 d15 h13 i7 j6
b14 e13 h10 i3 j7 l10
a13 b7 c11 d11 j12 k6 l13
a11 e6 g13 h10 j6 k11
a2 d12
a10 b1 d9 f10 h13
a11 b15 e8 f12 g4
a7 d13 h7 i14 j11 l4
b10 c4 e11 g2 j3
a1 b11 d13 e4 h13 i11
e3 h2 i9 j14
b1 g9 h10 i5
d11 e2 l10
b2 i10 j4
b5 d11 g14 i15 j12 k8
a1 f6 h8 i6 j15
a3 d2 e11 i14 j1 k6 l5
b9 c15 d10 f14 g1 j15
b4 c4 d11 e8 i1 l12
a2 e3 f5 g11 k10 l6
a12 c12 d14 e1 i4 j12 l13
d8 e1 f11 g14 j1 k15
b10 c10 d1 h3 i3 j1 k6
b15 c13 e10 g2 h6 l9
a3 e10 i8 j3 k6 l3
a13 b8 d6 e11 f3 g4 h10
a1 b1 c15 h12 i1 l8
c7 e3 f14 g9 i14 j12 k1
d13 e10 h4 i14 j7 l1
a13 c5 g3 i14
a14 e12 h5 j8 k12
a14 d3 g15 i9 j14 k5 l3
b3 c14 f3 h5 i1 j14 k7 l12
c2 g12 h8 l7
a11 b14 c13 g1 h14 i1 j6
c15 e9 f6 h1 j1 l7
c6 d15 g15 j14 k4
a9 b12 e13 i5 l1
c11 d1 e6 f5 h14 k7
b4 c12 g14 h10 j12 k8
d8 h7 i3 j10 l4
b14 d8 g4 h6 i14 j15 l13
d10 e6 h7 i12 j6 k6
e11 g10 i10 l3
a3 c15 e4 f9 h4 i12 l14
b7 e13 f1 i12 l15
a10 e13 i9 k14
a14 c13 d12 e14 h4 i7 k4 l8
b9 d2 l7
a1 d6 g5 k2 l10
b15 d3 h2 i10 j3 k12 l5
a9 b8 f11 i14 j11
a7 b14
b5 c10 d11 k8
b15 c12 f12 j10
a1 i6 l8
c3 d7 e5 h14 l11
a15 b14 e2 h12 i14 k7 l3
a11 d13 i4 j12 l9
e9 f12 g3 h10 i4 j1 k7
d4 f7 j11 k7
a6 i3 l4
a7 c10 d13 h7 i11 k11
a10 b2 c8 e12 f1 g11
d1 f7 j10
b8 d3 e5 h13
c8 f15 i3 l5
b3 f1
b1 e5 f12 h7 k7
a5 c10 d1 e3 f3 h11 i9 k8
a2 b11 g13 h1 k3 l12
a9 h9 k6 l5
a7 d7 e15 f1 g9 h5
a1 b1 c13 e12 i8 j13 k4 l15
g15 j7 k13 l14
b6 c2 d9 f11 i12 l6
a10 h14 j12
b15 c15 e7 f4 g15 h7
b4 c7 e1 f14 j10 l3
a8 b5 d6 e3 i9 k2 l15
c4 d15 e10 f12 g11 k8 l2
a15 e1 f5 h10 i3 j12
b8 f1 g8
a3 f14 l4
a13 b9 e11 h10
c15 e13 g12 j4 l11
i15 k12 l4
a15 b7 c13 h7 i14 j14 l13
a5 b15 d6 e14 g7
a2 b11 c4 d2 e4 h6 i14 k9
d14 e5 f9 k3
a12 b8 d10 f7 j13 l1
a6 c2 g15 h7
a8 c1 d6 f15 g10 j11
g1 h6 i11 k10 l11
c8 d12 g4 i8
a6 b10 d13 e13 f10 k2
a12 b1 c2 e8 f4 h15 k7 l9
f6 k2 l12
b9 l4
b7 f2 h9 i4 k11
b9 e15 g6 j8 k14
b9 c10 d4 g1 h9 i6 j4
j9
g15 l14
b6 f15 g15 h8 i12 k7
a1 c14 d2 e4 g2 i15 j7 k7
b8 c2 d2 e9 g2 h15 i15
a11 b10 d5 h15 j3
b3 d2 f3 g15 h11 i10 j7 l12
d14 e1 i14 j1 k1
c12 g4 h4 i10 k4
b7 c4 e8 f15
a12 b13 c5 e2 i13 j2
d13 e10 g8 h14 l3
a11
a8 i14 j6
h9 i11 j2 l5
c10 d11 e10 f8 i1 k2
g10 j14
c10 d6 e6 f4 g13 h15 k5 l1
c1 d3 g4 j11 k12
b5 c6 g12 h9 j15 k2
a11 b14 d14 e9 f8 i13 l4
b10 e15 f12 h9 i6 k5
c11 f8 g9 h11 i10 j4 l1
a7 b7 c10 d3 e4 f8 k3
a4 c2 g3 h2 i4 j15 l6
a4 f7 g11 h15 k15
b14 d11 e10 g11
c4 e5 g5 h4 i8 k4
a4 b5 d7 e7 h10 j8 l10
b1 e1 f1 i7
b14 e14 h10 i13 j10 l5
b9 c11 d10 e2 h3 j3 l6
a9 b13 c1 f8 h8
b12 d14 f2 i9 j8 k12
a3 b1 c13 f6 g5
a6 c12 d1 e10 f15 g2 j5
b12 d13 f2 h10 l13
a13 h4 i8
a5 e6 g15 h15 k14 l13
c2 e3 h12 i3 l14
f4 g15 h10 i3 j4
l10
a2 c3 d7 f6 h13 i9 j2 l12
a15 b6 d8 i7 j10
c1 f8 g15 h1 i9 j3 k7 l14
a1 e10 f12 g1 j11 k5 l11
c5 d13 j4 l4
a3 b4 c7 f5 g1 h1 i2 k1 l7
c8 d10 g4 h10 i14 j10
c6 d2 g1 h2 i8 l15
d8 e9 f7 g2
b11 c12 d4 f2 g12 i5 j10 l3
b3 c14 h1 i11
f3 g11 k3
a5 b13 c1 f4 g10 i7 k7
c4 d15 e2 i7 j4 k12 l3
a2 b13 e5 g7 h2 i5 j15 k5
b4 c11 g3 i6 j5 l13
d2 e5 f9
c5 g5 h5 j8
c8 d6 f13 g6 h11 j11 l11
c8 d14 e7 i8 k5 l8
a11 c7 e8 h2 i2 l15
c9 d13 i12 j4 l6
a2 c13 d12 e5 k12
a13 d9 f2 g4 h1 i1 j6 k5
a13 b5 d3 e13 f7 g13 k11 l8
a2 c13 e6 f4 i1 j11
a11 c6 g15 h11 i15 k9 l15
b13 c12 g7 h14 i13 k12
a10 f10 h10 i7
a7 b7 c7 g11 j6
a8 h2
b10 c5 d2 g3 i3
b13 f13 l3
a8 d7 e14 j13 k4
a13 b9 c12 f6 g7 j4 l6
a14 c15 d4 f4 g11 i5 l14
a11 b11 e4 g1 j8 l3
h1 l8
a7 c8 d13 e14 f3 h12
a10 d7 f6 g13 i4 j14 k8
a1 b5 d8 f3 g1 h2 j4 k5 l10
j5 k1
a6 b10 c15 e12 i5 l5
d5 e6 g6 i1 j3 l5
c11 e7 f6 h15 i12 l1
a15 b14 c12 f7 g15 h3 k14 l5
b12 d10 e6 h15 l1
b9 e14 g9 h6 i7 j14 k9
c8 e9 h3 i6 k1 l8
a4 b4 c1 e10 g6
a8 f4 g13 k13
a2 b3 f2 k12 l4
a14 b15 g10 h13 i14 j3 l11
i3
a2 b6 e12 k11
i14 k15 l9
c2 e15 f2 l15
a1 b8 c14 d13 e7 i12 j8
e3 f14 g8 h9 i10 k5
a3 f10 k10
c7 d8 h8 i3 k13 l3
e14 g11 i9 j11
c2 f15
e1 g4 h5
a7 b9 c13 d3 e8 f11 h13 j3 k11
c14 e15 f6 h7 j6
a8 d4 e12 g5 h1 j14 k1
c6 h3 i2 l2
d11 h6 i7 l1
a11 b2 d9 e7 f10 g7 j1 k10 l3
c10 h3 l4
a4 d13 g7 j8 k15 l4
c10 d10 k4 l13
a11 f8 j2 k12 l13
a13 c10 f7 i6
a2 d1 e10 j6
a5 c15 d2 f3 g9 j9 l11
c15 e11 h4 i7 j7 l3
b13 e13 i13 k14 l8
a13 c13 e1 f1 g4 l11
a2 c13 d8 g9 h12 i5 k10 l13
a2 b5 d14 e3 g9 i6 k4 l14
b2 g6 h1 j9 k7 l8
b3 c13 e10 g10 h14 j14 k3 l8
a13 e8 g15 h11 l3
c9 e2 h7
d8 f1 h12 k4
a14 e7 i15 j5
a13 b12 d11 e9 j15
a6 b4 c15 d7 e3 f3 h9 l11
c12 f2 h10 k14 l11
a10 e3 g12 h4 j13 k5
a15 c13 i6 j8 l15
c9 d11 e5 f14 g12 h14
a13 b1 c4 f15 h5 k1
d13 i7 j7 k2
c1 e15 i3 l15
a9 b1 f4 h4 k4
e11 g14 k1
a3 c11 g8 h15 l8
a11 e10 f10 g2 h7 k12 l15
b14 d1 e7 f2 k11 l3
c9 d13 f7 j6 l5
a8 b12 d13 e3 k12
a7 f14 j4 k2 l1
a10 c9 e2 k3
a1 b9 i8 k9 l5
c10 d12 e13 f9 h4 k14
a11 b14 c9 d10 g15 h12 i10
a14 b9 e3 g2 k14
b14 d7 e8 i11 l7
b2 g14 i10 k13 l1
d2 f11 g5 h5 j12 l6
b8 c7 e3 g4 h12 i12 j1 l7
b9 c13 k2
a10 b15 d15 e12 i6 k14 l14
a2 b2 c6 d10 f12 i11 k5
a10 c11 e7 f3 h4 i15 k7 l11
a7 b15 e2 g1 l2
b1 d4 f2 h11 j8
b11 d7 e8 f6 h13 i7 k14
e13 f15 g6 h11 i6 l4
b7 c13 h13 i13 j5 k15
b12 e4 f6 g15 h9 l5
c5 d5 f2 j2
a15 b14 c13 d10 g5 j12 -> top
