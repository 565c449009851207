! m0,13 l0,4 m0,.5 l0,0
" m0,13 l0,10 m3,13 l3,10
# m3,12 l1,0 m7,12 l5,0 m0,4 l8,4 m0,8 l8,8
$ m7,10.5 l5,12 l3.5,12 h0,9.5 v3.5,6.5 h7,3.5 v3.5,1 l2,1 l0,2.5 m3.5,14 l3.5,-1
% m0,10 v2,13 h4,10 v2,7 h0,10 m10,13 l2,0 m8,3 v10,6 h12,3 v10,0 h8,3
& m10,0 l2.5,8.5 l1.5,10.5 v4,13 h6.5,10.5 v3.5,7 h0,3.5 v4,0 h9,6
' m0,13 l0,10
( m3,14 h0,5.5 v3,-3
) m0,14 h3,5.5 v0,-3
* m3,13 l3,7 m0,11.5 l6,8.5 m0,8.5 l6,11.5
+ m0,5 l8,5 m4,1 l4,9
, m1,1 l0,-2
- m0,5 l4,5
. m0,.5 l0,0
/ m0,-1 l5,13
0 m0,6.5 v3.5,13 h7,6.5 v3.5,0 h0,6.5
1 m0,10.5 l4,13 l4,0 m0,0 l7,0
2 m0,10 v3.5,13 h7,10 l6,7.3 l0,0 l7,0
3 m0,10.5 v3.5,13 h6.5,10 v2.5,7 h7,3.5 v3.5,0 h0,2.5
4 m6,0 l6,13 l0,4 l8,4
5 m6.5,13 l1,13 l.5,7.5 l3,8 h7,4 v3.5,0 h0,2.5
6 m6,13 h0,5 v3.5,0 h7,4 v3.5,8 h0,4.5
7 m0,13 l7,13 l2,0
8 m3.5,7 h.5,10 v3.5,13 h6.5,10 v3.5,7 h0,3.5 v3.5,0 h7,3.5 v3.5,7
9 m1,0 h7,8 v3.5,13 h0,9 v3.5,5 h7,8.5
: m0,.5 l0,0 m0,8.5 l0,8
; m1,1 l0,-2 m1,8.5 l1,8
< m7,9 l0,5 l7,1
= m0,7 l8,7 m0,3 l8,3
> m0,9 l7,5 l0,1
? m0,10.5 v3,13 h6,10 l5.3,8.3 l3,6 l3,4 m3,.5 l3,0
@ m9,6 v6.5,9 h4,5.5 v6.5,2 h9,5 m9,9 l9,4 v11,2 h13,6 v6.5,13 h0,5.5 v7,-2 l9,-2
A m0,0 l5,13 l10,0 m1.7,4 l8.3,4
B m0,0 l0,13 l4,13 h7.5,10 v4,7 l0,7 m4,7 h8,3.5 v4,0 l0,0
C m9,12.3 l6,13 h0,6.5 v6,0 l9,.7
D m0,0 l0,13 l3,13 h9,6.5 v3,0 l0,0
E m7,13 l0,13 l0,0 l7,0 m0,7 l6,7
F m7,13 l0,13 l0,0 m0,7 l6,7
G m9.5,12.2 l6,13 h0,6.5 v6,0 l10,1 l10,6 l6,6
H m0,0 l0,13 m9,0 l9,13 m0,7 l9,7
I m2,0 l2,13 m0,0 l4,0 m0,13 l4,13
J m5,13 l5,4 v1.5,0 l0,.3
K m0,0 l0,13 m8,13 l0,5 m2.5,7.5 l8,0
L m0,13 l0,0 l7,0
M m0,0 l0,13 l5.5,2 l11,13 l11,0
N m0,0 l0,13 l9,0 l9,13
O m0,6.5 v5.5,13 h11,6.5 v5.5,0 h0,6.5
P m0,0 l0,13 l4,13 h8,9 v4,5 l0,5
Q m0,6.5 v5.5,13 h11,6.5 v5.5,0 h0,6.5 m6.5,3 l11,-2
R m0,0 l0,13 l4,13 h7.5,9.5 v4,6 l0,6 m4,6 l8,0
S m7.3,12.2 l4,13 h0,10 v4,6.7 h8,3.3 v4,0 l0,1
T m0,13 l10,13 m5,13 l5,0
U m0,13 l0,4.5 v4.5,0 h9,4.5 l9,13
V m0,13 l5,0 l10,13
W m0,13 l3.5,0 l7,12 l10.5,0 l14,13
X m0,0 l9,13 m0,13 l9,0
Y m0,13 l5,6 l10,13 m5,6 l5,0
Z m0,13 l8,13 l0,0 l8,0
[ m3,14 l0,14 l0,-3 l3,-3
\ m0,13 l5,-1
] m0,14 l3,14 l3,-3 l0,-3
^ m0,8 l3,13 l6,8
_ m0,-2 l8,-2
` m0,14 l2,11
a m1,8.3 l4,9 h7,6 l7,0 m7,5 l4,5 h0,2.5 v3,0 h7,3.5
b m0,13 l0,0 m0,4.5 v3.5,9 h7,4.5 v3.5,0 h0,4.5
c m6,8.5 l4,9 h0,4.5 v4,0 l6,.5
d m7,13 l7,0 m0,4.5 v3.5,9 h7,4.5 v3.5,0 h0,4.5
e m0,5 l7,5 v3.5,9 h0,4.5 v4,0 l6.5,.6
f m5,13 h2,10 l2,0 m0,9 l5,9
g m7,9 l7,0 v3.5,-4 l1,-3.5 m0,4.5 v3.5,9 h7,4.5 v3.5,0 h0,4.5
h m0,13 l0,0 m0,5 v4,9 h7,6 l7,0
i m0,0 l0,9 m0,12.5 l0,13
j m2,9 l2,-2 v0,-4 m2,12.5 l2,13
k m0,13 l0,0 m6,9 l0,3.5 m2,5.3 l6,0
l m0,13 l0,0
m m0,0 l0,9 m0,5 v3.5,9 h6,6 l6,0 m6,5 v9.5,9 h12,6 l12,0
n m0,9 l0,0 m0,5 v4,9 h7,6 l7,0
o m0,4.5 v4,9 h8,4.5 v4,0 h0,4.5
p m0,9 l0,-4 m0,4.5 v3.5,9 h7,4.5 v3.5,0 h0,4.5
q m7,9 l7,-4 m0,4.5 v3.5,9 h7,4.5 v3.5,0 h0,4.5
r m0,0 l0,9 m0,4.5 v4,9
s m5.5,8.5 l3,9 h0,6.8 v3,4.6 h6,2.3 v3,0 l0,.6
t m2,12 l2,2 v5,0 m0,9 l5,9
u m7,9 l7,0 m7,4 v3,0 h0,3 l0,9
v m0,9 l3.5,0 l7,9
w m0,9 l2.5,0 l5.5,8.5 l8.5,0 l11,9
x m0,0 l7,9 m0,9 l7,0
y m0,9 l3.5,0 m7,9 l2.8,-2 v0,-4
z m0,9 l6,9 l0,0 l6,0
{ m4,14 h2,12 l2,8 v0,5.5 h2,3 l2,-1 v4,-3
| m0,14 l0,-3
} m0,14 h2,12 l2,8 v4,5.5 h2,3 l2,-1 v0,-3
~ m0,5 v2,7 l6,5 h8,7
ı m0,0 l0,9
ł m2,13 l2,0 m0,5 l4,8
Ł m2,13 l2,0 l9,0 m0,5 l5,8
ø m0,4.5 v4,9 h8,4.5 v4,0 h0,4.5 m0,-1 l8,10
Ø m0,6.5 v5.5,13 h11,6.5 v5.5,0 h0,6.5 m0,-1 l11,14
æ m1,8.5 l3,9 h6,5 v3,0 h0,2.5 v3,5 l12,5 v9,9 h6,4.5 v9.5,0 l12,.5
ß m0,0 l0,10 v3,13 h6,10 v3,7.5 h7,3.5 v3,0
² m0,12 v2,14 h4,12 l0,7 l4,7
³ m0,14 h4,12.3 v1.5,10.5 h4,8.7 v0,7
’ m1,13 l0,10
‘ m0,13 l1,10
– m0,5 l8,5
— m0,5 l14,5
� m0,0 l0,13 l8,13 l8,0 l0,0
U+0300 m-1.5,14 l1,12
U+0301 m-1,12 l1.5,14
U+0302 m-2,12 l0,14 l2,12
U+0303 m-3,12 l-1.3,13.5 l1.3,12 l3,13.5
U+0304 m-2,12 l2,12
U+0306 m-2,14 v0,12 h2,14
U+0307 m0,12 l0,12.5
U+0308 m-2,12 l-2,12.5 m2,12 l2,12.5
U+030A m-1.7,12.5 v0,14.2 h1.7,12.5 v0,10.8 h-1.7,12.5
U+030C m-2,14 l0,12 l2,14
U+0327 m0,0 l0,-1.5 h2,-2.8 v-1,-4
U+0328 m3,0 h1,-2 v3,-3.5
