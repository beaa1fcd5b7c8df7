# A dash sorts before the letters, and å is an a with an accent.
# A weight's levels are the letter, its accent and its case.
- 1.1.1
a 10.1.1
A 10.1.2
b 20.1.1
B 20.1.2
c 30.1.1
C 30.1.2
d 40.1.1
D 40.1.2
e 50.1.1
E 50.1.2
f 60.1.1
F 60.1.2
g 70.1.1
G 70.1.2
h 80.1.1
H 80.1.2
i 90.1.1
I 90.1.2
j 100.1.1
J 100.1.2
k 110.1.1
K 110.1.2
l 120.1.1
L 120.1.2
m 130.1.1
M 130.1.2
n 140.1.1
N 140.1.2
o 150.1.1
O 150.1.2
p 160.1.1
P 160.1.2
q 170.1.1
Q 170.1.2
r 180.1.1
R 180.1.2
s 190.1.1
S 190.1.2
t 200.1.1
T 200.1.2
u 210.1.1
U 210.1.2
v 220.1.1
V 220.1.2
w 230.1.1
W 230.1.2
x 240.1.1
X 240.1.2
y 250.1.1
Y 250.1.2
z 260.1.1
Z 260.1.2
å 10.2.1
Å 10.2.2
