Adams	1
Åberg	2
Baker	3
Chalupa	4
co-op	5
coop	6
Dvorak	7
Horak	8
Zeman	9
