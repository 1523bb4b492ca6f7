FILE|2
AREA|mayor|n1
VOTE|ng|120
VOTE|roy|80
WITHDRAW|mayor|s1
AREA|mayor|n2
VOTE|ng|70
VOTE|roy|30
END|7|300
