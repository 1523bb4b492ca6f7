id,name,level,parent
city,Riverton,city,
north,North,district,city
n1,North 1,ward,north
n2,North 2,ward,north
south,South,district,city
s1,South 1,ward,south
