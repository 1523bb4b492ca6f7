FILE|1
CONTEST|mayor|Mayor of Riverton|city
CANDIDATE|mayor|ng|Alice Ng|Green
CANDIDATE|mayor|roy|Bo Roy|Blue
AREA|mayor|n1
VOTE|ng|120
VOTE|roy|800
AREA|mayor|s1
VOTE|ng|70
VOTE|roy|30
END|9|1020
