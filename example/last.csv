contest,area,party,votes
mayor,n1,Green,90
mayor,n1,Blue,110
mayor,s1,Green,300
mayor,s1,Blue,500
