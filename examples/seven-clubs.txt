clubs 7

juggler Ann
  max 5
  throws 4.5>Ben ? ?

juggler Ben
  offset 1/2
  selfs 2..4
  passes 3..4.5
  throws ? ?p ?s
