clubs 12
together

juggler Ann
  selfs 2..4
  passes 3..4
  throws ? ? ? ?
  want 2 passes
  want 1 pass of 4 to Cy

juggler Ben
  selfs 2..4
  passes 3..4
  throws ? ? ? ?
  want 1..2 passes

juggler Cy
  selfs 2..4
  passes 3..4
  throws ? ? ? ?

juggler Di
  selfs 2..4
  passes 3..4
  throws ? ? ? ?
  want 0 catches of 4..
