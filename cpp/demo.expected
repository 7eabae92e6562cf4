Place the valley
  Keswick: north-east from level 0
  Portinscale: south-west from level 0
  Braithwaite: north-west from level 0
  Threlkeld: north-east from level 1
  Brigham: north-east from level 2
  Castlerigg: south-east from level 0
View level 0
  draw Keswick at 327000, 523800
  draw Portinscale at 309300, 520800
  draw Braithwaite at 307300, 524100
  draw Castlerigg at 328600, 519700
  Threlkeld is hidden: Keswick blocks its north-east side
  Brigham is hidden: Keswick blocks its north-east side
Fix Castlerigg by hand
  Castlerigg: south from level 1
Open a quarry by Threlkeld
  Threlkeld: south-east from level 1
Undo the fix, and keep the quarry
  Castlerigg: south-east from level 0
Redo the fix
  Castlerigg: south from level 1
Rule out the east for Threlkeld
  Threlkeld: north-west from level 1
Allow the east again
