// The shapes of the letters. Each band has their names, and then eleven rows, of which the seventh
// is the baseline. The symbols are a sketch's: # is a protected part, + is a part that a stroke may
// grow from, and o is the eye of a letter. The digits are the places of the dots above a letter,
// and a, b and c are those of the dots below it.

alif  tooth  wide_tooth  flat_tail  noon_end  yeh_end  hah    hah_end  dal  reh
+     .      ..3         .....      ...       .....    .....  .....    ...  ...
#     .      ...         .....      ...       .....    .....  .....    ...  ...
#     1      2.1         ..3..      ..1       .....    ..1..  ..1..    ..1  ..3
#     .      ...         .....      ...       .....    .....  .....    ...  ...
#     #      ..#         2.1.#      ..#       .....    +####  +####    +##  2.1
#     #      ..#         ....#      ..#       .....    ....#  ....#    ..#  ...
#     +      +#+         +#+##      +.#       ..###    ##+##  #####    +##  ..#
.     .      ...         .....      #.#       ..#..    .....  #....    ...  ..#
.     a      b.a         b.a..      ##+       +.###    ..a.b  ####+    ...  +#+
.     .      ...         .....      ...       #...#    .....  .....    ...  ...
.     .      ..c         ..c..      ...       ##+##    ..c..  c.a.b    ...  ...

seen   seen_end  sad      sad_end    tah    open_ain  open_ain_end  closed_ain
.....  .......   .......  .........  +....  ...       ...           ..1..
.....  .......   .......  .........  #....  ...       ...           .....
3.2.1  ..3.2.1   ....1..  ......1..  #.1..  1..       1..           #####
.....  .......   .......  .........  #....  ...       ...           #ooo#
#.#.#  ..#.#.#   #.#####  ..#.#####  #####  ##+       ##+           #####
#.#.#  ..#.#.#   #.#ooo#  ..#.#ooo#  #ooo#  #..       #..           ..#..
##+##  +.##+##   ####+##  +.####+##  ##+##  +##       ###           +###+
.....  #.#....   .......  #.#......  .....  ...       #..           .....
.....  ###....   .......  ###......  .....  ...       ##+           .....
.....  .......   .......  .........  .....  ...       ...           .....
.....  .......   .......  .........  .....  ...       ...           .....

closed_ain_end  feh  feh_end  qaf_end  kaf    lam  lam_end  meem  meem_end
..1..           2.1  ....1    .....    .....  +    ..+      ...   ...
.....           ...  .....    .....    .....  #    ..#      ...   ...
#####           ###  ..###    ..2.1    ####+  #    ..#      ...   ...
#ooo#           #o#  ..#o#    .....    #....  #    ..#      ...   ...
#####           ###  ..###    ..###    #####  #    ..#      ###   ###
..#..           ..#  ....#    ..#o#    ....#  #    ..#      #o#   #o#
#####           +##  +#+##    +.###    +#+##  +    +.#      +##   ###
#....           ...  .....    #...#    .....  .    #.#      ...   #..
####+           ...  .....    ##+##    .....  .    ##+      ...   +..
.....           ...  .....    .....    .....  .    ...      ...   ...
.....           ...  .....    .....    .....  .    ...      ...   ...

heh  heh_end  waw  hamza
...  2.1      ...  ...
...  ...      ...  ...
###  ..+      ...  ...
#o#  ..#      ...  ...
###  ###      ###  ##+
#o#  #o#      #o#  #..
+##  +##      ###  +##
...  ...      ..#  ...
...  ...      +#+  ...
...  ...      ...  ...
...  ...      ...  ...
