// The wrecks as they lie, with one row for each metre of depth. A load and its bags are two tiles
// tall, so a passage that it has to take must be too.

pub const marigold: List<Text> = [
  `                                            `,
  `                                            `,
  `                                            `,
  `                                            `,
  `                                            `,
  `                                            `,
  `                     |                      `,
  `                     |                      `,
  `    ##########       |                      `,
  `    #.o..o..o#       |                      `,
  `    #.........       |                      `,
  `    #.........       |                 ===  `,
  `    #.....x...       |              ####    `,
  `   #======================...==========###  `,
  `   #..........#..............#.........##   `,
  `   #.o..o..o.....o...o...o......o..o...#    `,
  `   #...................................#    `,
  `   #.......x..#......xx......#........##    `,
  `   ##=..=======================..=====#     `,
  `    #.......#.......#.......#.........#     `,
  `    #...............#.......#........##     `,
  `    #.....x.........#................#      `,
  `    ##...xxx........#....x...........#      `,
  `     #=======..===========..=========#      `,
  `     #.........#....#........#......##      `,
  `"    ##........#...................         `,
  `" "   #..................x.........       " `,
  `%"" " ##........x.......xx...#...### "    ""`,
  `%%%%%%%############################%%"    "%`,
  `%%%%%%%%%%%%%%%%%%%%%%%%%%%%%%%%%%%%%%%%%%%%`,
  `%%%%%%%%%%%%%%%%%%%%%%%%%%%%%%%%%%%%%%%%%%%%`,
  `%%%%%%%%%%%%%%%%%%%%%%%%%%%%%%%%%%%%%%%%%%%%`,
]

// A galleon. Her high stern cabin has no door, only a hatch in its floor.
pub const santa_lucia: List<Text> = [
  `                                            `,
  `                                            `,
  `                                            `,
  `                                            `,
  `                                            `,
  `                                            `,
  `                                            `,
  `                       |                    `,
  `           |           |                    `,
  `           |           |                    `,
  `           |           |      ###########   `,
  `           |           |      #.o..o..o.#   `,
  `           |           |      #.........#   `,
  `           |           |      #.....x...#   `,
  `           |           |  #####..=======#   `,
  `           |           |  #........#..o.#   `,
  ` ==        |           |  ..............#   `,
  `  ####     |           |  ............x.#   `,
  `  #============...======================#   `,
  `  #.......#..............#.........#...##   `,
  `  ##..o.....o.......o........o.......o.#    `,
  `   #...................................#    `,
  `   ##.....#.x.......xx...#.........#...#    `,
  `    #==..===================..=========#    `,
  `    #.........#.........##......#.....##    `,
  `    ##..................#.............#     `,
  `     #..................#.............#     `,
  `     ##....x..#.........#.x.....#....##     `,
  `      #============..=============..=#      `,
  `      ##......#...........#..........#      `,
  `       ##.................#.........##      `,
  `"       ##..........................     "  `,
  `" "      ##...#.......x.............    "" "`,
  `%"" "     ##..#......xx...#....x..##  " ""%%`,
  `%%%%%%%%%%%########################%%%%%%%%%`,
  `%%%%%%%%%%%%%%%%%%%%%%%%%%%%%%%%%%%%%%%%%%%%`,
  `%%%%%%%%%%%%%%%%%%%%%%%%%%%%%%%%%%%%%%%%%%%%`,
]

// A steamer that broke her back on a ledge. Her stern lies in the trench below it.
pub const iron_duchess: List<Text> = [
  `                                            `,
  `                                            `,
  `                                            `,
  `                                            `,
  `                                            `,
  `                                            `,
  `                                            `,
  `                                            `,
  `                                            `,
  `            ||                              `,
  `            ||                              `,
  `            ||                              `,
  `      ###########                           `,
  `      #.o..o..o.#                           `,
  `      #..........                           `,
  `      #...x......                           `,
  ` ###===..==========##                       `,
  ` #..........#......#          ||            `,
  ` ##.o..o..o.....o..#          ||            `,
  `  #................#          ||            `,
  `  ##....xx..#......#       ##########       `,
  `   #============..=#       #.o..o..o#       `,
  `   ##.......#......##      #........#       `,
  `    #................      #....x...#       `,
  `    ##...............   ####=..======#####  `,
  `"    ##..x..#.......    #.......#........#  `,
  `%"    ###############   ....o.......o..o.#  `,
  `%%%%%%%%%%%%%%%%%%%     .................#  `,
  `%%%%%%%%%%%%%%%%%%      #..x....#...x....#  `,
  `%%%%%%%%%%%%%%%%%       #=============..=#  `,
  `%%%%%%%%%%%%%%%%        #.....#.........##  `,
  `%%%%%%%%%%%%%%%"        ##..............#   `,
  `%%%%%%%%%%%%%%%"         #..............#   `,
  `%%%%%%%%%%%%%%%%         #....#...xx....#   `,
  `%%%%%%%%%%%%%%%%        ##=..===========#   `,
  `%%%%%%%%%%%%%%%%%       #.......#......##   `,
  `%%%%%%%%%%%%%%%%%"      ...............#    `,
  `%%%%%%%%%%%%%%%%%"      ..............##   "`,
  `%%%%%%%%%%%%%%%%%% "    #....x..#.....#  " "`,
  `%%%%%%%%%%%%%%%%%%%%%%%%###############%%%%%`,
  `%%%%%%%%%%%%%%%%%%%%%%%%%%%%%%%%%%%%%%%%%%%%`,
  `%%%%%%%%%%%%%%%%%%%%%%%%%%%%%%%%%%%%%%%%%%%%`,
]
