// The stretches that the streets of orders 5 to 100 are laid out from. Besides a street's own
// symbols:
//   ++        where the stretch above or below joins on
//   >> or AA  the piano's start, facing east or north. Its center is at the top, between the two.
//   | or =    a neighbor's way, between doors in the walls at its ends
//
// A change here changes those streets, and their records would no longer compare.

pub fn picture(name: Str) -> Str {
  match name {
    // Yards, where a piano starts. Each has a gate.
    "gatehouse" => """
      #############..++..
      .......G..|........
      ..........|........
      ...>>.....|........
      .......G..|........
      #############......
      """
    "timber_yard" => """
      ###############...++....
      .........###.|..........
      ..........G..|..........
      .............|..........
      ....>>.......|..........
      ..........G..|..........
      .........###.|..........
      ###############.........
      """
    "cellar" => """
      ...++...
      ========
      ........
      ##G..G##
      ........
      ........
      ........
      ........
      ...AA...
      ........
      ........
      ........
      """
    "well_yard" => """
      ################..++..
      .......#..............
      .......G..............
      ............OO........
      ...>>.......OO........
      .......G..............
      .......#..............
      """
    "dogleg" => """
      #######......G..++..
      #######.............
      .......G............
      .............G......
      ...>>........#......
      .......G.....#######
      """
    "side_court" => """
      ############..++.
      ......G..|.......
      .........|.......
      .........|.......
      ......G..|.......
      ......######.....
      ......###########
      ..AA..###########
      ......###########
      ......###########
      ......###########
      """
    "quay" => """
      #########.........G....++...
      #########...................
      .........G..................
      ..................G.........
      ....>>............#.........
      .........G........#.........
      #########.........#.........
      ##################..........
      """
    "slipway" => """
      ##############..++..
      #############.......
      ############........
      ###########.........
      ##########.......###
      .......G........####
      ...............#####
      ...>>.........######
      .......G.....#######
      """
    "coach_yard" => """
      #############....++...
      .........###..........
      ..........G...........
      ......................
      ......................
      ..........G...........
      ...AA....###..........
      .........####.........
      .........#############
      .........#############
      """

    // Landings, switchbacks, fountains, alleys and forks
    "jog" => """
      ...++...
      ........
      ========
      ........
      .++.....
      """
    "landing" => """
      .......++.
      ..........
      ..........
      ..........
      .++.......
      """
    "hairpin" => """
      .....######..++.
      .......|........
      .......|........
      .......|........
      .++..######.....
      """
    "shelf" => """
      ......#####..++..
      ......#####......
      ........|........
      ........|........
      ..++..#####......
      ......###########
      """
    "wicket" => """
      ......#......++.
      ......G.........
      ................
      ................
      ......G.........
      ..++..#.........
      """
    "switchback" => """
      ........#####...++...
      ........#####........
      ..........|..........
      ..........|..........
      ..........|..........
      ........#####........
      ...++...#####........
      """
    "toll_gate" => """
      .........#....++...
      .........#.........
      .........G.........
      ...................
      ...................
      .........G.........
      .........#.........
      ...++....#.........
      """
    "chicane" => """
      ......G....|.#..++..
      ...........|.#......
      ...........|.G......
      ......G....|........
      ......#....|........
      ..++..#....|.G......
      """
    "fountain_court" => """
      #.....++.....#
      ..............
      ..............
      ......OO......
      ......OO......
      ..............
      ==============
      #.....++.....#
      """
    "horse_trough" => """
      ......###########..++..
      ......G.......|........
      ..........OO..|........
      ..............|........
      ......G.......|........
      ..++..#.......|..#.....
      """
    "market" => """
      .........######...++....
      ...........|............
      ...........|..OO........
      ........#..|..OO........
      ........#..|............
      ...........|............
      ...........|............
      ...++....######.........
      """
    "slant" => """
      ######...++..
      #####........
      ####.......##
      ###.......###
      ##=======####
      #.......#####
      .......######
      ..++..#######
      """
    "crooked_way" => """
      ########..++.
      #######......
      ######.......
      #####......##
      ####......###
      ###......####
      ##......#####
      .......######
      ......#######
      .++..########
      """
    "zigzag" => """
      ..++...#####
      ........####
      #........###
      ###.......##
      ####========
      ####........
      ###.......##
      #........###
      ........####
      ..++...#####
      """
    "forked_stairs" => """
      .++.............
      ................
      ................
      ................
      ................
      #^^^########^^^#
      ##^#########^^^#
      #^^^########^^^#
      ................
      ................
      ................
      ................
      .++.............
      """
    "forked_lanes" => """
      ......G....G..++..
      ..................
      ......G....G......
      ......######......
      ......######......
      .........|........
      .........|........
      ..++.....|........
      """
    "kinked_fork" => """
      ...++..........
      ...............
      ...............
      ...............
      ...............
      #..########...#
      #.....#####...#
      ####..#####...#
      ...............
      ...............
      ...............
      ===============
      ...++..........
      """
    "forked_square" => """
      ...++..............
      ...................
      ...................
      ...................
      ...................
      ...................
      ##G.G########....##
      ...................
      ...................
      ...................
      ...................
      ...................
      ...++..............
      """
    "slanting_stairs" => """
      #####^^^++^^
      ####^^^^^^^#
      ###^^^^^^^##
      ##^^^^^^^###
      #^^^^^^^####
      ^^++^^^#####
      """

    // Summits
    "terrace" => """
      ----------------
      -TTTTTTTT-------
      -TTTTTTTT-------
      -TTTTTTTT-------
      ..........######
      ................
      ................
      ................
      ................
      #######....++...
      """
    "halt" => """
      ----------
      -TTTTTTTT-
      -TTTTTTTT-
      -TTTTTTTT-
      ..........
      ..........
      ..........
      ==========
      ..........
      ..........
      ....++....
      """
    "turnstile" => """
      --------------------
      -TTTTTTTT-----------
      -TTTTTTTT-----------
      -TTTTTTTT-----------
      ..........##########
      ..........G.|.......
      ............|.......
      ............|.......
      ..........G.|.......
      ##############..++..
      """
    "promenade" => """
      -----------------------
      -TTTTTTTTTT------------
      -TTTTTTTTTT------------
      -TTTTTTTTTT------------
      ............###........
      ............G..........
      .......................
      .......................
      ............G..........
      ##############.........
      ##############.........
      ##############....++...
      """
    "belvedere" => """
      ------------------
      -TTTTTTTTTT-------
      -TTTTTTTTTT-------
      -TTTTTTTTTT-------
      ..................
      ..................
      ..................
      .....OO...........
      .....OO...........
      ==================
      ..................
      ####.........++...
      """
    "parapet" => """
      -------------------
      -TTTTTT------------
      -TTTTTT------------
      -TTTTTT------------
      ........#####......
      ..........|........
      ..........|........
      #############......
      #############..++..
      """
    "ramp" => """
      -----------------
      -TTTTTTTT--------
      -TTTTTTTT--------
      -TTTTTTTT--------
      ...........######
      ............#####
      .............####
      #####.........###
      #######........##
      ########========#
      #########........
      ##########...++..
      """
    else => panic("a recipe has an unknown stretch")
  }
}
