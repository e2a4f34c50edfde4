test "stretches are stacked with their joins lined up" {
  expect stacked("gatehouse~ 3x2 terrace~").join("\n") == """
    ----------------------
    --------TTTTTTTT------
    --------TTTTTTTT------
    --------TTTTTTTT------
    #######..........#####
    #................#####
    #................#####
    #................#####
    #................#####
    #.........############
    ####^^^###############
    ####^^^###############
    ##......##############
    ##........|..G.......#
    ##........|..........#
    ##........|.....<<...#
    ##........|..G.......#
    ##......##############
    ######################
    """
}

test "a layout has the start and the errands that are drawn in its stretches" {
  layout = Layout("gatehouse~ 3x2 halt", 1)
  expect layout.street.steps == 2
  expect layout.start == Pose { center: Cell { x: 18, y: 16 }, heading: :w }
  expect layout.errands == [
    Errand { name: "the chimney sweep", door: Cell { x: 0, y: 7 }, toward: :e, length: 11 },
    Errand { name: "the paperboy", door: Cell { x: 11, y: 13 }, toward: :s, length: 5 },
  ]
}
