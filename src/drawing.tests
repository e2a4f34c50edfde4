import ./efforts { Attempt }

test "a close view has the piano, its carriers, the free grips and the place where it's stuck" {
  var haul = Haul(:baker)
  _ = haul.take_hold("ann", :front_left)
  _ = haul.take_hold("bo", :back_right)
  for _ in 0..2 {
    _ = haul.beat([Attempt { grip: :front_left, effort: :pull(none) }], false)
  }

  expect close_view(haul, false, Cell { x: 9, y: 16 }) == """
    ##################################^^^^^^^^######
    ##################################^^^^^^^^######
    ##################################^^^^^^^^######
    ##########################DD## . . . . . .######
    ## . . . . . . 5 .!! . . . . . . . . . . .######
    ## . . . 3[][][][]AN . . .o/ . . . . . . .######
    ## . . .BO[][][][] 2 . . . . . . . . . . .######
    ## . . . . . 6 . .|| . . . . . . . . . . .######
    ##########################DD####################
    """
}

test "the tram is drawn only while it's in" {
  expect whole_street(Haul(:baker), true).lines()[1].contains("--================--")
  expect whole_street(Haul(:baker), false).lines()[1].contains("--::::::::::::::::--")
}
