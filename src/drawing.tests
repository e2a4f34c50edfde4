import ./efforts { Attempt }
import ./haul { held }
import ./orders { Order }
import ./scene { Scene, ends }

test "a close view has the piano, its carriers, the free grips and the place where it's stuck" {
  var haul = held(Scene(:baker), ends)
  for _ in 0..2 {
    _ = haul.beat([Attempt { grip: :front_left, effort: :pull(none) }], false)
  }

  expect close_view(haul, false, Cell { x: 9, y: 16 }) == """
    ##################################^^^^^^^^######
    ##################################^^^^^^^^######
    ##################################^^^^^^^^######
    ##########################DD## . . . . . .######
    ## . . . . . . 5 .!! . . . . . . . . . . .######
    ## . . . 3[][][][]AN . . .o/ . . . . . . .######
    ## . . .BO[][][][] 2 . . . . . . . . . . .######
    ## . . . . . 6 . .|| . . . . . . . . . . .######
    ##########################DD####################
    """
}

test "the tram is drawn only while it's in" {
  expect whole_street(Haul(:baker), true).lines()[1].contains("--================--")
  expect whole_street(Haul(:baker), false).lines()[1].contains("--::::::::::::::::--")
}

// The two characters on the square where this carrier stands.
fn drawn_as(name: Str) -> Text {
  haul = held(Scene(:baker), [:front_left], [name])
  cell = haul.scene.stand(:front_left)
  whole_street(haul, false).lines()[cell.y][2 * cell.x..2 * cell.x + 2]
}

test "a carrier's name doesn't make them look like a free grip or a door" {
  expect drawn_as("3") == "@3"
  expect drawn_as("ddraig") == "@D"
}

test "whatever a carrier is called, their mark has their initial, and means nothing else" {
  var others = Set.of<Text>(["o/", "!!"])
  for order in Order.all {
    for is_tram_in in [false, true] {
      for line in whole_street(Haul(order), is_tram_in).lines() {
        for at in 0..line.size by 2 { others.add(line[at..at + 2]) }
      }
    }
  }

  letters = "abcdefghijklmnopqrstuvwxyz0123456789".char_list().map(char => "{char}")
  for first in letters {
    for second in letters + [""] {
      mark = drawn_as(first + second)
      expect mark.contains(first.upper_ascii()) and not others.has(mark)
    }
  }
}
