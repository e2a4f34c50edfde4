// The stretches that the streets of orders 5 to 100 are laid out from. Besides a street's own symbols:
//   ++        where the stretch above or below joins on
//   >> or AA  the piano's start, facing east or north. Its center is at the top, between the two.
//   | or =    a neighbor's way, between doors in the walls at its ends
//
// A change here changes those streets, and their records would no longer compare.

pub fn picture(name: Str) -> Str {
  match name {
    // Yards, where a piano starts. Each has a gate.
    "gatehouse" => """
      #############..++..
      .......G..|........
      ..........|........
      ...>>.....|........
      .......G..|........
      #############......
      """

    // Summits
    "terrace" => """
      ----------------
      -TTTTTTTT-------
      -TTTTTTTT-------
      -TTTTTTTT-------
      ..........######
      ................
      ................
      ................
      ................
      #######....++...
      """
    "halt" => """
      ----------
      -TTTTTTTT-
      -TTTTTTTT-
      -TTTTTTTT-
      ..........
      ..........
      ..........
      ==========
      ..........
      ..........
      ....++....
      """
    else => panic("a recipe has an unknown stretch")
  }
}
