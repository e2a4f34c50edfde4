import ./orders { Order }

fn shares_in_grip_order(weight: Kilos, heights: [Size]) -> List<Int> {
  shares(weight, heights, Grip.all[..heights.size])
}

expect shares_in_grip_order(180, [3, 3]) == [90, 90]
expect shares_in_grip_order(180, [5, 0]) == [68, 112]
expect shares_in_grip_order(240, [0, 5, 0]) == [92, 56, 92]
expect shares_in_grip_order(360, [7]) == [360]

// The lowest carrier's exact share is 120, so the kilo that's left over goes to the next lowest.
expect shares_in_grip_order(360, [0, 2, 6, 6]) == [120, 103, 69, 68]

// On one step, it goes to the lowest-numbered grip.
expect shares(180, [1, 1, 0], [:right, :back_left, :left]) == [57, 58, 65]

// No two carriers are ever more than eight rows apart.
type Height = Int where 0 <= it <= 8

test "a carrier on a lower step bears strictly more" (order: Order, a: Height, rest: [Height]) {
  heights: List<Size> = ([a] + rest.first_items(5)).map(height => Size(height))
  kilos = shares_in_grip_order(order.weight, heights)
  for i, upper in heights {
    for j, lower in heights {
      if lower < upper { expect kilos[j] > kilos[i] }
    }
  }
}

test "on the level, any crew shares the weight evenly" {
  weight = each(Order.all).weight
  count = each(1..=6)
  expect shares_in_grip_order(weight, List.filled(count, Size(2)))
    == List.filled_by(count, at => weight / count + if at < weight % count { 1 } else { 0 })
}

expect breath_after(1000, 90, :shoving) == 890
expect breath_after(1000, 90, :bracing) == 955
expect breath_after(50, 90, :carrying) == 0
expect breath_after_rest(0, true) < breath_after_rest(0, false)
expect percent(1) == 1
