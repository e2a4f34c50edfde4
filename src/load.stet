// How a piano's weight falls on its carriers, and how it tires them.
import ./orders { Kilos }
import ./piano { Grip }

pub const max_share = 120  // The most that one carrier can bear, in kilos.

// The top carrier takes this many parts of the weight, and the others one more for each step down.
pub const top_parts = 8

// How many parts of the weight fall on the carriers who stand at these heights.
spec fn parts_at(heights: [Size]) -> [Int] {
  top = heights.max() else 0
  heights.map(height => top_parts + top - height)
}

// Whether one of those carriers' share, before any rounding, is over this many kilos.
pub spec fn is_exactly_over(weight: Int, heights: [Size], at: Int, kilos: Int) -> Bool {
  weight * (parts_at(heights).get(at) else 0) > kilos * parts_at(heights).sum()
}

spec fn is_exactly_under(weight: Int, heights: [Size], at: Int, kilos: Int) -> Bool {
  weight * (parts_at(heights).get(at) else 0) < kilos * parts_at(heights).sum()
}

// Whether one carrier comes before another for a kilo that's left over.
spec fn comes_first(height: Size, grip: Grip, other_height: Size, other_grip: Grip) -> Bool {
  height < other_height or (height == other_height and Int(grip) < Int(other_grip))
}

// **Rounding** moves a share by less than a kilo, so one that's a whole number stays as it is. And
// nobody's is rounded up while that of someone who comes before them is rounded down.
pub spec fn is_rounded_fairly(kilos: [Int], weight: Int, heights: [Size], grips: [Grip]) -> Bool {
  kilos.size == heights.size == grips.size
    and (every at, share in kilos {
      is_exactly_over(weight, heights, at, share - 1)
        and is_exactly_under(weight, heights, at, share + 1)
    })
    and every i, share in kilos {
      every j, earlier in kilos {
        if comes_first(heights[j], grips[j], heights[i], grips[i])
            and is_exactly_under(weight, heights, i, share) {
          not is_exactly_over(weight, heights, j, earlier)
        }
      }
    }
}

// Splits the weight among carriers who stand at these heights, and hold these grips.
pub fn shares(weight: Kilos, heights: [Size], grips: [Grip]) -> List<Int> {
  require not heights.is_empty(), grips.size == heights.size
  claim result.size == heights.size

  // **Shares** add up to the weight, and nobody's is negative.
  claim result.sum() == weight
  claim every share in result { share >= 0 }
  claim is_rounded_fairly(result, weight, heights, grips)

  // **Stairs.** Nobody bears less than someone above them.
  claim every i, upper in heights {
    every j, lower in heights {
      if lower < upper { result[j] >= result[i] }
    }
  }

  // Unless the piano is very light for its stairs, a step down is worth at least two kilos. That's
  // enough to tell even when bracing halves it.
  claim if every height in heights { 2 * heights.size * (top_parts + height) <= weight } {
    every i, upper in heights {
      every j, lower in heights {
        if lower < upper { result[j] >= result[i] + 2 }
      }
    }
  }

  top = heights.max() else panic("there's a carrier")
  parts = heights.map(height => top_parts + top - height)
  prove parts.sum() <= heights.size * (top_parts + top)
  prove parts == parts_at(heights)
  topped_up(weight, rounded_down(weight, parts), rounded_up(weight, parts), heights, grips)
}

// Starts each carrier at their least, and gives out the kilos that are left over to those who are
// under their most: the lowest first, and on one step the lowest-numbered grip first.
fn topped_up(
  weight: Kilos,
  least: [Int],
  most: [Int],
  heights: [Size],
  grips: [Grip],
) -> List<Int> {
  proved require least.size == most.size == heights.size == grips.size
  proved require every at in 0..least.size { least[at] <= most[at] }
  proved require least.sum() <= weight <= most.sum()
  claim result.size == least.size and result.sum() == weight
  claim is_filled_in_turn(result, least, most, heights, grips)

  carriers = List.filled_by(least.size, at => at)
  var kilos = copy least
  while kilos.sum() < weight {
    short = carriers.filter(at => kilos[at] < most[at])

    // The panic below can't happen, since the kilos would otherwise add up to `most.sum()`.
    prove not short.is_empty()
    next = short.min_by(at => (heights[at], grips[at].number())) else panic("someone is short")
    kilos[next] += 1
  }

  kilos
}

// Each share is within its bounds, and only over its least if all before it are at their most.
spec fn is_filled_in_turn(
  kilos: [Int],
  least: [Int],
  most: [Int],
  heights: [Size],
  grips: [Grip],
) -> Bool {
  kilos.size == least.size == most.size == heights.size == grips.size
    and (every i in 0..kilos.size { least[i] <= kilos[i] <= most[i] })
    and every i in 0..kilos.size {
      every j in 0..kilos.size {
        if comes_first(heights[j], grips[j], heights[i], grips[i]) and kilos[i] > least[i] {
          kilos[j] == most[j]
        }
      }
    }
}

fn rounded_down(weight: Kilos, parts: [Int]) -> List<Int> {
  proved require parts.size > 0 and every part in parts { part > 0 }
  claim result.size == parts.size and result.sum() <= weight
  claim every share in result { share >= 0 }
  claim every i, part in parts {
    result[i] * parts.sum() <= weight * part < (result[i] + 1) * parts.sum()
  }

  claim every i, small in parts {
    every j, large in parts {
      if small <= large { result[i] <= result[j] }
    }
  }

  claim if 2 * parts.sum() <= weight {
    every i, small in parts {
      every j, large in parts {
        if small < large { result[i] + 2 <= result[j] }
      }
    }
  }

  total = parts.sum()
  var kilos = List<Int>()
  for at, part in parts {
    invariant every i in 0..at { kilos[i] == weight * parts[i] / total }

    kilos.push(weight * part / total)
  }

  kilos
}

fn rounded_up(weight: Kilos, parts: [Int]) -> List<Int> {
  proved require parts.size > 0 and every part in parts { part > 0 }
  claim result.size == parts.size and result.sum() >= weight
  claim every i, part in parts {
    (result[i] - 1) * parts.sum() < weight * part <= result[i] * parts.sum()
  }

  claim every i, small in parts {
    every j, large in parts {
      if small <= large { result[i] <= result[j] }
    }
  }

  claim if 2 * parts.sum() <= weight {
    every i, small in parts {
      every j, large in parts {
        if small < large { result[i] + 2 <= result[j] }
      }
    }
  }

  total = parts.sum()
  var kilos = List<Int>()
  for at, part in parts {
    invariant kilos.size == at and kilos.sum() * total >= weight * parts[..at].sum()
    invariant every i in 0..at { kilos[i] == (weight * parts[i]).ceil_div(total) }

    kilos.push((weight * part).ceil_div(total))
  }

  kilos
}

// ## Breath

// A beat of carrying costs one breath for each kilo that's borne.
pub const full_breath = 2400
pub type Breath = Int where 0 <= it <= full_breath

pub table Work | extra_breath: Int | divisor: Int {
  shoving      | 20                | 1
  carrying     | 0                 | 1
  bracing      | 0                 | 2
}

pub fn breath_after(breath: Breath, share: Size, work: Work) -> Breath {
  max(breath - share / work.divisor - work.extra_breath, 0)
}

// Of two carriers who do the same, the one who bears more never outlasts the other. Nothing calls
// this, since it's no step in another proof. It covers what haul's `lower_tires_sooner` leaves out:
// two carriers on one step, whose shares differ by a leftover kilo.
pub proof fn heavier_tires_sooner(a: Breath, b: Breath, heavy: Size, light: Size, work: Work) {
  require a <= b, heavy >= light
  claim breath_after(a, heavy, work) <= breath_after(b, light, work)
}

// A piano has to be steadied on the stairs, so a rest there does less good.
pub fn breath_after_rest(breath: Breath, is_on_stairs: Bool) -> Breath {
  min(breath + if is_on_stairs { full_breath / 6 } else { full_breath / 2 }, full_breath)
}

// This rounds up, so that only someone with no breath at all is shown 0.
pub fn percent(breath: Breath) -> Int { (breath * 100).ceil_div(full_breath) }
