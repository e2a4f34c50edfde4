// Why a frame's squares include every point of the piano, however the arithmetic rounds.
part of piano

proof fn point_is_in_reach(frame: Frame, shape: Shape, spot: Spot) {
  spec length = shape.half_length + margin
  spec width = shape.half_width + margin
  spec cell = frame.cell_at(spot)
  spec box = frame.bounds(length, width)
  claim if shape.covers(spot) {
    box.0.x <= cell.x <= box.1.x
      and box.0.y <= cell.y <= box.1.y
      and frame.lines_up(cell, length, width)
  }

  if shape.covers(spot) {
    point_is_in_bounds(frame, spot, length, width)
    point_lines_up(frame, spot, length, width)
  }
}

// This leaves room for rounding.
spec fn is_inside(spot: Spot, length: F64, width: F64) -> Bool {
  0.5 <= length <= 3.0
    and 0.5 <= width <= 1.0
    and spot.along.abs() <= length - 0.001
    and spot.across.abs() <= width - 0.001
}

proof fn point_is_in_bounds(frame: Frame, spot: Spot, length: F64, width: F64) {
  require is_inside(spot, length, width)

  spec cell = frame.cell_at(spot)
  spec box = frame.bounds(length, width)
  claim box.0.x <= cell.x <= box.1.x and box.0.y <= cell.y <= box.1.y

  (x, y) = frame.point_at(spot)
  extent_x = length * frame.cos.abs() + width * frame.sin.abs()
  extent_y = length * frame.sin.abs() + width * frame.cos.abs()
  prove frame.x - extent_x <= x
  prove x <= frame.x + extent_x
  prove frame.y - extent_y <= y
  prove y <= frame.y + extent_y
}

// The middle of the point's square is at most half a square from it each way.
proof fn point_lines_up(frame: Frame, spot: Spot, length: F64, width: F64) {
  require is_inside(spot, length, width)
  claim frame.lines_up(frame.cell_at(spot), length, width)

  (x, y) = frame.point_at(spot)
  cell = frame.cell_at(spot)
  prove x.abs() <= 15.0 and y.abs() <= 15.0
  prove -16 <= cell.x <= 16 and -16 <= cell.y <= 16
  dx = F64(cell.x) + 0.5 - x
  dy = F64(cell.y) + 0.5 - y
  prove dx.abs() <= 0.500001
  prove dy.abs() <= 0.500001
  middle = frame.spot_of(cell)
  half_square = (frame.cos.abs() + frame.sin.abs()) / 2.0
  along = dx * frame.cos + dy * frame.sin
  across = dy * frame.cos - dx * frame.sin
  prove 0.0 <= half_square <= 1.0
  prove along.abs() <= half_square + 1e-5
  prove across.abs() <= half_square + 1e-5
  prove (middle.along - (spot.along + along)).abs() <= 1e-6
  prove (middle.across - (spot.across + across)).abs() <= 1e-6
  distances_add(middle.along, spot.along, along, length, half_square)
  distances_add(middle.across, spot.across, across, width, half_square)
}

proof fn distances_add(sum: F64, a: F64, b: F64, a_limit: F64, b_limit: F64) {
  require 0.0 <= a_limit <= 3.0, 0.0 <= b_limit <= 1.0
  require a.abs() <= a_limit - 0.001, b.abs() <= b_limit + 1e-5, (sum - (a + b)).abs() <= 1e-6
  claim sum.abs() < a_limit + b_limit
}
