// A piano in its street, among the people who live there. Only this module can move either of them,
// and it refuses any move that snags.
import ./grid { Cell }
import ./neighbors { Neighbor }
import ./orders { Order }
import ./piano { Corner, Grip, Motion, Pose, Touch }
import ./streets { Tile }

// What would be hit: a corner of the piano, or the carrier at a grip.
pub type Part = corner(Corner) | carrier(Grip)

pub type Obstacle = fixture(Tile) | neighbor(name: Text) | empty_berth

pub data Snag { part: Part, obstacle: Obstacle, cell: Cell }

pub type Scene {
  pub readonly order: Order,
  pub readonly pose: Pose,
  pub readonly neighbors: List<Neighbor>,
}
  // **At rest,** the piano is on no wall and no neighbor.
  claim every cell in piano.footprint(@order.shape, @pose) { is_vacant(@order, @neighbors, cell) }

spec fn is_vacant(order: Order, neighbors: [Neighbor], cell: Cell) -> Bool {
  opaque
  not order.street().tile(cell).is_solid and every neighbor in neighbors { neighbor.cell != cell }
}

// Whether a carrier at this grip would be on no wall and no neighbor.
pub spec fn Scene.has_room_at(self, grip: Grip) -> Bool {
  is_vacant(@order, @neighbors, piano.stand(@order.shape, @pose, grip))
}

// Whether this move takes neither the piano, nor a carrier at one of these grips, through a wall or
// a neighbor.
pub spec fn Scene.is_clear_for(self, motion: Motion, grips: [Grip]) -> Bool {
  opaque
  (every cell: Cell {
    if piano.crosses(@order.shape, @pose, motion, cell) { is_vacant(@order, @neighbors, cell) }
  })
    and every grip in grips {
      every cell in piano.walk(@order.shape, @pose, motion, grip) {
        is_vacant(@order, @neighbors, cell)
      }
    }
}

pub fn Scene.new(order: Order) -> Scene {
  pose = order.start()
  if piano.footprint(order.shape, pose).any(cell => order.street().tile(cell).is_solid) {
    panic("a piano starts in a wall")
  }

  Scene { order, pose, neighbors: order.errands().map(errand => Neighbor { errand }) }
}

pub fn Scene.tile(self, cell: Cell) -> Tile { @order.street().tile(cell) }

pub fn Scene.piano_cells(self) -> List<Cell> { piano.footprint(@order.shape, @pose) }

pub fn Scene.stand(self, grip: Grip) -> Cell { piano.stand(@order.shape, @pose, grip) }

// How many steps up the carrier at this grip stands.
pub fn Scene.height_at(self, grip: Grip) -> Size { @order.street().height(@stand(grip)) }

pub fn Scene.is_aboard(self) -> Bool { @piano_cells().all(cell => @tile(cell) is :berth) }

pub fn Scene.is_at_summit(self) -> Bool {
  street = @order.street()
  street.height(@pose.center) == street.steps
}

pub spec fn Scene.is_off_track(self) -> Bool {
  every cell in piano.footprint(@order.shape, @pose) { @tile(cell) is not :berth }
}

// The berth can only be stepped on by a crew that's boarding the tram.
pub fn Scene.obstacle_at(self, cell: Cell, is_boarding: Bool = false) -> Obstacle? {
  claim (result is none)
    == (is_vacant(@order, @neighbors, cell) and (is_boarding or @tile(cell) is not :berth))

  tile = @tile(cell)
  if tile.is_solid { return :fixture(tile) }
  if @neighbors.first_where(neighbor => neighbor.cell == cell) is some(neighbor) {
    return :neighbor(neighbor.errand.name)
  }

  if tile is :berth and not is_boarding { return :empty_berth }
  none
}

// What would stop this move, with carriers at these grips.
pub fn Scene.snag(self, motion: Motion, grips: [Grip], is_boarding: Bool = false) -> Snag? {
  // **Partway.** A move that would cross a wall or a neighbor is always stopped.
  claim if result is none { @is_clear_for(motion, grips) }

  // **The stuck corner** is the one that the sweep gives for the first square that's blocked. If no
  // corner is named, the piano itself would get through.
  claim @first_blocked(motion, is_boarding) == match result {
    some(Snag { part: :corner(corner), cell, .. }) => some(Touch { cell, corner })
    else => none
  }

  // The obstacle that's named is really there, and a carrier who is named would walk into it.
  claim if result is some(snag) { @obstacle_at(snag.cell, is_boarding) == snag.obstacle }
  claim if result is some(Snag { part: :carrier(grip), cell, .. }) {
    grips.has(grip) and piano.walk(@order.shape, @pose, motion, grip).has(cell)
  }

  // This is no rule, but a step in the proof of `shift`. It follows from the first claim, since a
  // walk ends where its carrier stops, but the prover only sees that where the walks are made.
  claim if result is none {
    every grip in grips {
      is_vacant(
        @order,
        @neighbors,
        piano.stand(@order.shape, piano.moved(@order.shape, @pose, motion), grip),
      )
    }
  }

  for touch in piano.sweep(@order.shape, @pose, motion) {
    if @obstacle_at(touch.cell, is_boarding) is some(obstacle) {
      return Snag { part: :corner(touch.corner), obstacle, cell: touch.cell }
    }
  }

  for grip in grips {
    if @carrier_snag(motion, grip, is_boarding) is some(snag) { return snag }
  }

  none
}

spec fn Scene.first_blocked(self, motion: Motion, is_boarding: Bool) -> Touch? {
  piano.sweep(@order.shape, @pose, motion)
    .first_where(touch => @obstacle_at(touch.cell, is_boarding) is not none)
}

fn Scene.carrier_snag(self, motion: Motion, grip: Grip, is_boarding: Bool) -> Snag? {
  for cell in piano.walk(@order.shape, @pose, motion, grip) {
    if @obstacle_at(cell, is_boarding) is some(obstacle) {
      return Snag { part: :carrier(grip), obstacle, cell }
    }
  }

  none
}

// Makes the whole move, or returns what stops it.
pub fn Scene.shift(edit self, motion: Motion, grips: [Grip], is_boarding: Bool = false) -> Snag? {
  // The answer is `snag`'s, so all that it claims holds here too.
  claim result == (old self).snag(motion, grips, is_boarding)
  claim if result is none {
    @pose == piano.moved(@order.shape, old @pose, motion)
  } else {
    @pose == old @pose
  }

  // **The tram.** Only a piano that's boarding gets onto the track.
  claim if not is_boarding and (old self).is_off_track() { @is_off_track() }

  // **Carriers** end the move on no wall and no neighbor.
  claim if result is none {
    every grip in grips { @has_room_at(grip) }
  }

  if @snag(motion, grips, is_boarding) is some(snag) { return snag }
  @pose = piano.moved(@order.shape, @pose, motion)
  none
}

// Whether this pose has neither the piano, nor a carrier at one of these grips, on a wall, a
// neighbor or the track.
pub spec fn Scene.has_room_in(self, pose: Pose, grips: [Grip]) -> Bool {
  (every cell in piano.footprint(@order.shape, pose) { @is_free(cell) })
    and every grip in grips { @is_free(piano.stand(@order.shape, pose, grip)) }
}

spec fn Scene.is_free(self, cell: Cell) -> Bool {
  is_vacant(@order, @neighbors, cell) and @tile(cell) is not :berth
}

// Puts the piano straight into this pose, or returns what's in the way there.
pub fn Scene.put_at(edit self, pose: Pose, grips: [Grip]) -> Snag? {
  claim (result is none) == (old self).has_room_in(pose, grips)
  claim @order == old @order and @neighbors == old @neighbors
  claim if result is none { @pose == pose } else { identical(self, old self) }

  for cell in piano.footprint(@order.shape, pose) {
    if @obstacle_at(cell) is some(obstacle) {
      return Snag { part: :corner(piano.nearest_corner(pose, cell)), obstacle, cell }
    }
  }

  for grip in grips {
    cell = piano.stand(@order.shape, pose, grip)
    if @obstacle_at(cell) is some(obstacle) { return Snag { part: :carrier(grip), obstacle, cell } }
  }

  @pose = pose
  none
}

// Lets each neighbor take a step, around the piano and the carriers at these grips.
pub fn Scene.stroll(edit self, grips: [Grip]) {
  // **Neighbors** never step onto a carrier.
  claim every grip in grips {
    if (old self).has_room_at(grip) { @has_room_at(grip) }
  }

  blocked = @piano_cells() + grips.map(grip => @stand(grip))
  @neighbors = @neighbors.map(neighbor => neighbor.strolled(blocked))
}
