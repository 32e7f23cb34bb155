// Why lifting the winners' loads and putting them down takes each block where it's sent.
part of carrying

spec fn differ_only_in_matter(after: [Brick], before: [Brick]) -> Bool {
  after.size == before.size
    and every id, brick in after { brick == Brick { ..before[id], matter: brick.matter } }
}

spec fn has_same_layout(after: Grid, before: Grid) -> Bool {
  identical(after, Grid { ..before, bricks: after.bricks })
    and differ_only_in_matter(after.bricks, before.bricks)
}

spec fn is_lifted(start: Grid, grid: Grid, hold: Hold, movements: [Movement]) -> Bool {
  trip = Trip { start, cargo: hold.cargo }
  trip.is_out_of(grid) and trip.is_told_by(movements) and trip.lists_riders(hold.riders, 0, 0)
}

// The cargo has its blocks as they were, and the grid has the rest.
spec fn Trip.is_out_of(self, grid: Grid) -> Bool {
  has_same_layout(grid, @start)
    and are_apart(@cargo)
    and (every each in @cargo {
      every cell in 0..64 {
        if has(each.matter.solid, cell) {
          each.matter.matches(cell, @start.matter_of(each.brick), cell)
        } else {
          each.matter.is_blank(cell)
        }
      }
    })
    and every id, brick in grid.bricks {
      every cell in 0..64 {
        if is_carried(@cargo, id, cell) {
          brick.matter.is_blank(cell)
        } else {
          brick.matter.matches(cell, @start.matter_of(id), cell)
        }
      }
    }
}

// Each carried pusher is listed once, apart from those in some cells of one brick.
spec fn Trip.lists_riders(self, riders: [(u32, Direction)], id: Int, unlisted: masks.Mask) -> Bool {
  (every rider in riders {
    @start.pushers.get(rider.0) is some(each)
      and carries(@cargo, each.brick, each.cell, rider.1)
      and not (each.brick == id and has(unlisted, each.cell))
  })
    and (every later in 0..riders.size {
      every earlier in 0..later { riders[earlier].0 != riders[later].0 }
    })
    and every index, each in @start.pushers {
      if is_carried(@cargo, each.brick, each.cell)
          and not (each.brick == id and has(unlisted, each.cell)) {
        any rider in riders { rider.0 == index }
      }
    }
}

// The cargo has gained the blocks of a piece that it lacked.
spec fn is_lifted_from(
  start: Grid,
  before: [Cargo],
  after: [Cargo],
  piece: Piece,
  way: Direction,
) -> Bool {
  before.is_prefix_of(after)
    and (every at in before.size..after.size {
      after[at].brick == piece.brick
        and after[at].direction == way
        and masks.is_subset(after[at].matter.solid, piece.cells)
    })
    and every cell in 0..64 {
      if has(piece.cells, cell) and has(start.matter_of(piece.brick).solid, cell) {
        is_carried(after, piece.brick, cell)
      }
    }
}

proof fn lifting_cargo(
  start: Grid,
  before: Grid,
  after: Grid,
  earlier: [Cargo],
  cargo: Cargo,
  cells: masks.Mask,
) {
  spec id = cargo.brick

  require start.is_sound(),
    Trip { start, cargo: earlier }.is_out_of(before),
    id < before.bricks.size
  require has_same_layout(after, before),
    every other, brick in after.bricks { other == id or brick == before.bricks[other] }
  require cargo.matter.solid != 0
  require every cell in 0..64 {
    if has(cells, cell) {
      cargo.matter.matches(cell, before.bricks[id].matter, cell)
        and after.bricks[id].matter.is_blank(cell)
    } else {
      cargo.matter.is_blank(cell)
        and after.bricks[id].matter.matches(cell, before.bricks[id].matter, cell)
    }
  }

  claim Trip { start, cargo: earlier + [cargo] }.is_out_of(after) and is_live(start.bricks, id)
  claim every cell in 0..64 {
    has(cargo.matter.solid, cell)
      == (has(cells, cell)
        and has(start.matter_of(id).solid, cell)
        and not is_carried(earlier, id, cell))
  }

  claim every cell in 0..64 {
    has(cargo.matter.pushers(), cell)
      == (has(cargo.matter.solid, cell) and has(start.matter_of(id).pushers(), cell))
  }

  masks.no_cells_is_zero(cargo.matter.solid)
  prove every other in 0..after.bricks.size {
    every cell in 0..64 {
      is_carried(earlier + [cargo], other, cell)
        == (is_carried(earlier, other, cell) or (other == id and has(cargo.matter.solid, cell)))
    }
  }
}

proof fn lifting_a_piece(
  start: Grid,
  before: [Cargo],
  after: [Cargo],
  pieces: [Piece],
  attempts: [Attempt],
  done: Int,
  at: Int,
) {
  require 0 <= done < attempts.size,
    attempts[done].jam is none,
    winners_agree(start.bricks, pieces, attempts)

  spec load = load_of(pieces, attempts[done])

  require 0 <= at < load.size,
    is_lifted_from(start, before, after, load[at], attempts[done].direction)
  require is_of_winners(before, pieces, attempts),
    has_winners(before, pieces, attempts[..done]),
    has_load(before, load[..at])

  claim is_of_winners(after, pieces, attempts)
    and has_winners(after, pieces, attempts[..done])
    and has_load(after, load[..at + 1])

  prove every id: BrickId {
    every cell in 0..64 {
      if is_carried(before, id, cell) { is_carried(after, id, cell) }
    }
  }
}

spec fn is_won(pieces: [Piece], attempts: [Attempt], id: Int, cell: Cell, way: Direction) -> Bool {
  any attempt in attempts {
    attempt.jam is none and attempt.direction == way and holds(load_of(pieces, attempt), id, cell)
  }
}

pub proof fn cargo_is_what_won(trip: Trip, pieces: [Piece], attempts: [Attempt]) {
  require winners_agree(trip.start.bricks, pieces, attempts)
  require is_of_winners(trip.cargo, pieces, attempts), has_winners(trip.cargo, pieces, attempts)

  claim every id: BrickId {
    every cell in 0..64 {
      every way: Direction {
        carries(trip.cargo, id, cell, way) == is_won(pieces, attempts, id, cell, way)
      }
    }
  }

  claim every id: BrickId {
    every cell in 0..64 {
      every way: Direction {
        every other: Direction {
          if is_won(pieces, attempts, id, cell, way) and is_won(pieces, attempts, id, cell, other) {
            way == other
          }
        }
      }
    }
  }
}

proof fn winner_enters(bricks: [Brick], pieces: [Piece], attempt: Attempt, id: Int, cell: Cell) {
  spec way = attempt.direction
  spec to = brick_beside(bricks, id, cell, way)

  require can_go(bricks, pieces, attempt), holds(load_of(pieces, attempt), id, cell)

  claim to != 0 and enters(load_of(pieces, attempt), way, to, beside(cell, way))

  prove every piece in load_of(pieces, attempt) {
    if piece.brick == id and has(piece.cells, cell) {
      to != 0 and enters(load_of(pieces, attempt), way, to, beside(cell, way))
    }
  } by {
    masks.steps_lead_beside(piece.cells, way)
  }
}

// A step can be undone, so only one cell leads to another by a given way.
pub proof fn step_back(start: Grid, id: Int, cell: Cell, way: Direction) {
  spec to = brick_beside(start.bricks, id, cell, way)

  require start.is_linked(), is_live(start.bricks, id), to != 0

  claim is_live(start.bricks, to)
  claim brick_beside(start.bricks, to, beside(cell, way), way.opposite()) == id
    and beside(beside(cell, way), way.opposite()) == cell

  masks.steps_can_be_undone(cell, way)
}

proof fn winners_dont_meet(
  start: Grid,
  pieces: [Piece],
  a: Attempt,
  id: BrickId,
  cell: Cell,
  b: Attempt,
  other: BrickId,
  other_cell: Cell,
) {
  require start.is_linked(), not clash(pieces, a, b)
  require can_go(start.bricks, pieces, a), holds(load_of(pieces, a), id, cell)
  require can_go(start.bricks, pieces, b), holds(load_of(pieces, b), other, other_cell)

  claim if brick_beside(start.bricks, id, cell, a.direction)
        == brick_beside(start.bricks, other, other_cell, b.direction)
      and beside(cell, a.direction) == beside(other_cell, b.direction) {
    id == other and cell == other_cell
  }

  winner_enters(start.bricks, pieces, a, id, cell)
  step_back(start, id, cell, a.direction)
  step_back(start, other, other_cell, b.direction)
}

proof fn one_is_routed(
  trip: Trip,
  pieces: [Piece],
  attempts: [Attempt],
  id: BrickId,
  cell: Cell,
  way: Direction,
) {
  spec bricks = trip.start.bricks

  require trip.start.is_linked(),
    winners_agree(bricks, pieces, attempts),
    is_won(pieces, attempts, id, cell, way)

  claim is_live(bricks, id)
    and trip.is_solid(id, cell)
    and not has(trip.start.matter_of(id).anchors(), cell)
  claim is_live(bricks, brick_beside(bricks, id, cell, way))
  claim every side: Direction {
    if takes_along(bricks, id, cell, side, side == way) {
      is_won(pieces, attempts, brick_beside(bricks, id, cell, side), beside(cell, side), way)
    }
  }

  prove every attempt in attempts {
    if attempt.jam is none
        and attempt.direction == way
        and holds(load_of(pieces, attempt), id, cell) {
      brick_beside(bricks, id, cell, way) != 0
    }
  } by {
    winner_enters(bricks, pieces, attempt, id, cell)
  }
}

proof fn two_are_routed(
  trip: Trip,
  pieces: [Piece],
  attempts: [Attempt],
  id: BrickId,
  cell: Cell,
  other: BrickId,
  other_cell: Cell,
  to: BrickId,
  to_cell: Cell,
) {
  spec bricks = trip.start.bricks

  require trip.start.is_linked(), winners_agree(bricks, pieces, attempts)
  require is_of_winners(trip.cargo, pieces, attempts), has_winners(trip.cargo, pieces, attempts)
  require trip.sends(id, cell, to, to_cell), trip.sends(other, other_cell, to, to_cell)

  claim id == other and cell == other_cell

  if is_carried(trip.cargo, id, cell) and is_carried(trip.cargo, other, other_cell) {
    prove any a in attempts { brings(bricks, pieces, a, id, cell, to, to_cell) }
    prove every a in attempts {
      every b in attempts {
        if brings(bricks, pieces, a, id, cell, to, to_cell)
            and brings(bricks, pieces, b, other, other_cell, to, to_cell) {
          id == other and cell == other_cell
        }
      }
    } by {
      winners_dont_meet(trip.start, pieces, a, id, cell, b, other, other_cell)
    }
  } else {
    the_way_is_cleared(trip, pieces, attempts, id, cell, to, to_cell)
    the_way_is_cleared(trip, pieces, attempts, other, other_cell, to, to_cell)
  }
}

spec fn brings(
  bricks: [Brick],
  pieces: [Piece],
  attempt: Attempt,
  id: Int,
  cell: Cell,
  to: Int,
  to_cell: Cell,
) -> Bool {
  attempt.jam is none
    and holds(load_of(pieces, attempt), id, cell)
    and to == brick_beside(bricks, id, cell, attempt.direction)
    and to_cell == beside(cell, attempt.direction)
}

proof fn the_way_is_cleared(
  trip: Trip,
  pieces: [Piece],
  attempts: [Attempt],
  id: BrickId,
  cell: Cell,
  to: BrickId,
  to_cell: Cell,
) {
  require winners_agree(trip.start.bricks, pieces, attempts)
  require is_of_winners(trip.cargo, pieces, attempts), has_winners(trip.cargo, pieces, attempts)
  require trip.sends(id, cell, to, to_cell)

  claim if is_carried(trip.cargo, id, cell) and trip.is_solid(to, to_cell) {
    is_carried(trip.cargo, to, to_cell)
  }

  prove every a in attempts {
    if brings(trip.start.bricks, pieces, a, id, cell, to, to_cell) and trip.is_solid(to, to_cell) {
      holds(load_of(pieces, a), to, to_cell)
    }
  }
}

proof fn winners_are_routed(trip: Trip, pieces: [Piece], attempts: [Attempt]) {
  spec bricks = trip.start.bricks

  require trip.start.is_linked(), winners_agree(bricks, pieces, attempts)
  require is_of_winners(trip.cargo, pieces, attempts), has_winners(trip.cargo, pieces, attempts)

  claim trip.is_routed()

  cargo_is_what_won(trip, pieces, attempts)
  prove every id: BrickId {
    every cell in 0..64 {
      every way: Direction {
        if carries(trip.cargo, id, cell, way) {
          is_live(bricks, id)
            and trip.is_solid(id, cell)
            and not has(trip.start.matter_of(id).anchors(), cell)
            and is_live(bricks, brick_beside(bricks, id, cell, way))
            and every side: Direction {
              if takes_along(bricks, id, cell, side, side == way) {
                carries(trip.cargo, brick_beside(bricks, id, cell, side), beside(cell, side), way)
              }
            }
        }
      }
    }
  } by {
    one_is_routed(trip, pieces, attempts, id, cell, way)
  }

  prove every to: BrickId {
    every to_cell in 0..64 {
      every id: BrickId {
        every cell in 0..64 {
          if trip.sends(id, cell, to, to_cell) { trip.sends_only(id, cell, to, to_cell) }
        }
      }
    }
  } by {
    prove every other: BrickId {
      every other_cell in 0..64 {
        if trip.sends(other, other_cell, to, to_cell) { other == id and other_cell == cell }
      }
    } by {
      two_are_routed(trip, pieces, attempts, id, cell, other, other_cell, to, to_cell)
    }
  }
}

pub proof fn one_source(
  trip: Trip,
  id: BrickId,
  cell: Cell,
  other: BrickId,
  other_cell: Cell,
  to: BrickId,
  to_cell: Cell,
) {
  require trip.keeps_blocks_apart()

  claim if trip.sends(id, cell, to, to_cell) and trip.sends(other, other_cell, to, to_cell) {
    id == other and cell == other_cell
  }
}

// The cells that this cargo is going to are empty.
spec fn is_vacant(bricks: [Brick], cargo: Cargo) -> Bool {
  cargo.matter.is_sound()
    and cargo.brick < bricks.size
    and bricks[cargo.brick].neighbor(cargo.direction) != cargo.brick
    and every cell in 0..64 {
      if has(cargo.matter.solid, cell) {
        bricks.get(brick_beside(bricks, cargo.brick, cell, cargo.direction)) is some(to)
          and to.matter.is_blank(beside(cell, cargo.direction))
      }
    }
}

spec fn lands_on(bricks: [Brick], cargo: Cargo, to: Int, to_cell: Cell) -> Bool {
  cell = beside(to_cell, cargo.direction.opposite())
  has(cargo.matter.solid, cell) and brick_beside(bricks, cargo.brick, cell, cargo.direction) == to
}

spec fn is_added(before: [Brick], after: [Brick], cargo: Cargo) -> Bool {
  differ_only_in_matter(after, before) and every id, brick in after {
    every cell in 0..64 {
      if lands_on(before, cargo, id, cell) {
        brick.matter.matches(cell, cargo.matter, beside(cell, cargo.direction.opposite()))
      } else {
        brick.matter.matches(cell, before[id].matter, cell)
      }
    }
  }
}

// The first so many pieces of cargo have been put down.
spec fn Trip.is_put_down(self, lifted: Grid, grid: Grid, count: Int) -> Bool {
  0 <= count <= @cargo.size and has_same_layout(grid, @start) and every id, brick in grid.bricks {
    every cell in 0..64 {
      (every each in @cargo[..count] {
        if lands_on(@start.bricks, each, id, cell) {
          brick.matter.matches(cell, each.matter, beside(cell, each.direction.opposite()))
        }
      })
        and (brick.matter.matches(cell, lifted.matter_of(id), cell)
          or any each in @cargo[..count] { lands_on(@start.bricks, each, id, cell) })
    }
  }
}

proof fn landing_is_sending(trip: Trip, at: Int, to: Int, to_cell: Cell) {
  require trip.is_routed(), 0 <= at < trip.cargo.size

  spec each = trip.cargo[at]
  spec cell = beside(to_cell, each.direction.opposite())
  claim if lands_on(trip.start.bricks, each, to, to_cell) {
    0 <= to < 1 << 32 and trip.sends(each.brick, cell, to, to_cell)
  }

  masks.steps_can_be_undone(to_cell, each.direction)
}

// Where one piece of cargo lands, no other does, and no block has stayed.
proof fn landing_is_alone(trip: Trip, lifted: Grid, at: Int, to: Int, to_cell: Cell) {
  require trip.start.is_linked(),
    trip.is_routed(),
    trip.is_out_of(lifted),
    0 <= at < trip.cargo.size
  require lands_on(trip.start.bricks, trip.cargo[at], to, to_cell)

  claim 0 <= to < lifted.bricks.size and lifted.matter_of(to).is_blank(to_cell)
  claim every other, each in trip.cargo {
    other == at or not lands_on(trip.start.bricks, each, to, to_cell)
  }

  spec id = trip.cargo[at].brick
  spec cell = beside(to_cell, trip.cargo[at].direction.opposite())
  landing_is_sending(trip, at, to, to_cell)
  prove every other, each in trip.cargo {
    other == at or not lands_on(trip.start.bricks, each, to, to_cell)
  } by {
    landing_is_sending(trip, other, to, to_cell)
    one_source(
      trip,
      id,
      cell,
      each.brick,
      beside(to_cell, each.direction.opposite()),
      u32(to),
      to_cell,
    )
    cases other < at
  }

  one_source(trip, id, cell, u32(to), to_cell, u32(to), to_cell)
  prove carries(trip.cargo, id, cell, trip.cargo[at].direction)
  prove if trip.is_solid(to, to_cell) and not is_carried(trip.cargo, to, to_cell) {
    trip.sends(to, to_cell, to, to_cell)
  }
}

proof fn cargo_has_room(trip: Trip, lifted: Grid, now: Grid, done: Int) {
  require trip.start.is_linked(),
    trip.is_routed(),
    trip.is_out_of(lifted),
    trip.is_put_down(lifted, now, done)
  require done < trip.cargo.size, is_live(trip.start.bricks, trip.cargo[done].brick)

  spec cargo = trip.cargo[done]
  claim is_vacant(now.bricks, cargo)

  prove every cell in 0..64 {
    if has(cargo.matter.solid, cell) {
      now.bricks.get(brick_beside(now.bricks, cargo.brick, cell, cargo.direction)) is some(to)
        and to.matter.is_blank(beside(cell, cargo.direction))
    }
  } by {
    landing_is_alone(
      trip,
      lifted,
      done,
      brick_beside(trip.start.bricks, cargo.brick, cell, cargo.direction),
      beside(cell, cargo.direction),
    )
  }
}

proof fn putting_down(trip: Trip, lifted: Grid, before: Grid, after: Grid, done: Int) {
  require trip.start.is_linked(),
    trip.is_routed(),
    trip.is_out_of(lifted),
    trip.is_put_down(lifted, before, done)
  require done < trip.cargo.size,
    has_same_layout(after, before),
    is_added(before.bricks, after.bricks, trip.cargo[done])

  claim trip.is_put_down(lifted, after, done + 1)

  prove every id in 0..after.bricks.size {
    every cell in 0..64 {
      lands_on(before.bricks, trip.cargo[done], id, cell)
        == lands_on(trip.start.bricks, trip.cargo[done], id, cell)
    }
  }

  prove every id in 0..after.bricks.size {
    every cell in 0..64 {
      if lands_on(trip.start.bricks, trip.cargo[done], id, cell) {
        every each in trip.cargo[..done] { not lands_on(trip.start.bricks, each, id, cell) }
      }
    }
  } by {
    landing_is_alone(trip, lifted, done, id, cell)
  }
}

// The masks have each block where it was sent, and no others.
spec fn Trip.has_landed(self, grid: Grid) -> Bool {
  has_same_layout(grid, @start) and every to: BrickId {
    every to_cell in 0..64 {
      (every id: BrickId {
        every cell in 0..64 {
          if @sends(id, cell, to, to_cell) {
            is_live(@start.bricks, to)
              and grid.matter_of(to).is_like(to_cell, @start.matter_of(id), cell)
          }
        }
      }) and (grid.matter_of(to).is_blank(to_cell) or @has_arrival(to, to_cell))
    }
  }
}

proof fn one_is_put_down(
  trip: Trip,
  lifted: Grid,
  landed: Grid,
  id: BrickId,
  cell: Cell,
  to: BrickId,
  to_cell: Cell,
) {
  require trip.start.is_linked(),
    trip.is_routed(),
    trip.is_out_of(lifted),
    trip.is_put_down(lifted, landed, trip.cargo.size)
  require trip.sends(id, cell, to, to_cell)

  claim is_live(trip.start.bricks, to)
    and landed.matter_of(to).is_like(to_cell, trip.start.matter_of(id), cell)

  matter.matching_cells_are_alike(landed.matter_of(to), to_cell, trip.start.matter_of(id), cell)
  prove is_live(trip.start.bricks, to)
  if is_carried(trip.cargo, id, cell) {
    prove every each in trip.cargo {
      if each.brick == id and has(each.matter.solid, cell) {
        landed.matter_of(to).matches(to_cell, trip.start.matter_of(id), cell)
      }
    } by {
      masks.steps_can_be_undone(cell, each.direction)
      prove landed.bricks[to].matter.matches(to_cell, each.matter, cell)
    }
  } else {
    prove every at, each in trip.cargo { not lands_on(trip.start.bricks, each, to, to_cell) } by {
      landing_is_alone(trip, lifted, at, to, to_cell)
    }
  }
}

proof fn all_are_put_down(trip: Trip, lifted: Grid, landed: Grid) {
  require trip.start.is_linked(),
    trip.is_routed(),
    trip.is_out_of(lifted),
    trip.is_put_down(lifted, landed, trip.cargo.size)

  claim trip.has_landed(landed)

  prove every to: BrickId {
    every to_cell in 0..64 {
      every id: BrickId {
        every cell in 0..64 {
          if trip.sends(id, cell, to, to_cell) {
            is_live(trip.start.bricks, to)
              and landed.matter_of(to).is_like(to_cell, trip.start.matter_of(id), cell)
          }
        }
      }
    }
  } by {
    one_is_put_down(trip, lifted, landed, id, cell, to, to_cell)
  }

  prove every to: BrickId {
    every to_cell in 0..64 {
      landed.matter_of(to).is_blank(to_cell) or trip.has_arrival(to, to_cell)
    }
  } by {
    prove every at, each in trip.cargo {
      if lands_on(trip.start.bricks, each, to, to_cell) { trip.has_arrival(to, to_cell) }
    } by {
      landing_is_sending(trip, at, to, to_cell)
    }

    prove if trip.is_solid(to, to_cell) and not is_carried(trip.cargo, to, to_cell) {
      trip.sends(to, to_cell, to, to_cell)
    }
  }
}

// One pusher's record has moved by a cell.
spec fn is_moved_on(before: Grid, after: Grid, index: u32, way: Direction) -> Bool {
  was = before.pushers.get(index) else return false
  now = after.pushers.get(index) else return false
  identical(after, Grid { ..before, pushers: after.pushers, pusher_indexes: after.pusher_indexes })
    and after.pushers == before.pushers.with_item_at(index, now)
    and now.pusher == was.pusher
    and now.brick == brick_beside(before.bricks, was.brick, was.cell, way)
    and now.cell == beside(was.cell, way)
    and after.pusher_indexes.size == before.pusher_indexes.size
    and after.index_of(now.brick, now.cell) == index
    and every id: BrickId {
      every cell in 0..64 {
        (id == now.brick and cell == now.cell)
          or after.index_of(id, cell) == before.index_of(id, cell)
      }
    }
}

// Each pusher's record is where it was sent, apart from the riders from `count` on.
spec fn Trip.is_remounted(
  self,
  landed: Grid,
  grid: Grid,
  riders: [(u32, Direction)],
  count: Int,
) -> Bool {
  identical(grid, Grid { ..landed, pushers: grid.pushers, pusher_indexes: grid.pusher_indexes })
    and 0 <= count <= riders.size
    and grid.pushers.size == @start.pushers.size
    and grid.pusher_indexes.size == @start.pusher_indexes.size
    and every index, was in @start.pushers {
      if any at in count..riders.size { riders[at].0 == index } {
        grid.pushers[index] == was
      } else {
        @is_seated(grid, index)
      }
    }
}

spec fn Trip.is_seated(self, grid: Grid, index: Int) -> Bool {
  was = @start.pushers.get(index) else return false
  now = grid.pushers.get(index) else return false
  now.pusher == was.pusher
    and @sends(was.brick, was.cell, now.brick, now.cell)
    and grid.index_of(now.brick, now.cell) == index
}

proof fn remounting(
  trip: Trip,
  landed: Grid,
  before: Grid,
  after: Grid,
  riders: [(u32, Direction)],
  done: Int,
) {
  require trip.start.is_mounted(),
    trip.is_routed(),
    trip.lists_riders(riders, 0, 0),
    has_same_layout(landed, trip.start)
  require trip.is_remounted(landed, before, riders, done),
    done < riders.size,
    is_moved_on(before, after, riders[done].0, riders[done].1)

  claim trip.is_remounted(landed, after, riders, done + 1)

  prove before.pushers[riders[done].0] == trip.start.pushers[riders[done].0]
  prove trip.is_seated(after, riders[done].0)
  prove every index in 0..after.pushers.size {
    if index != riders[done].0 and trip.is_seated(before, index) { trip.is_seated(after, index) }
  } by {
    spec (ours, theirs) = (trip.start.pushers[riders[done].0], trip.start.pushers[index])
    spec now = after.pushers[riders[done].0]
    one_source(trip, ours.brick, ours.cell, theirs.brick, theirs.cell, now.brick, now.cell)
  }
}

proof fn one_arrives(
  trip: Trip,
  landed: Grid,
  end: Grid,
  id: BrickId,
  cell: Cell,
  to: BrickId,
  to_cell: Cell,
) {
  require trip.start.is_sound(),
    trip.is_routed(),
    trip.has_landed(landed),
    end.bricks == landed.bricks
  require every index in 0..trip.start.pushers.size { trip.is_seated(end, index) }
  require trip.sends(id, cell, to, to_cell)

  claim end.block_of(to, to_cell) == trip.start.block_of(id, cell)
  claim end.block_of(to, to_cell) is some(block) and end.matter_of(to).shows(to_cell, block)
  claim if has(end.matter_of(to).pushers(), to_cell) {
    end.pushers.get(end.index_of(to, to_cell)) is some(each)
      and each.brick == to
      and each.cell == to_cell
  }

  prove end.matter_of(to).is_like(to_cell, trip.start.matter_of(id), cell)

  if has(trip.start.matter_of(id).pushers(), cell) {
    spec index = trip.start.index_of(id, cell)
    prove trip.is_seated(end, index)
    prove end.pushers[index].brick == to and end.pushers[index].cell == to_cell
  }
}

proof fn arriving(trip: Trip, landed: Grid, end: Grid, riders: [(u32, Direction)]) {
  require trip.start.is_sound(),
    trip.is_routed(),
    trip.has_landed(landed),
    trip.is_remounted(landed, end, riders, riders.size)

  claim end.is_sound() and trip.ends_in(end)

  prove every index in 0..trip.start.pushers.size { trip.is_seated(end, index) }
  prove every to: BrickId {
    every to_cell in 0..64 {
      every id: BrickId {
        every cell in 0..64 {
          if trip.sends(id, cell, to, to_cell) {
            end.block_of(to, to_cell) == trip.start.block_of(id, cell)
              and end.block_of(to, to_cell) is some(block)
              and end.matter_of(to).shows(to_cell, block)
              and if has(end.matter_of(to).pushers(), to_cell) {
                end.pushers.get(end.index_of(to, to_cell)) is some(each)
                  and each.brick == to
                  and each.cell == to_cell
              }
          }
        }
      }
    }
  } by {
    one_arrives(trip, landed, end, id, cell, to, to_cell)
  }

  prove every id, brick in end.bricks {
    every cell in 0..64 { brick.matter.is_blank(cell) or trip.has_arrival(id, cell) }
  }

  prove end.is_indexed()
  prove end.is_linked()
  prove end.is_mounted()
}
