// Why the stages of a tick, which speak of bricks and cells, keep the rules about positions.
part of ticks

import ../matter

spec fn brick_of(world: Grid, at: Position) -> grid.BrickId { world.find_brick(corner_of(at)) }

proof fn stepping_a_position(at: Position, side: Direction) {
  claim if at.step(side) is some(to) { cell_of(to) == beside(cell_of(at), side) }

  claim if at.step(side) is some(to) {
    if is_on_face(cell_of(at), side) {
      are_adjacent(corner_of(at), side, corner_of(to))
    } else {
      corner_of(to) == corner_of(at)
    }
  }

  claim if at.step(side) is none {
    is_on_face(cell_of(at), side)
      and every next: Position { not are_adjacent(corner_of(at), side, next) }
  }
}

proof fn stepping_in_a_grid(world: Grid, at: Position, side: Direction) {
  require world.is_linked(), brick_of(world, at) != void

  spec next = brick_beside(world.bricks, brick_of(world, at), cell_of(at), side)
  claim if at.step(side) is some(to) {
    brick_of(world, to) == next and cell_of(to) == beside(cell_of(at), side)
  } else {
    next == 0
  }

  stepping_a_position(at, side)
}

proof fn position_in_brick(corner: Position, cell: Cell) {
  require corner_of(corner) == corner

  claim corner.x + 3 < 1 << 31 and corner.y + 3 < 1 << 31 and corner.z + 3 < 1 << 31
  claim corner_of(position_of(corner, cell)) == corner
    and cell_of(position_of(corner, cell)) == cell
}

proof fn listing(movement: Movement, at: Position) {
  require corner_of(movement.corner) == movement.corner

  claim lists(movement, at)
    == (corner_of(at) == movement.corner and has(movement.cells, cell_of(at)))
}

// The first so many timers have counted a tick.
spec fn are_timed(before: [Mounted], after: [Mounted], count: Int) -> Bool {
  after.size == before.size and every index, each in before {
    after[index]
      == if index < count { Mounted { ..each, pusher: each.pusher.a_tick_later() } } else { each }
  }
}

// Every block is where it was, in the same brick, and every timer has counted a tick.
spec fn is_a_tick_on(before: Grid, after: Grid) -> Bool {
  every at: Position {
    after.block_at(at) == a_tick_later(before.block_at(at))
      and (before.block_at(at) is none or brick_of(after, at) == brick_of(before, at))
  }
}

proof fn timing_keeps_blocks(before: Grid, after: Grid) {
  spec timed = Grid { ..before, pushers: after.pushers }

  require before.is_sound(), are_timed(before.pushers, after.pushers, after.pushers.size)
  require after.is_linked(), after.extends(timed)

  claim after.is_sound() and is_a_tick_on(before, after)

  prove every id: grid.BrickId {
    every cell in 0..64 {
      timed.block_of(id, cell) == a_tick_later(before.block_of(id, cell))
    }
  }

  prove timed.is_linked()
  prove timed.is_mounted()
  grid.extending_keeps_blocks(timed, after)
}

// The pusher there was due and wasn't spent, and this attempt is its own.
spec fn has_fired(before: Grid, all: Attempts, at: Position, index: Int) -> Bool {
  attempt = all.list.get(index) else return false
  before.block_at(at) is some(:pusher(pusher))
    and pusher.delay == 0
    and pusher.shots != 0
    and pusher.facing == attempt.direction
    and pusher.strength == attempt.strength
    and attempt.start <= attempt.end <= all.pieces.size
    and at.step(attempt.direction) is some(front)
    and before.block_at(front) is not none
    and holds(load_of(all.pieces, attempt), brick_of(before, front), cell_of(front))
}

proof fn still_fired(before: Grid, earlier: Attempts, later: Attempts, at: Position, index: Int) {
  require has_fired(before, earlier, at, index),
    earlier.list.is_prefix_of(later.list),
    earlier.pieces.is_prefix_of(later.pieces)

  claim has_fired(before, later, at, index)

  prove load_of(later.pieces, later.list[index]) == load_of(earlier.pieces, earlier.list[index])
}

proof fn just_fired(
  before: Grid,
  now: Grid,
  all: Attempts,
  index: Int,
  at: Position,
  attempt: Int,
) {
  require before.is_sound(), now.is_linked(), now.extends(Grid { ..before, pushers: now.pushers })
  require are_timed(before.pushers, now.pushers, index + 1),
    0 <= index < now.pushers.size,
    before.pushers[index].pusher.delay == 0,
    before.pushers[index].pusher.shots != 0

  spec from = now.pushers[index]

  require all.is_made_by(now.bricks, attempt, from),
    at == position_of(now.bricks[from.brick].corner, from.cell)

  spec front = loads.Job { bricks: now.bricks, from }.front()

  claim has_fired(before, all, at, attempt)

  prove is_live(before.bricks, from.brick) and is_live(before.bricks, front.0)
  position_in_brick(now.bricks[from.brick].corner, from.cell)
  prove brick_of(before, at) == from.brick
  prove before.block_at(at) == :pusher(before.pushers[index].pusher)
  stepping_in_a_grid(before, at, from.pusher.facing)
  prove brick_beside(before.bricks, from.brick, from.cell, from.pusher.facing) == front.0
}

proof fn settling(world: Grid, entered: Attempts, judged: Attempts) {
  require entered.are_sound(world.bricks),
    judged.pieces == entered.pieces,
    conflicts.differ_only_in_jams(judged.list, entered.list)
  require every index, attempt in judged.list {
    Contest { bricks: world.bricks, pieces: entered.pieces, attempts: entered.list }.is_fair(
      index, attempt.jam,
    )
  }

  claim carrying.winners_agree(world.bricks, judged.pieces, judged.list)
}

spec fn has_won(before: Grid, all: Attempts, push: Push) -> Bool {
  any index, attempt in all.list {
    attempt.jam is none
      and attempt.direction == push.direction
      and push.load <= attempt.strength
      and has_fired(before, all, push.pusher, index)
  }
}

proof fn winning(
  before: Grid,
  fired: Grid,
  entered: Attempts,
  judged: Attempts,
  at: Position,
  index: Int,
) {
  require entered.are_sound(fired.bricks),
    judged.pieces == entered.pieces,
    conflicts.differ_only_in_jams(judged.list, entered.list)
  require has_fired(before, entered, at, index), judged.list[index].jam is none

  claim has_won(before, judged, Push {
    pusher: at,
    direction: judged.list[index].direction,
    load: judged.list[index].load,
  })
}

// A tick, with the grid as it was once the pushers had fired, and once the loads had moved.
spec data Scene { tick: Tick, trip: Trip, moved: Grid }

spec fn Scene.is_played(self) -> Bool {
  @trip.start.is_sound()
    and is_a_tick_on(@tick.before, @trip.start)
    and @trip.is_made(@moved, @tick.movements)
    and carrying.are_apart(@trip.cargo)
    and @tick.after.has_same_blocks(@moved)
}

spec fn Scene.brick(self, at: Position) -> grid.BrickId { brick_of(@trip.start, at) }

proof fn moving_is_carrying(scene: Scene, at: Position) {
  spec tick = scene.tick
  spec trip = scene.trip

  require scene.is_played()

  claim every index, each in trip.cargo {
    lists(tick.movements[index], at)
      == (each.brick == scene.brick(at) and has(each.matter.solid, cell_of(at)))
  } by {
    listing(tick.movements[index], at)
  }

  claim every way: Direction {
    tick.moves(at, way) == carries(trip.cargo, scene.brick(at), cell_of(at), way)
  }

  claim tick.is_listed(at) == is_carried(trip.cargo, scene.brick(at), cell_of(at))
  claim (tick.before.block_at(at) is not none) == trip.is_solid(scene.brick(at), cell_of(at))
  claim trip.start.block_of(scene.brick(at), cell_of(at)) == a_tick_later(tick.before.block_at(at))
  claim tick.after.block_at(at) == scene.moved.block_of(scene.brick(at), cell_of(at))

  prove every index, each in trip.cargo {
    lists(tick.movements[index], at)
      == (each.brick == scene.brick(at) and has(each.matter.solid, cell_of(at)))
  } by {
    listing(tick.movements[index], at)
  }
}

proof fn same_site(world: Grid, at: Position, other: Position) {
  require world.is_indexed()

  claim if brick_of(world, at) != void
      and brick_of(world, at) == brick_of(world, other)
      and cell_of(at) == cell_of(other) {
    at == other
  }
}

proof fn taking_is_sending(scene: Scene, from: Position, to: Position) {
  require scene.is_played()

  claim scene.tick.takes(from, to)
    == scene.trip.sends(scene.brick(from), cell_of(from), scene.brick(to), cell_of(to))

  moving_is_carrying(scene, from)
  same_site(scene.trip.start, from, to)
  prove every way: Direction {
    if carries(scene.trip.cargo, scene.brick(from), cell_of(from), way) {
      (from.step(way) == to)
        == (scene.brick(to)
            == brick_beside(scene.trip.start.bricks, scene.brick(from), cell_of(from), way)
          and cell_of(to) == beside(cell_of(from), way))
    }
  } by {
    stepping_in_a_grid(scene.trip.start, from, way)
    if from.step(way) is some(next) { same_site(scene.trip.start, next, to) }
  }
}

proof fn one_is_kept(scene: Scene, from: Position, to: Position) {
  require scene.is_played(), scene.tick.takes(from, to)

  claim scene.tick.after.block_at(to) == a_tick_later(scene.tick.before.block_at(from))

  taking_is_sending(scene, from, to)
  moving_is_carrying(scene, from)
  moving_is_carrying(scene, to)
}

proof fn one_has_a_place(scene: Scene, from: Position) {
  require scene.is_played(), scene.tick.before.block_at(from) is not none

  claim any to: Position { scene.tick.takes(from, to) }

  moving_is_carrying(scene, from)
  prove every way: Direction {
    if scene.tick.moves(from, way) { from.step(way) is some(to) and scene.tick.takes(from, to) }
  } by {
    stepping_in_a_grid(scene.trip.start, from, way)
  }
}

proof fn one_has_a_source(scene: Scene, to: Position) {
  spec bricks = scene.trip.start.bricks

  require scene.is_played(), scene.tick.after.block_at(to) is not none

  claim any from: Position { scene.tick.takes(from, to) }

  prove scene.trip.has_arrival(scene.brick(to), cell_of(to))
  prove every id: grid.BrickId {
    every cell in 0..64 {
      if scene.trip.sends(id, cell, scene.brick(to), cell_of(to)) {
        any from: Position { scene.tick.takes(from, to) }
      }
    }
  } by {
    prove is_live(bricks, id)
    position_in_brick(bricks[id].corner, cell)
    taking_is_sending(scene, position_of(bricks[id].corner, cell), to)
  }
}

proof fn two_are_apart(scene: Scene, from: Position, other: Position, to: Position) {
  require scene.is_played(), scene.tick.takes(from, to), scene.tick.takes(other, to)

  claim from == other

  taking_is_sending(scene, from, to)
  taking_is_sending(scene, other, to)
  carrying.one_source(
    scene.trip,
    scene.brick(from),
    cell_of(from),
    scene.brick(other),
    cell_of(other),
    scene.brick(to),
    cell_of(to),
  )
}

proof fn anchor_stays(scene: Scene, at: Position) {
  require scene.is_played(), scene.tick.before.block_at(at) == :anchor

  claim not scene.tick.is_listed(at) and scene.tick.after.block_at(at) == :anchor

  moving_is_carrying(scene, at)
  prove every way: Direction {
    not carries(scene.trip.cargo, scene.brick(at), cell_of(at), way)
  }

  one_is_kept(scene, at, at)
}

proof fn neighbor_follows(scene: Scene, at: Position, way: Direction, side: Direction) {
  spec world = scene.trip.start

  require scene.is_played(), scene.tick.moves(at, way)

  claim scene.tick.keeps_together(at, way, side)

  moving_is_carrying(scene, at)
  stepping_in_a_grid(world, at, side)
  if at.step(side) is some(next) {
    moving_is_carrying(scene, next)
    if world.block_at(at) is some(block) and world.block_at(next) is some(neighbor) {
      matter.dragging_follows_the_rules(
        world.matter_of(scene.brick(at)),
        cell_of(at),
        block,
        side,
        side == way,
        world.matter_of(scene.brick(next)),
        neighbor,
      )
      prove takes_along(world.bricks, scene.brick(at), cell_of(at), side, side == way)
        == (side == way or are_glued(block, side, neighbor))
    }
  }
}

proof fn rules_hold(scene: Scene) {
  spec tick = scene.tick

  require scene.is_played()

  claim tick.loses_no_block() by {
    prove every from: Position {
      if tick.before.block_at(from) is not none {
        any to: Position { tick.takes(from, to) }
      }
    } by {
      one_has_a_place(scene, from)
    }

    prove every from: Position {
      every to: Position {
        if tick.takes(from, to) {
          tick.after.block_at(to) == a_tick_later(tick.before.block_at(from))
        }
      }
    } by {
      one_is_kept(scene, from, to)
    }
  }

  claim tick.creates_no_block() by {
    prove every to: Position {
      if tick.after.block_at(to) is not none {
        any from: Position { tick.takes(from, to) }
      }
    } by {
      one_has_a_source(scene, to)
    }
  }

  claim tick.stacks_no_blocks() by {
    prove every to: Position {
      every from: Position {
        every other: Position {
          if tick.takes(from, to) and tick.takes(other, to) { from == other }
        }
      }
    } by {
      two_are_apart(scene, from, other, to)
    }
  }

  claim tick.moves_no_anchor() by {
    prove every at: Position {
      if tick.before.block_at(at) == :anchor {
        not tick.is_listed(at) and tick.after.block_at(at) == :anchor
      }
    } by {
      anchor_stays(scene, at)
    }
  }

  claim tick.tears_nothing_off() by {
    prove every at: Position {
      every way: Direction {
        every side: Direction {
          if tick.moves(at, way) { tick.keeps_together(at, way, side) }
        }
      }
    } by {
      neighbor_follows(scene, at, way, side)
    }
  }

  claim tick.lists_each_move_once() by {
    prove every later in 0..tick.movements.size {
      every earlier in 0..later {
        every at: Position {
          not (lists(tick.movements[earlier], at) and lists(tick.movements[later], at))
        }
      }
    } by {
      moving_is_carrying(scene, at)
    }
  }
}

proof fn push_is_true(scene: Scene, all: Attempts, push: Push) {
  require scene.is_played(),
    has_won(scene.tick.before, all, push),
    carrying.winners_agree(scene.trip.start.bricks, all.pieces, all.list)
  require carrying.is_of_winners(scene.trip.cargo, all.pieces, all.list),
    carrying.has_winners(scene.trip.cargo, all.pieces, all.list)

  claim scene.tick.is_true(push)

  carrying.cargo_is_what_won(scene.trip, all.pieces, all.list)
  if push.pusher.step(push.direction) is some(front) {
    moving_is_carrying(scene, front)
    prove carries(scene.trip.cargo, scene.brick(front), cell_of(front), push.direction)
  }
}
