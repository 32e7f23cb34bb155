// Why every attempt stays sound as more are made, and as bricks are added for them.
part of attempts

// Its attempt has its first pusher's front block, and all of the glued part.
spec fn Attempts.is_shareable(self, bricks: [Brick], large: LargeLoad) -> Bool {
  attempt = @list.get(large.attempt) else return false
  front = Job { bricks, from: large.from }.front()
  is_live(bricks, large.from.brick)
    and attempt.direction == large.from.pusher.facing
    and holds(load_of(@pieces, attempt), front.0, front.1)
    and if large.glued is some((start, end)) {
      start <= end <= @pieces.size and is_part_of(@pieces[start..end], load_of(@pieces, attempt))
    }
}

spec fn is_part_of(part: [Piece], load: [Piece]) -> Bool {
  every piece in part {
    every cell in 0..64 {
      if has(piece.cells, cell) { holds(load, piece.brick, cell) }
    }
  }
}

spec fn differ_only_ahead(after: [Piece], before: [Piece]) -> Bool {
  after.size == before.size and every at, piece in after {
    piece.brick == before[at].brick and piece.cells == before[at].cells
  }
}

proof fn adding_attempts(before: Attempts, after: Attempts, bricks: [Brick]) {
  require before.are_sound(bricks), after.referee.is_idle()
  require before.list.is_prefix_of(after.list), before.pieces.is_prefix_of(after.pieces)
  require every at in before.list.size..after.list.size {
    after.list[at].jam is none and can_go(bricks, after.pieces, after.list[at])
  }

  require every at, large in after.large_loads {
    before.large_loads.get(at) == large or after.is_shareable(bricks, large)
  }

  claim after.are_sound(bricks)
}

proof fn glued_parts_are_included(
  bricks: [Brick],
  from: Mounted,
  answer: loads.Load,
  part: [Piece],
  load: [Piece],
) {
  spec job = Job { bricks, from, shoves: false }

  require job.is_answered(answer, part),
    is_loose(bricks, load, from.pusher.facing),
    holds(load, job.front().0, job.front().1)
  require load.size <= 1 << 48

  claim is_part_of(part, load)

  prove job.is_whole(load)
  prove every id: BrickId {
    every cell in 0..64 {
      if job.needs(id, cell) { holds(load, id, cell) }
    }
  }
}

proof fn grown_loads_are_loose(grid: Grid, from: Mounted, size: Size, load: [Piece]) {
  spec job = Job { bricks: grid.bricks, from }

  require grid.is_linked(), job.is_answered(:movable(size), load)

  claim is_loose(grid.bricks, load, from.pusher.facing) and not holds(load, from.brick, from.cell)
  claim size == load.sum(piece => piece.cells.count_ones())

  prove every piece in load { job.weight_of(piece) == piece.cells.count_ones() } by {
    spec own_pusher: Mask = if piece.brick == from.brick { only(from.cell) } else { 0 }
    spec fixed = grid.bricks[piece.brick].matter.anchors() | own_pusher
    masks.no_cells_is_zero(piece.cells & fixed)
    prove piece.cells & fixed == 0
    prove piece.cells & ~fixed == piece.cells
  }
}

// What a block takes along doesn't change when empty bricks are added.
proof fn extending_keeps_glue(
  before: Grid,
  after: Grid,
  id: Int,
  cell: Cell,
  side: Direction,
  is_ahead: Bool,
) {
  require before.is_linked(), after.is_linked(), after.extends(before), is_live(before.bricks, id)

  claim if takes_along(after.bricks, id, cell, side, is_ahead) {
    takes_along(before.bricks, id, cell, side, is_ahead)
      and brick_beside(after.bricks, id, cell, side) == brick_beside(before.bricks, id, cell, side)
  }
}

proof fn extending_keeps_loads(before: Grid, after: Grid, load: [Piece], push: Direction) {
  require before.is_linked(),
    after.is_linked(),
    after.extends(before),
    is_loose(before.bricks, load, push)

  claim is_loose(after.bricks, load, push)
  claim if has_room(before.bricks, load, push) { has_room(after.bricks, load, push) }

  prove every id in 0..before.bricks.size {
    every cell in 0..64 {
      every side: Direction {
        if is_live(before.bricks, id) and takes_along(after.bricks, id, cell, side, side == push) {
          takes_along(before.bricks, id, cell, side, side == push)
            and brick_beside(after.bricks, id, cell, side)
              == brick_beside(before.bricks, id, cell, side)
        }
      }
    }
  } by {
    extending_keeps_glue(before, after, id, cell, side, side == push)
  }
}

pub proof fn extending_keeps_front(before: Grid, after: Grid, from: Mounted) {
  require after.extends(before), is_live(before.bricks, from.brick)

  spec front = Job { bricks: before.bricks, from }.front()
  claim if front.0 != 0 { Job { bricks: after.bricks, from }.front() == front }
}

proof fn extending_keeps_attempts(attempts: Attempts, before: Grid, after: Grid) {
  require before.is_linked(),
    after.is_linked(),
    after.extends(before),
    attempts.are_sound(before.bricks)

  claim attempts.are_sound(after.bricks)

  prove every attempt in attempts.list { can_go(after.bricks, attempts.pieces, attempt) } by {
    extending_keeps_loads(before, after, load_of(attempts.pieces, attempt), attempt.direction)
  }

  prove every large in attempts.large_loads { attempts.is_shareable(after.bricks, large) } by {
    extending_keeps_front(before, after, large.from)
  }
}

proof fn making_room(before: Grid, after: Grid, grown: [Piece], load: [Piece], push: Direction) {
  require before.is_linked(), after.is_linked(), after.extends(before)
  require is_loose(before.bricks, grown, push), differ_only_ahead(load, grown)

  claim is_loose(after.bricks, load, push)
  claim every id: BrickId {
    every cell in 0..64 { holds(load, id, cell) == holds(grown, id, cell) }
  }

  claim load.sum(piece => piece.cells.count_ones()) == grown.sum(piece => piece.cells.count_ones())

  extending_keeps_loads(before, after, grown, push)
  prove every at in 0..load.size {
    load[at].brick == grown[at].brick and load[at].cells == grown[at].cells
  }

  prove is_part_of(grown, load)
}

// A block in a cell that a load enters is in its way, and so is part of it.
proof fn entered_blocks_are_held(bricks: [Brick], load: [Piece], push: Direction) {
  require is_loose(bricks, load, push), has_room(bricks, load, push)

  claim every id, brick in bricks {
    every cell in 0..64 {
      if enters(load, push, id, cell) and has(brick.matter.solid, cell) { holds(load, id, cell) }
    }
  } by {
    spec from = beside(cell, push.opposite())
    masks.steps_can_be_undone(cell, push)
    prove every piece in load {
      if (piece.brick == id and has(masks.step_within(piece.cells, push), cell))
          or (piece.ahead == id and has(step_across(piece.cells, push), cell)) {
        holds(load, id, cell)
      }
    } by {
      masks.steps_lead_beside(piece.cells, push)
      prove has(piece.cells, from) and brick_beside(bricks, piece.brick, from, push) == id
    }
  }
}

proof fn rivals_clash(contest: Contest, a: Attempt, b: Attempt, at: Position) {
  require can_go(contest.bricks, contest.pieces, a),
    can_go(contest.bricks, contest.pieces, b),
    contest.compete_at(a, b, at)

  claim clash(contest.pieces, a, b)

  entered_blocks_are_held(contest.bricks, load_of(contest.pieces, a), a.direction)
  entered_blocks_are_held(contest.bricks, load_of(contest.pieces, b), b.direction)
}
