// Why growing a load finds all of it, and nothing more.
part of loads

// The same as `is_settled`, in the masks that `flood` works with.
spec fn is_stable(cells: Mask, dragging: [Mask; 6]) -> Bool {
  every side: Direction {
    is_subset(step_within(cells & dragging[Int(side)], side), cells)
  }
}

proof fn step_is_subset(from: Mask, side: Direction, to: Mask) {
  claim is_subset(step_within(from, side), to) == every cell in 0..64 {
    if has(from, cell) and not is_on_face(cell, side) { has(to, beside(cell, side)) }
  }

  masks.steps_lead_beside(from, side)
  prove every cell in 0..64 {
    has(step_within(from, side), cell)
        == (has(from, beside(cell, side.opposite()))
          and not is_on_face(beside(cell, side.opposite()), side))
      and beside(beside(cell, side.opposite()), side) == cell
  } by {
    masks.steps_can_be_undone(cell, side)
  }
}

proof fn settled_by_masks(
  matter: Matter,
  cells: Mask,
  fixed: Mask,
  push: Direction,
  shoves: Bool,
  dragging: [Mask; 6],
) {
  require every side: Direction {
    dragging[Int(side)] == matter.dragging(side, shoves & (side == push)) & ~fixed
  }

  claim is_settled(matter, cells, fixed, push, shoves) == is_stable(cells, dragging)

  prove every side: Direction {
    is_subset(step_within(cells & dragging[Int(side)], side), cells) == every cell in 0..64 {
      if has(cells, cell)
          and not has(fixed, cell)
          and not is_on_face(cell, side)
          and drags(matter, cell, side, shoves and side == push, matter) {
        has(cells, beside(cell, side))
      }
    }
  } by {
    step_is_subset(cells & dragging[Int(side)], side, cells)
  }
}

proof fn stable_sets_hold_steps(cells: Mask, other: Mask, dragging: [Mask; 6], side: Direction) {
  claim if is_subset(cells, other) and is_stable(other, dragging) {
    is_subset(step_within(cells & dragging[Int(side)], side), other)
  }

  step_is_subset(other & dragging[Int(side)], side, other)
}

// A search, whose load is the pieces from `start` on.
spec data Context { job: Job, start: Int }

spec fn Context.fits(self, bricks: [Brick], pieces: [Piece]) -> Bool {
  are_tidy(@job.bricks) and 0 <= @start <= pieces.size and @job.is_marked(bricks, pieces[@start..])
}

// The bricks are as they were, except that `reached` marks just this part of a load.
spec fn Job.is_marked(self, marked: [Brick], load: [Piece]) -> Bool {
  marked.size == @bricks.size and @is_lean(load) and every id, brick in marked {
    brick == Brick { ..@bricks[id], reached: brick.reached }
      and every cell in 0..64 { has(brick.reached, cell) == holds(load, id, cell) }
  }
}

spec fn Job.has_all(self, load: [Piece], id: Int, cells: Mask) -> Bool {
  every cell in 0..64 {
    if has(cells, cell) and @is_solid(id, cell) { holds(load, id, cell) }
  }
}

spec fn Job.pulls(self, id: Int, cell: Cell, side: Direction) -> Bool {
  takes_along(@bricks, id, cell, side, @shoves and side == @from.pusher.facing)
}

spec fn Job.leads_across(self, id: Int, moving: Mask, side: Direction, load: [Piece]) -> Bool {
  every cell in 0..64 {
    if has(moving, cell) and is_on_face(cell, side) and @pulls(id, cell, side) {
      holds(load, brick_beside(@bricks, id, cell, side), beside(cell, side))
    }
  }
}

// `found` has the blocks of the next brick that the moving ones add to the load.
spec fn Job.is_dragged(
  self,
  id: Int,
  moving: Mask,
  side: Direction,
  load: [Piece],
  found: Mask,
) -> Bool {
  if not 0 <= id < @bricks.size { return false }
  next = @bricks[id].neighbors[Int(side)]
  (every cell in 0..64 {
    if has(found, cell) { @needs(next, cell) }
  })
    and every cell in 0..64 {
      if has(moving, cell) and is_on_face(cell, side) and @pulls(id, cell, side) {
        holds(load, next, beside(cell, side))
          or (has(found, beside(cell, side)) and @is_solid(next, beside(cell, side)))
      }
    }
}

proof fn front_is_needed(job: Job) { claim job.needs(job.front().0, job.front().1) }

proof fn need_spreads(job: Job, id: Int, cell: Cell, side: Direction) {
  claim if job.needs(id, cell) and not job.is_fixed(id, cell) and job.pulls(id, cell, side) {
    job.needs(brick_beside(job.bricks, id, cell, side), beside(cell, side))
  }
}

proof fn dragging_across(
  job: Job,
  marked: [Brick],
  load: [Piece],
  id: Int,
  moving: Mask,
  side: Direction,
  found: Mask,
) {
  require are_tidy(job.bricks), job.is_marked(marked, load), 0 <= id < marked.size
  require every cell in 0..64 {
    if has(moving, cell) { job.needs(id, cell) and not job.is_fixed(id, cell) }
  }

  spec next = marked[id].neighbors[Int(side)]

  require next < marked.size

  spec dragged = marked[id].matter.dragged_across(
    moving,
    side,
    job.shoves & (side == job.from.pusher.facing),
    marked[next].matter,
  )

  require found == dragged & ~marked[next].reached

  claim job.is_dragged(id, moving, side, load, found)

  prove every cell in 0..64 {
    has(found, cell) == (has(dragged, cell) and not holds(load, next, cell))
  }

  prove every cell in 0..64 {
    if has(dragged, cell) { job.needs(next, cell) }
  } by {
    masks.steps_can_be_undone(cell, side)
    need_spreads(job, id, beside(cell, side.opposite()), side)
  }
}

spec fn cells_in(load: [Piece], id: Int) -> Mask {
  claim every cell in 0..64 { has(result, cell) == holds(load, id, cell) }

  last = load.last() else return 0
  cells_in(load[..load.size - 1], id) | if last.brick == id { last.cells } else { 0 }
}

spec fn Job.is_flood(self, id: Int, entry: Mask, fixed: Mask, flooded: Mask) -> Bool {
  if not 0 <= id < @bricks.size { return false }
  (matter, push) = (@bricks[id].matter, @from.pusher.facing)
  (every cell in 0..64 { has(fixed, cell) == @is_fixed(id, cell) })
    and is_subset(entry, flooded)
    and is_settled(matter, flooded, fixed, push, @shoves)
    and every other: Mask {
      if is_subset(entry, other) and is_settled(matter, other, fixed, push, @shoves) {
        is_subset(flooded, other)
      }
    }
}

proof fn whole_loads_are_settled(job: Job, load: [Piece], id: Int, fixed: Mask) {
  require job.leads_into(load, load), 0 <= id < job.bricks.size
  require every cell in 0..64 { has(fixed, cell) == job.is_fixed(id, cell) }

  claim is_settled(
    job.bricks[id].matter,
    cells_in(load, id),
    fixed,
    job.from.pusher.facing,
    job.shoves,
  )

  prove every side: Direction {
    every cell in 0..64 {
      if holds(load, id, cell)
          and not job.is_fixed(id, cell)
          and not is_on_face(cell, side)
          and job.pulls(id, cell, side) {
        holds(load, id, beside(cell, side))
      }
    }
  }
}

proof fn floods_are_needed(job: Job, id: Int, entry: Mask, fixed: Mask, flooded: Mask) {
  require are_tidy(job.bricks), job.is_flood(id, entry, fixed, flooded)
  require every cell in 0..64 {
    if has(entry, cell) { job.needs(id, cell) and job.is_solid(id, cell) }
  }

  claim every cell in 0..64 {
    if has(flooded, cell) { job.needs(id, cell) and job.is_solid(id, cell) }
  }

  spec (matter, push) = (job.bricks[id].matter, job.from.pusher.facing)
  prove is_settled(matter, matter.solid, fixed, push, job.shoves)
  prove every load: List<Piece> {
    if job.is_whole(load) { is_subset(flooded, cells_in(load, id)) }
  } by {
    whole_loads_are_settled(job, load, id, fixed)
  }
}

spec fn Job.leads_within(self, piece: Piece, load: [Piece]) -> Bool {
  every cell in 0..64 {
    every side: Direction {
      if has(piece.cells, cell)
          and not @is_fixed(piece.brick, cell)
          and not is_on_face(cell, side)
          and @pulls(piece.brick, cell, side) {
        holds(load, piece.brick, beside(cell, side))
      }
    }
  }
}

spec fn includes(larger: [Piece], smaller: [Piece]) -> Bool {
  every piece in smaller {
    every cell in 0..64 {
      if has(piece.cells, cell) { holds(larger, piece.brick, cell) }
    }
  }
}

proof fn flooding_a_piece(
  job: Job,
  before: [Brick],
  queued: [Piece],
  at: Int,
  fixed: Mask,
  flooded: Mask,
  after: [Brick],
  load: [Piece],
) {
  require are_tidy(job.bricks), job.is_marked(before, queued), 0 <= at < queued.size

  spec (id, entry) = (queued[at].brick, queued[at].cells)

  require job.is_flood(id, entry, fixed, flooded)

  spec cells = entry | (flooded & ~before[id].reached)

  require after
    == before.with_item_at(id, Brick { ..before[id], reached: before[id].reached | cells })
  require load == queued.with_item_at(at, Piece { brick: id, cells })

  claim job.is_marked(after, load) and includes(load, queued) and job.leads_within(load[at], load)

  floods_are_needed(job, id, entry, fixed, flooded)
  prove every cell in 0..64 {
    has(cells, cell) == (has(entry, cell) or (has(flooded, cell) and not holds(queued, id, cell)))
  }

  prove every other in 0..after.size {
    every cell in 0..64 {
      holds(load, other, cell)
        == (holds(queued, other, cell) or (other == id and has(flooded, cell)))
    }
  }
}

proof fn finishing_a_piece(
  job: Job,
  queued: [Piece],
  flooded: [Piece],
  load: [Piece],
  at: Int,
  moving: Mask,
) {
  require 0 <= at < queued.size,
    flooded.size == queued.size,
    flooded[..at] == queued[..at],
    flooded.is_prefix_of(load)
  require job.leads_into(queued[..at], queued),
    includes(flooded, queued),
    job.leads_within(flooded[at], flooded)
  require every cell in 0..64 {
    has(moving, cell)
      == (has(flooded[at].cells, cell) and not job.is_fixed(flooded[at].brick, cell))
  }

  require every side: Direction { job.leads_across(flooded[at].brick, moving, side, load) }

  claim job.leads_into(load[..at + 1], load) and includes(load, queued)

  prove includes(load, flooded)
}

proof fn too_heavy(job: Job, load: [Piece], count: Int) {
  require job.is_lean(load),
    0 <= count <= load.size,
    job.weight(load[..count]) > job.from.pusher.strength

  claim job.is_stuck(:overloaded)
}
