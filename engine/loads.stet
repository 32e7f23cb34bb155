// Finds a pusher's load: the block in front of it, and all that's glued to the load or in its way.
part load_rules, proofs/loads

import ./grid { Brick, BrickId, Mounted, are_tidy, brick_beside, void }
import ./masks {
  Cell, Mask, beside, has, is_on_face, is_subset, least, only, step_across, step_within,
}
import ./matter { Matter, drags }
import ./report { Jam }
import ./space { Direction, Position }

// Part of a load. A load may have several pieces in one brick, but they never overlap.
pub data Piece {
  brick: BrickId,
  // The brick that some of these cells would enter, once the tick has made room for them.
  ahead: BrickId = void,
  cells: Mask,
}

pub type Load = nothing | movable(Size) | stuck(Jam)

// If the load is movable, this appends its pieces and returns how many blocks it has.
//
// The search stops as soon as the load is too heavy, so a weak pusher on a huge structure is cheap.
// That's why :overloaded comes before the other jams: whether an anchor had been seen by then would
// depend on the order of the search.
pub fn grow_load(edit bricks: [Brick], from: Mounted, edit pieces: List<Piece>) -> Load {
  claim (old pieces).is_prefix_of(pieces)
  claim if are_tidy(old bricks) {
    bricks == old bricks
      and Job { bricks: old bricks, from }.is_answered(result, pieces[(old pieces).size..])
  }

  grow(edit bricks, from, true, edit pieces)
}

// The same, but for just the part of the load that's glued to the block in front of the pusher.
pub fn grow_glued_part(edit bricks: [Brick], from: Mounted, edit pieces: List<Piece>) -> Load {
  claim (old pieces).is_prefix_of(pieces)
  claim if are_tidy(old bricks) {
    bricks == old bricks
      and Job { bricks: old bricks, from, shoves: false }.is_answered(
        result,
        pieces[(old pieces).size..],
      )
  }

  grow(edit bricks, from, false, edit pieces)
}

inline fn grow(
  edit bricks: [Brick],
  from: Mounted,
  shoves: Bool,
  edit pieces: List<Piece>,
) -> Load {
  spec job = Job { bricks: old bricks, from, shoves }
  spec is_ready = are_tidy(old bricks)
  claim (old pieces).is_prefix_of(pieces)
  claim if is_ready {
    bricks == old bricks and job.is_answered(result, pieces[(old pieces).size..])
  }

  push = from.pusher.facing
  start = pieces.size
  (first, front) = front_of(bricks, from)
  proof front_is_needed(job)
  reach(edit bricks, first, front, edit pieces, proof_only(Context { job, start }))
  if pieces.size == start { return :nothing }

  // The pieces double as the queue. Each starts as the cells by which the load entered a brick.
  var next = start, size: Size = 0, anchor: Position? = none, has_own_pusher = false
  while next < pieces.size and size <= from.pusher.strength {
    invariant start <= next <= pieces.size and (old pieces).is_prefix_of(pieces)
    invariant if is_ready { job.is_marked(bricks, pieces[start..]) }
    invariant if is_ready { holds(pieces[start..], job.front().0, job.front().1) }
    invariant if is_ready { job.leads_into(pieces[start..next], pieces[start..]) }
    invariant if is_ready { size == job.weight(pieces[start..next]) }
    invariant if is_ready and anchor is some(at) { job.needs_anchor_at(at) }
    invariant if is_ready and has_own_pusher { job.needs(from.brick, from.cell) }
    invariant if is_ready and anchor is none and not has_own_pusher {
      job.is_free(pieces[start..next])
    }

    spec (marked, queued) = (bricks, pieces[start..])
    Piece { brick: id, cells: entry, .. } = pieces[next]
    matter = bricks[id].matter
    anchors = matter.anchors()
    own_pusher = if id == from.brick { only(from.cell) } else { 0 }
    fixed = anchors | own_pusher

    cells = entry | (flood(matter, entry, fixed, push, shoves) & ~bricks[id].reached)
    bricks[id].reached |= cells
    pieces[next].cells = cells
    spec flooded = pieces[start..]
    prove flooded == queued.with_item_at(next - start, Piece { brick: id, cells }) or not is_ready
    proof if is_ready {
      flooding_a_piece(
        job,
        marked,
        queued,
        next - start,
        fixed,
        flood(matter, entry, fixed, push, shoves),
        bricks,
        flooded,
      )
    }

    next += 1

    moving = cells & ~fixed
    size += moving.count_ones()
    anchor = least(anchor, bricks[id].corner, cells & anchors)
    has_own_pusher = has_own_pusher or cells & own_pusher != 0

    reach_beyond(
      edit bricks,
      id,
      moving,
      push,
      shoves,
      edit pieces,
      proof_only(Context { job, start }),
    )
    proof if is_ready {
      finishing_a_piece(job, queued, flooded, pieces[start..], next - 1 - start, moving)
    }

    prove pieces[start..next] == pieces[start..][..next - start]
    prove if is_ready {
      pieces[start..next] == queued[..next - 1 - start] + [Piece { brick: id, cells }]
    }
  }

  spec last = bricks
  for done, piece in pieces[start..] {
    invariant bricks.size == last.size
    invariant every id, brick in bricks {
      brick == Brick {
        ..last[id],
        reached: if pieces[start..][..done].any(other => other.brick == id) {
          0
        } else {
          last[id].reached
        },
      }
    }

    bricks[piece.brick].reached = 0
  }

  prove every id, brick in bricks {
    if is_ready { brick == (old bricks)[id] }
  } by {
    masks.no_cells_is_zero(last[id].reached)
  }

  proof if is_ready and size > from.pusher.strength {
    too_heavy(job, pieces[start..], next - start)
  }

  jam: Jam = if size > from.pusher.strength {
    :overloaded
  } else if anchor is some(at) {
    :anchored(at)
  } else if has_own_pusher {
    :pushes_itself
  } else {
    return :movable(size)
  }

  pieces.truncate(start)
  :stuck(jam)
}

// Returns the cell that a pusher faces, and its brick.
pub inline fn front_of(bricks: [Brick], from: Mounted) -> (BrickId, Mask) {
  spec front = Job { bricks, from }.front()
  claim result.0 == front.0 and result.1 == only(front.1)

  push = from.pusher.facing
  proof masks.one_cell_steps(from.cell, push)
  across = step_across(only(from.cell), push)
  choices = [from.brick, bricks[from.brick].neighbor(push)]
  (choices[Int(across != 0)], step_within(only(from.cell), push) | across)
}

// Queues the blocks of the six neighboring bricks that have to go with some cells of this one.
inline fn reach_beyond(
  edit bricks: [Brick],
  id: BrickId,
  moving: Mask,
  push: Direction,
  shoves: Bool,
  edit pieces: List<Piece>,
  context: ProofOnly<Context>,
) {
  spec job = context.job
  spec start = context.start
  spec is_ready = context.fits(old bricks, old pieces)
    and id < job.bricks.size
    and push == job.from.pusher.facing
    and shoves == job.shoves
    and every cell in 0..64 {
      if has(moving, cell) { job.needs(id, cell) and not job.is_fixed(id, cell) }
    }

  claim (old pieces).is_prefix_of(pieces)
  claim if is_ready {
    context.fits(bricks, pieces)
      and every side: Direction { job.leads_across(id, moving, side, pieces[start..]) }
  }

  // Few sides lead anywhere, and which can't be predicted, so all six are worked out first.
  var dragged = [Mask(0); 6], open_sides: u64 = 0
  for done, side in Direction.all {
    invariant every way: Direction {
      if is_ready and Int(way) < done {
        job.is_dragged(id, moving, way, pieces[start..], dragged[Int(way)])
      }
    }

    beyond = bricks[bricks[id].neighbor(side)]
    found = bricks[id].matter.dragged_across(moving, side, shoves & (side == push), beyond.matter)
      & ~beyond.reached
    proof if is_ready {
      dragging_across(job, bricks, pieces[start..], id, moving, side, found)
    }

    dragged[Int(side)] = found
    open_sides |= u64(found != 0) << Int(side)
  }

  while open_sides != 0 {
    invariant if is_ready { context.fits(bricks, pieces) }
    invariant every way: Direction {
      if is_ready and not has(open_sides, Int(way)) {
        job.has_all(pieces[start..], job.bricks[id].neighbors[Int(way)], dragged[Int(way)])
      }
    }

    side = masks.take_first(edit open_sides)
    reach(edit bricks, bricks[id].neighbors[side], dragged[side], edit pieces, context)
  }

  prove if is_ready { (old pieces)[start..].is_prefix_of(pieces[start..]) }
}

// Queues the blocks in the given cells, unless the load has them already.
inline fn reach(
  edit bricks: [Brick],
  id: BrickId,
  cells: Mask,
  edit pieces: List<Piece>,
  context: ProofOnly<Context>,
) {
  spec job = context.job
  spec start = context.start
  spec is_ready = context.fits(old bricks, old pieces) and every cell in 0..64 {
    if has(cells, cell) { job.needs(id, cell) }
  }

  claim (old pieces).is_prefix_of(pieces)
  claim if is_ready {
    context.fits(bricks, pieces) and job.has_all(pieces[start..], id, cells)
  }

  edit brick = bricks[id]
  fresh = cells & brick.matter.solid & ~brick.reached
  if fresh == 0 { return }
  brick.reached |= fresh
  pieces.push(Piece { brick: id, cells: fresh })
}

// Grows a set as far as it goes inside one brick. It takes in fixed blocks, but not what's beyond.
pub inline fn flood(
  matter: Matter,
  seeds: Mask,
  fixed: Mask,
  push: Direction,
  shoves: Bool,
) -> Mask {
  claim is_subset(seeds, result) and is_settled(matter, result, fixed, push, shoves)
  claim every other: Mask {
    if is_subset(seeds, other) and is_settled(matter, other, fixed, push, shoves) {
      is_subset(result, other)
    }
  }

  var dragging = [Mask(0); 6]
  for side in Direction.all {
    dragging[Int(side)] = matter.dragging(side, shoves & (side == push)) & ~fixed
  }

  prove every other: Mask {
    is_settled(matter, other, fixed, push, shoves) == is_stable(other, dragging)
  } by {
    settled_by_masks(matter, other, fixed, push, shoves, dragging)
  }

  var cells = seeds
  loop {
    var grown = cells
    for done, side in Direction.all {
      invariant every way: Direction {
        Int(way) >= done or is_subset(step_within(cells & dragging[Int(way)], way), grown)
      }

      prove every other: Mask {
        if is_subset(cells, other) and is_stable(other, dragging) {
          is_subset(step_within(cells & dragging[Int(side)], side), other)
        }
      } by {
        stable_sets_hold_steps(cells, other, dragging, side)
      }

      grown |= step_within(cells & dragging[Int(side)], side)
    }

    if grown == cells { return cells }
    cells = grown
  }
}
