// Finds a pusher's load: the block in front of it, and all that's glued to the load or in its way.
import ./grid { Brick, BrickId, Mounted, void }
import ./masks { Mask, least, only, step_across, step_within }
import ./matter { Matter }
import ./report { Jam }
import ./space { Direction, Position }

// Part of a load. A load may have several pieces in one brick, but they never overlap.
pub data Piece {
  brick: BrickId,
  // The brick that some of these cells would enter, once the tick has made room for them.
  ahead: BrickId = void,
  cells: Mask,
}

pub type Load = nothing | movable(Size) | stuck(Jam)

// If the load is movable, this appends its pieces and returns how many blocks it has.
//
// The search stops as soon as the load is too heavy, so a weak pusher on a huge structure is cheap.
// That's why :overloaded comes before the other jams: whether an anchor had been seen by then would
// depend on the order of the search.
pub fn grow_load(edit bricks: [Brick], from: Mounted, edit pieces: List<Piece>) -> Load {
  grow(edit bricks, from, true, edit pieces)
}

// The same, but for just the part of the load that's glued to the block in front of the pusher.
pub fn grow_glued_part(edit bricks: [Brick], from: Mounted, edit pieces: List<Piece>) -> Load {
  grow(edit bricks, from, false, edit pieces)
}

inline fn grow(
  edit bricks: [Brick],
  from: Mounted,
  shoves: Bool,
  edit pieces: List<Piece>,
) -> Load {
  push = from.pusher.facing
  start = pieces.size
  (first, front) = front_of(bricks, from)
  reach(edit bricks, first, front, edit pieces)
  if pieces.size == start { return :nothing }

  // The pieces double as the queue. Each starts as the cells by which the load entered a brick.
  var next = start, size: Size = 0, anchor: Position? = none, has_own_pusher = false
  while next < pieces.size and size <= from.pusher.strength {
    Piece { brick: id, cells: entry, .. } = pieces[next]
    matter = bricks[id].matter
    anchors = matter.anchors()
    own_pusher = if id == from.brick { only(from.cell) } else { 0 }
    fixed = anchors | own_pusher

    cells = entry | (flood(matter, entry, fixed, push, shoves) & ~bricks[id].reached)
    bricks[id].reached |= cells
    pieces[next].cells = cells
    next += 1

    moving = cells & ~fixed
    size += moving.count_ones()
    anchor = least(anchor, bricks[id].corner, cells & anchors)
    has_own_pusher = has_own_pusher or cells & own_pusher != 0

    // Few sides lead anywhere, and which can't be predicted, so all six are worked out first.
    var dragged = [Mask(0); 6], open_sides: u64 = 0
    for side in Direction.all {
      beyond = bricks[bricks[id].neighbor(side)]
      found = matter.dragged_across(moving, side, shoves & (side == push), beyond.matter)
        & ~beyond.reached
      dragged[Int(side)] = found
      open_sides |= u64(found != 0) << Int(side)
    }

    masks.each_cell(
      open_sides,
      side => reach(edit bricks, bricks[id].neighbors[side], dragged[side], edit pieces),
    )
  }

  for piece in pieces[start..] { bricks[piece.brick].reached = 0 }

  jam: Jam = if size > from.pusher.strength {
    :overloaded
  } else if anchor is some(at) {
    :anchored(at)
  } else if has_own_pusher {
    :pushes_itself
  } else {
    return :movable(size)
  }

  pieces.truncate(start)
  :stuck(jam)
}

// Returns the cell that a pusher faces, and its brick.
pub inline fn front_of(bricks: [Brick], from: Mounted) -> (BrickId, Mask) {
  push = from.pusher.facing
  across = step_across(only(from.cell), push)
  choices = [from.brick, bricks[from.brick].neighbor(push)]
  (choices[Int(across != 0)], step_within(only(from.cell), push) | across)
}

// Queues the blocks in the given cells, unless the load has them already.
inline fn reach(edit bricks: [Brick], id: BrickId, cells: Mask, edit pieces: List<Piece>) {
  edit brick = bricks[id]
  fresh = cells & brick.matter.solid & ~brick.reached
  if fresh == 0 { return }
  brick.reached |= fresh
  pieces.push(Piece { brick: id, cells: fresh })
}

// Grows a set as far as it goes inside one brick. It takes in fixed blocks, but not what's beyond.
inline fn flood(matter: Matter, seeds: Mask, fixed: Mask, push: Direction, shoves: Bool) -> Mask {
  var dragging = [Mask(0); 6]
  for side in Direction.all {
    dragging[Int(side)] = matter.dragging(side, shoves & (side == push)) & ~fixed
  }

  var cells = seeds
  loop {
    var grown = cells
    for side in Direction.all { grown |= step_within(cells & dragging[Int(side)], side) }
    if grown == cells { return cells }
    cells = grown
  }
}
