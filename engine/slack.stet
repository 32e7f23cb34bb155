// Counts the room that an island has in its territory, so that a tick needn't compare any boxes.
import ./bounds { Bounds, by_axis }
import ./shapes { Shape }

// How far a shape could spread on each side and stay inside some box. There's a byte for each
// direction, so that one addition updates all six, and one test finds any that's below 0 or above
// 127. A step that leaves a shape in pieces fails that test too, through the next byte.
pub type Slack = u64

pub inline fn is_out_of_room(slack: Slack) -> Bool { slack & 0x0080_8080_8080_8080 != 0 }

// How many cells lie between one box and another around it, on the side with this number.
spec fn room_on(side: Int, inner: Bounds, outer: Bounds) -> Int {
  require 0 <= side < 6

  axis = side / 2
  if side % 2 == 0 {
    outer.high[axis] - inner.high[axis]
  } else {
    inner.low[axis] - outer.low[axis]
  }
}

pub spec fn has_room(inner: Bounds, outer: Bounds, least: Int, most: Int) -> Bool {
  every side in 0..6 { least <= room_on(side, inner, outer) <= most }
}

// Whether a Slack can say how far one box is inside another.
pub inline fn slack_fits(inner: Bounds, outer: Bounds) -> Bool {
  claim result == has_room(inner, outer, 0, 127)

  outer.holds(inner) and inner.grown(127).holds(outer)
}

// A step's change keeps an island's slack true, and it's out of room as soon as the island crosses
// a side of its territory, or is left in pieces. A step moves each side by at most one cell.
pub proof fn slack_follows_a_step(before: Bounds, after: Bounds, territory: Bounds) {
  require has_room(before, territory, 0, 127), has_room(after, before, -1, 1)

  spec slack = slack_between(before, territory) +% slack_between(after, before)
  claim slack == slack_between(after, territory)
  claim is_out_of_room(slack) == not has_room(after, territory, 0, 127)
  claim is_out_of_room(slack +% in_pieces)

  spec rooms = [
    room_on(0, after, territory),
    room_on(1, after, territory),
    room_on(2, after, territory),
    room_on(3, after, territory),
    room_on(4, after, territory),
    room_on(5, after, territory),
  ]
  bytes_out_of_range(rooms[0], rooms[1], rooms[2], rooms[3], rooms[4], rooms[5])
}

type Room = Int where -1 <= it <= 128

proof fn bytes_out_of_range(a: Room, b: Room, c: Room, d: Room, e: Room, f: Room) {
  spec slack = u64.wrap(a + (b << 8) + (c << 16) + (d << 24) + (e << 32) + (f << 40))
  claim is_out_of_room(slack)
    == not (0 <= a < 128
      and 0 <= b < 128
      and 0 <= c < 128
      and 0 <= d < 128
      and 0 <= e < 128
      and 0 <= f < 128)
  claim is_out_of_room(slack +% in_pieces)
}

pub fn slack_between(inner: Bounds, outer: Bounds) -> Slack {
  var sum = 0
  for axis in 0..3 {
    sum += (outer.high[axis] - inner.high[axis]) * (1 << (16 * axis))
    sum += (inner.low[axis] - outer.low[axis]) * (1 << (16 * axis + 8))
  }

  u64.wrap(sum)
}

const in_pieces: Slack = 0xc0 << 48

// It panics if a side of the shape has moved by more than a cell, since a Slack could miss that.
pub inline fn slack_change_of(shape: Shape, shift: [i8; 3], next: Shape) -> Slack {
  claim is_slack_change(result, shape, shift, next)

  (before, after) = (shape.bounds_at([0; 3]), next.bounds_at(by_axis(axis => shift[axis])))
  if not before.grown(1).holds(after) or not after.grown(1).holds(before) {
    panic("a block moved by more than a cell")
  }

  slack_between(after, before) +% (if next.is_whole { 0 } else { in_pieces })
}

// It's what `slack_follows_a_step` asks for, when one shape becomes another and its corner shifts.
pub spec fn is_slack_change(change: Slack, shape: Shape, shift: [i8; 3], next: Shape) -> Bool {
  (before, after) = (shape.bounds_at([0; 3]), next.bounds_at([shift[0], shift[1], shift[2]]))
  has_room(after, before, -1, 1)
    and change == slack_between(after, before) +% (if next.is_whole { 0 } else { in_pieces })
}

// Wherever an island stands, such a change leaves it out of room unless the next shape is whole,
// and is still in its territory along with the cells around it.
pub proof fn remaining_slack_is_true(
  change: Slack,
  shape: Shape,
  shift: [i8; 3],
  next: Shape,
  corner: [i32; 3],
  territory: Bounds,
) {
  spec before = shape.bounds_at([corner[0], corner[1], corner[2]]).grown(1)
  spec after = next.bounds_at([
    Int(corner[0]) + shift[0],
    Int(corner[1]) + shift[1],
    Int(corner[2]) + shift[2],
  ]).grown(1)

  require is_slack_change(change, shape, shift, next), has_room(before, territory, 0, 127)

  spec slack = slack_between(before, territory) +% change
  claim is_out_of_room(slack) == not (next.is_whole and has_room(after, territory, 0, 127))
  claim is_out_of_room(slack) or slack == slack_between(after, territory)

  prove slack_between(after, before)
    == slack_between(next.bounds_at([shift[0], shift[1], shift[2]]), shape.bounds_at([0; 3]))
  slack_follows_a_step(before, after, territory)
}
