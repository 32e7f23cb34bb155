// Collects the pushes of one tick, each judged on the world as it was.
import ./blocks { Pusher }
import ./conflicts { Attempt, Referee }
import ./grid { Brick, BrickId, Grid, Mounted }
import ./loads { Piece, front_of, grow_glued_part, grow_load }
import ./masks { Mask, only, step_across }
import ./report { Jam }
import ./space { Direction }

// A load with fewer blocks is quicker to grow again than to look up.
const large_load = 64

pub type Outcome = nothing | stuck(Jam) | attempt(Size)

// A load that other pushers may turn out to have too. `glued` is the range of pieces that's glued
// to the block in front of its first pusher, which is only grown once a second pusher asks.
data LargeLoad { attempt: Size, from: Mounted, glued: (Size, Size)? = none }

pub type Attempts {
  pub readonly list: List<Attempt>,
  pub readonly pieces: List<Piece>,
  referee: Referee,
  large_loads: List<LargeLoad>,
  // For each brick and direction, the large load that was last seen there. It's only a hint, so it
  // isn't cleared between ticks.
  hints: List<[u32; 6]>,
}

pub fn Attempts.new() -> Attempts {
  Attempts { list: [], pieces: [], referee: Referee.new(), large_loads: [], hints: [] }
}

pub fn Attempts.clear(edit self) {
  @list.clear()
  @pieces.clear()
  @large_loads.clear()
}

// Says what a pusher would do if it were alone. If it would move its load, that's the index of its
// attempt.
pub inline fn Attempts.fire(edit self, edit grid: Grid, from: Mounted) -> Outcome {
  (brick, front) = front_of(grid.bricks, from)
  if grid.bricks[brick].matter.solid & front == 0 { :nothing } else { @push(edit grid, from) }
}

fn Attempts.push(edit self, edit grid: Grid, from: Mounted) -> Outcome {
  Pusher { facing: direction, strength, .. } = from.pusher
  if strength >= large_load and @find_same_load(edit grid.bricks, from) is some(index) {
    other = @list[index]
    if other.load > strength { return :stuck(:overloaded) }
    if other.strength == strength { return :attempt(index) }
    @list.push(Attempt { ..other, strength })
    return :attempt(@list.size - 1)
  }

  start = @pieces.size
  load = match grow_load(edit grid.bricks, from, edit @pieces) {
    :nothing => return :nothing
    :stuck(reason) => return :stuck(reason)
    :movable(size) => size
  }

  if not make_room(edit grid, edit @pieces[start..], direction) { return :stuck(:edge_of_world) }
  if load >= large_load {
    @hints.grow_to(grid.bricks.size, [0; 6])
    for piece in @pieces[start..] { @hints[piece.brick][Int(direction)] = u32(@large_loads.size) }
    @large_loads.push(LargeLoad { attempt: @list.size, from })
  }

  @list.push(Attempt { direction, strength, load, start, end: @pieces.size })
  :attempt(@list.size - 1)
}

// Sets the jam of each attempt that loses a conflict.
pub fn Attempts.settle(edit self, bricks: [Brick]) { @referee.settle(bricks, @pieces, edit @list) }

// Looks for an attempt that has this pusher's load. Glue holds both ways, so two pushers that face
// the same way have the same load if their front blocks are glued together, unless it includes one
// of them.
fn Attempts.find_same_load(edit self, edit bricks: [Brick], from: Mounted) -> Size? {
  push = from.pusher.facing
  (brick, front) = front_of(bricks, from)
  edit large = try @large_loads.get((try @hints.get(brick))[Int(push)])
  attempt = @list[large.attempt]
  if attempt.direction != push { return none }
  (start, end) = large.glued else {
    first = @pieces.size
    _ = grow_glued_part(edit bricks, large.from, edit @pieces)
    (first, @pieces.size)
  }

  large.glued = (start, end)
  if not covers(@pieces[start..end], brick, front) { return none }
  if covers(@pieces[attempt.start..attempt.end], from.brick, only(from.cell)) { return none }
  large.attempt
}

fn covers(pieces: [Piece], brick: BrickId, cell: Mask) -> Bool {
  pieces.any(piece => piece.brick == brick and piece.cells & cell != 0)
}

// Adds the bricks that a load would enter. Returns false if one would be outside the world.
fn make_room(edit grid: Grid, edit pieces: [Piece], push: Direction) -> Bool {
  for edit piece in pieces {
    if step_across(piece.cells, push) == 0 { continue }
    piece.ahead = grid.extend(piece.brick, push) else return false
  }

  true
}
