// Collects the pushes of one tick, each judged on the world as it was.
part proofs/attempts

import ./blocks { Pusher }
import ./conflicts { Attempt, Contest, Referee, clash, differ_only_in_jams, enters, load_of }
import ./grid { Brick, BrickId, Grid, Mounted, are_tidy, brick_beside, is_live, void }
import ./loads { Job, Piece, front_of, grow_glued_part, grow_load, holds, takes_along }
import ./masks { Cell, Mask, beside, has, is_on_face, only, step_across }
import ./report { Jam }
import ./space { Direction, Position }

// A load with fewer blocks is quicker to grow again than to look up.
const large_load = 64

pub type Outcome = nothing | stuck(Jam) | attempt(Size)

// A load that other pushers may turn out to have too. `glued` is the range of pieces that's glued
// to the block in front of its first pusher, which is only grown once a second pusher asks.
data LargeLoad { attempt: Size, from: Mounted, glued: (Size, Size)? = none }

pub type Attempts {
  pub readonly list: List<Attempt>,
  pub readonly pieces: List<Piece>,
  referee: Referee,
  large_loads: List<LargeLoad>,
  // For each brick and direction, the large load that was last seen there. It's only a hint, so it
  // isn't cleared between ticks.
  hints: List<[u32; 6]>,
}

// Nothing is left over from the last tick.
pub spec fn Attempts.is_idle(self) -> Bool {
  @list.is_empty() and @pieces.is_empty() and @large_loads.is_empty() and @referee.is_idle()
}

// Each attempt could go ahead if it were alone, and none has been judged.
pub spec fn Attempts.are_sound(self, bricks: [Brick]) -> Bool {
  @referee.is_idle()
    and (every attempt in @list { attempt.jam is none and can_go(bricks, @pieces, attempt) })
    and every large in @large_loads { @is_shareable(bricks, large) }
}

pub spec fn can_go(bricks: [Brick], pieces: [Piece], attempt: Attempt) -> Bool {
  load = load_of(pieces, attempt)
  attempt.start <= attempt.end <= pieces.size
    and is_loose(bricks, load, attempt.direction)
    and has_room(bricks, load, attempt.direction)
    and attempt.load == load.sum(piece => piece.cells.count_ones())
    and attempt.load <= attempt.strength
}

// It's made of blocks that aren't anchors, and has all that's glued to them or in their way.
pub spec fn is_loose(bricks: [Brick], load: [Piece], push: Direction) -> Bool {
  every piece in load {
    every cell in 0..64 {
      if has(piece.cells, cell) {
        is_live(bricks, piece.brick)
          and has(bricks[piece.brick].matter.solid, cell)
          and not has(bricks[piece.brick].matter.anchors(), cell)
          and every side: Direction {
            if takes_along(bricks, piece.brick, cell, side, side == push) {
              holds(load, brick_beside(bricks, piece.brick, cell, side), beside(cell, side))
            }
          }
      }
    }
  }
}

// There's a brick for each of its blocks to enter.
pub spec fn has_room(bricks: [Brick], load: [Piece], push: Direction) -> Bool {
  every piece in load {
    step_across(piece.cells, push) == 0
      or (is_live(bricks, piece.brick)
        and piece.ahead != void
        and piece.ahead == bricks[piece.brick].neighbor(push))
  }
}

// This is the pusher's own attempt: its load has the block in front of it, and not the pusher.
pub spec fn Attempts.is_made_by(self, bricks: [Brick], index: Int, from: Mounted) -> Bool {
  attempt = @list.get(index) else return false
  front = Job { bricks, from }.front()
  0 <= front.0 < bricks.size
    and has(bricks[front.0].matter.solid, front.1)
    and attempt.direction == from.pusher.facing
    and attempt.strength == from.pusher.strength
    and attempt.start <= attempt.end <= @pieces.size
    and holds(load_of(@pieces, attempt), front.0, front.1)
    and not holds(load_of(@pieces, attempt), from.brick, from.cell)
}

pub spec fn faces_nothing(bricks: [Brick], from: Mounted) -> Bool {
  job = Job { bricks, from }
  not job.is_solid(job.front().0, job.front().1)
}

pub fn Attempts.new() -> Attempts {
  claim result.is_idle()

  Attempts { list: [], pieces: [], referee: Referee.new(), large_loads: [], hints: [] }
}

pub spec fn Attempts.has_idle_referee(self) -> Bool { @referee.is_idle() }

pub fn Attempts.clear(edit self) {
  claim if (old self).has_idle_referee() { @is_idle() }

  @list.clear()
  @pieces.clear()
  @large_loads.clear()
}

// Says what a pusher would do if it were alone. If it would move its load, that's the index of its
// attempt.
pub inline fn Attempts.fire(edit self, edit grid: Grid, from: Mounted) -> Outcome {
  spec is_ready = (old grid).is_linked()
    and (old self).are_sound(old grid.bricks)
    and is_live(old grid.bricks, from.brick)
  claim (old @list).is_prefix_of(@list) and (old @pieces).is_prefix_of(@pieces)
  claim if is_ready {
    grid.is_linked() and grid.extends(old grid) and @are_sound(grid.bricks)
  }

  claim if is_ready and result is :attempt(index) { @is_made_by(old grid.bricks, index, from) }
  claim if is_ready and result is :nothing { faces_nothing(old grid.bricks, from) }

  (brick, front) = front_of(grid.bricks, from)
  if grid.bricks[brick].matter.solid & front == 0 { :nothing } else { @push(edit grid, from) }
}

fn Attempts.push(edit self, edit grid: Grid, from: Mounted) -> Outcome {
  spec is_ready = (old grid).is_linked()
    and (old self).are_sound(old grid.bricks)
    and is_live(old grid.bricks, from.brick)
  claim (old @list).is_prefix_of(@list) and (old @pieces).is_prefix_of(@pieces)
  claim if is_ready {
    grid.is_linked() and grid.extends(old grid) and @are_sound(grid.bricks)
  }

  claim if is_ready and result is :attempt(index) { @is_made_by(old grid.bricks, index, from) }
  claim if is_ready and result is :nothing { faces_nothing(old grid.bricks, from) }

  Pusher { facing: direction, strength, .. } = from.pusher
  if strength >= large_load and @find_same_load(edit grid.bricks, from) is some(index) {
    other = @list[index]
    if other.load > strength { return :stuck(:overloaded) }
    if other.strength == strength { return :attempt(index) }
    @list.push(Attempt { ..other, strength })
    return :attempt(@list.size - 1)
  }

  start = @pieces.size
  spec before = self
  answer = grow_load(edit grid.bricks, from, edit @pieces)
  load = match answer {
    :nothing => return :nothing
    :stuck(reason) => return :stuck(reason)
    :movable(size) => size
  }

  spec (grown, cramped) = (@pieces[start..], grid)
  proof if is_ready { grown_loads_are_loose(grid, from, load, grown) }
  is_inside = make_room(edit grid, edit @pieces[start..], direction)
  proof if is_ready {
    extending_keeps_attempts(before, cramped, grid)
    adding_attempts(before, self, grid.bricks)
  }

  if not is_inside { return :stuck(:edge_of_world) }
  spec roomy = self
  if load >= large_load {
    @hints.grow_to(grid.bricks.size, [0; 6])
    for piece in @pieces[start..] { @hints[piece.brick][Int(direction)] = u32(@large_loads.size) }
    @large_loads.push(LargeLoad { attempt: @list.size, from })
  }

  @list.push(Attempt { direction, strength, load, start, end: @pieces.size })
  proof if is_ready {
    prove load_of(@pieces, @list[@list.size - 1]) == roomy.pieces[start..]
    making_room(cramped, grid, grown, roomy.pieces[start..], direction)
    prove can_go(grid.bricks, @pieces, @list[@list.size - 1])
    prove @is_made_by(cramped.bricks, @list.size - 1, from)
    extending_keeps_front(cramped, grid, from)
    prove @is_shareable(grid.bricks, LargeLoad { attempt: @list.size - 1, from })
    adding_attempts(roomy, self, grid.bricks)
  }

  :attempt(@list.size - 1)
}

// Sets the jam of each attempt that loses a conflict.
pub fn Attempts.settle(edit self, bricks: [Brick]) {
  spec contest = Contest { bricks, pieces: old @pieces, attempts: old @list }
  claim @pieces == old @pieces and differ_only_in_jams(@list, old @list)

  // Who wins is decided by which attempts there are, and so not by their order.
  claim if (old self).are_sound(bricks) {
    every index, own in old @list {
      (@list[index].jam is none) == every rival in old @list {
        rival.strength < own.strength or not clash(@pieces, own, rival)
      }
    }
  }

  claim if (old self).are_sound(bricks) {
    @has_idle_referee() and every index, attempt in @list { contest.is_fair(index, attempt.jam) }
  }

  @referee.settle(bricks, @pieces, edit @list)
  prove every a in old @list {
    every b in old @list {
      every at: Position {
        if (old self).are_sound(bricks) and contest.compete_at(a, b, at) { clash(@pieces, a, b) }
      }
    }
  } by {
    rivals_clash(contest, a, b, at)
  }
}

// Looks for an attempt that has this pusher's load. Glue holds both ways, so two pushers that face
// the same way have the same load if their front blocks are glued together, unless it includes one
// of them.
fn Attempts.find_same_load(edit self, edit bricks: [Brick], from: Mounted) -> Size? {
  spec is_ready = are_tidy(old bricks) and (old self).are_sound(old bricks)
  claim @list == old @list and (old @pieces).is_prefix_of(@pieces)
  claim if is_ready { bricks == old bricks and @are_sound(bricks) }
  claim if is_ready and result is some(index) {
    index < @list.size and @is_made_by(bricks, index, Mounted {
      ..from,
      pusher: Pusher { ..from.pusher, strength: @list[index].strength },
    })
  }

  push = from.pusher.facing
  (brick, front) = front_of(bricks, from)
  edit large = try @large_loads.get((try @hints.get(brick))[Int(push)])
  attempt = @list[large.attempt]
  if attempt.direction != push { return none }
  (start, end) = large.glued else {
    first = @pieces.size
    answer = grow_glued_part(edit bricks, large.from, edit @pieces)
    proof if is_ready {
      glued_parts_are_included(
        bricks,
        large.from,
        answer,
        @pieces[first..],
        load_of(old @pieces, attempt),
      )
    }

    (first, @pieces.size)
  }

  large.glued = (start, end)
  index = large.attempt
  prove if is_ready { load_of(@pieces, attempt) == load_of(old @pieces, attempt) }
  proof if is_ready { adding_attempts(old self, self, bricks) }
  if not covers(@pieces[start..end], brick, front) { return none }
  spec cell = beside(from.cell, push)
  prove if is_ready {
    can_go(bricks, @pieces, attempt) and holds(load_of(@pieces, attempt), brick, cell)
  }

  prove if is_ready {
    is_live(bricks, brick) and has(bricks[brick].matter.solid, cell)
  }

  if covers(@pieces[attempt.start..attempt.end], from.brick, only(from.cell)) { return none }
  index
}

fn covers(pieces: [Piece], brick: BrickId, cell: Mask) -> Bool {
  pieces.any(piece => piece.brick == brick and piece.cells & cell != 0)
}

// Adds the bricks that a load would enter. Returns false if one would be outside the world.
fn make_room(edit grid: Grid, edit pieces: [Piece], push: Direction) -> Bool {
  spec is_ready = (old grid).is_linked() and is_loose(old grid.bricks, old pieces, push)
  claim differ_only_ahead(pieces, old pieces)
  claim if is_ready { grid.is_linked() and grid.extends(old grid) }
  claim if is_ready and result { has_room(grid.bricks, pieces, push) }

  for done, edit piece in pieces {
    invariant if is_ready {
      grid.is_linked() and grid.extends(old grid) and has_room(grid.bricks, pieces[..done], push)
    }

    proof masks.no_cells_is_zero(piece.cells)
    if step_across(piece.cells, push) == 0 { continue }
    piece.ahead = grid.extend(piece.brick, push) else return false
  }

  true
}
