// Settles pushes that compete for space.
//
// A push needs the cells that its load leaves and those that it enters. Two pushes conflict if they
// need the same cell and go in different directions. Pushes in one direction never conflict, since
// whatever is in a load's way is part of it.
import ./blocks { Count }
import ./grid { Brick, BrickId }
import ./loads { Piece }
import ./masks { Mask, least, step_across, step_within }
import ./report { Jam }
import ./space { Direction, Position }

// A push that will go ahead unless another stops it. Its load is the pieces from `start` to `end`.
// Equally strong pushers that have the same load may share one.
pub data Attempt {
  direction: Direction,
  strength: Count,
  load: Size,
  start: Size,
  end: Size,
  jam: Jam? = none,
}

// The cells of a brick that any load would leave, that any would enter, and that two would leave or
// two would enter.
data Demand { left: Mask = 0, entered: Mask = 0, shared: Mask = 0 }

inline fn Demand.add(edit self, left: Mask, entered: Mask) {
  @shared |= (@left & left) | (@entered & entered)
  @left |= left
  @entered |= entered
}

// Both lists have an entry for each brick, which is empty between ticks. They're kept apart from
// the bricks so that `demands`, which every push touches, is small enough to stay in the cache.
pub type Referee {
  demands: List<Demand>,
  // For each direction, the cells that pushes in that direction have claimed.
  claims: List<[Mask; 6]>,
}

pub fn Referee.new() -> Referee { Referee { demands: [], claims: [] } }

// Sets the jam of each attempt that meets a rival at least as strong as itself. All the claims of
// one strength are made before any is judged, so the order of the attempts can't matter.
pub fn Referee.settle(edit self, bricks: [Brick], pieces: [Piece], edit attempts: [Attempt]) {
  var crowded = @find_crowded(bricks.size, pieces, attempts)
  if crowded.is_empty() { return }

  @claims.grow_to(bricks.size, [0; 6])
  crowded.sort_by_int(index => -attempts[index].strength)
  var next = 0
  while next < crowded.size {
    strength = attempts[crowded[next]].strength
    count = crowded[next..].partition_point(index => attempts[index].strength == strength)
    @judge_equals(bricks, pieces, edit attempts, crowded[next..next + count])
    next += count
  }

  for index in crowded {
    each_need(pieces, attempts[index], (id, _) => { @claims[id] = [0; 6] })
  }
}

// Returns the indexes of the attempts that share a cell with another. Most don't, and go ahead.
fn Referee.find_crowded(
  edit self,
  brick_count: Size,
  pieces: [Piece],
  attempts: [Attempt],
) -> List<Size> {
  @demands.grow_to(brick_count, Demand {})
  for attempt in attempts {
    for piece in pieces[attempt.start..attempt.end] {
      @demands[piece.brick].add(piece.cells, step_within(piece.cells, attempt.direction))
      @demands[piece.ahead].add(0, step_across(piece.cells, attempt.direction))
    }
  }

  var crowded = List<Size>()
  for index, attempt in attempts {
    var shared: Mask = 0
    each_need(pieces, attempt, (id, cells) => { shared |= @demands[id].shared & cells })
    if shared != 0 { crowded.push(index) }
  }

  for attempt in attempts {
    each_need(pieces, attempt, (id, _) => { @demands[id] = Demand {} })
  }

  crowded
}

// Judges the attempts of one strength, when just the stronger ones have made their claims.
fn Referee.judge_equals(
  edit self,
  bricks: [Brick],
  pieces: [Piece],
  edit attempts: [Attempt],
  equals: [Size],
) {
  for index in equals {
    at = @contested_cell(bricks, pieces, attempts[index]) else continue
    attempts[index].jam = :overpowered(at)
  }

  for index in equals {
    way = Int(attempts[index].direction)
    each_need(pieces, attempts[index], (id, cells) => { @claims[id][way] |= cells })
  }

  for index in equals {
    if attempts[index].jam is not none { continue }
    at = @contested_cell(bricks, pieces, attempts[index]) else continue
    attempts[index].jam = :deadlocked(at)
  }
}

// Returns the least cell that the attempt needs and that's claimed for another direction.
fn Referee.contested_cell(self, bricks: [Brick], pieces: [Piece], attempt: Attempt) -> Position? {
  var found: Position? = none
  each_need(pieces, attempt, (id, cells) => {
    var rivals = @claims[id]
    rivals[Int(attempt.direction)] = 0
    contested = cells & (rivals[0] | rivals[1] | rivals[2] | rivals[3] | rivals[4] | rivals[5])
    if contested != 0 { found = least(found, bricks[id].corner, contested) }
  })

  found
}

// Visits the cells that an attempt needs, a mask at a time. A cell may come up more than once.
inline fn each_need(pieces: [Piece], attempt: Attempt, visit: fn(BrickId, Mask)) {
  for piece in pieces[attempt.start..attempt.end] {
    visit(piece.brick, piece.cells | step_within(piece.cells, attempt.direction))
    visit(piece.ahead, step_across(piece.cells, attempt.direction))
  }
}
