// Settles pushes that compete for space.
//
// A push needs the cells that its load leaves and those that it enters. Two pushes conflict if they
// need the same cell and go in different directions. Pushes in one direction never conflict, since
// whatever is in a load's way is part of it.
import ./blocks { Count }
import ./grid { Brick, BrickId }
import ./loads { Piece }
import ./masks { Mask, least, step_across, step_within }
import ./report { Jam }
import ./space { Direction, Position }

// A push that will go ahead unless another stops it. Its load is the pieces from `start` to `end`,
// and there's a brick for each cell that it enters.
pub data Attempt {
  pusher: Position,
  direction: Direction,
  strength: Count,
  load: Size,
  start: Size,
  end: Size,
  jam: Jam? = none,
}

// Sets the jam of each attempt that meets a rival at least as strong as itself. All the claims of
// one strength are made before any is judged, so the order of the attempts can't matter.
pub fn settle(edit bricks: [Brick], pieces: [Piece], edit attempts: [Attempt]) {
  // Most pushes have no rival, and this pass spares them the sort.
  var rivals = List<Size>()
  for attempt in attempts { stake(edit bricks, pieces, attempt) }
  for index, attempt in attempts {
    if contested_cell(bricks, pieces, attempt) is not none { rivals.push(index) }
  }

  for attempt in attempts { withdraw(edit bricks, pieces, attempt) }

  rivals.sort_by_int(index => -attempts[index].strength)
  var next = 0
  while next < rivals.size {
    strength = attempts[rivals[next]].strength
    count = rivals[next..].partition_point(index => attempts[index].strength == strength)
    judge_equals(edit bricks, pieces, edit attempts, rivals[next..next + count])
    next += count
  }

  for index in rivals { withdraw(edit bricks, pieces, attempts[index]) }
}

// Judges the attempts of one strength, when just the stronger ones have made their claims.
fn judge_equals(edit bricks: [Brick], pieces: [Piece], edit attempts: [Attempt], equals: [Size]) {
  for index in equals {
    at = contested_cell(bricks, pieces, attempts[index]) else continue
    attempts[index].jam = :overpowered(at)
  }

  for index in equals { stake(edit bricks, pieces, attempts[index]) }
  for index in equals {
    if attempts[index].jam is not none { continue }
    at = contested_cell(bricks, pieces, attempts[index]) else continue
    attempts[index].jam = :deadlocked(at)
  }
}

fn stake(edit bricks: [Brick], pieces: [Piece], attempt: Attempt) {
  for piece in pieces[attempt.start..attempt.end] {
    for (id, cells) in needs(bricks, piece, attempt.direction) {
      bricks[id].claims[Int(attempt.direction)] |= cells
    }
  }
}

// This also drops the claims that others have made in the same bricks and direction.
fn withdraw(edit bricks: [Brick], pieces: [Piece], attempt: Attempt) {
  for piece in pieces[attempt.start..attempt.end] {
    for (id, _) in needs(bricks, piece, attempt.direction) {
      bricks[id].claims[Int(attempt.direction)] = 0
    }
  }
}

// Returns the least cell that the attempt needs and that's claimed for another direction.
fn contested_cell(bricks: [Brick], pieces: [Piece], attempt: Attempt) -> Position? {
  var found: Position? = none
  for piece in pieces[attempt.start..attempt.end] {
    for (id, cells) in needs(bricks, piece, attempt.direction) {
      var rivals: Mask = 0
      for other in Direction.all {
        rivals |= if other == attempt.direction { 0 } else { bricks[id].claims[Int(other)] }
      }

      found = least(found, bricks[id].corner, cells & rivals)
    }
  }

  found
}

// Returns the cells that a piece needs in its own brick and in the one ahead.
inline fn needs(bricks: [Brick], piece: Piece, push: Direction) -> [(BrickId, Mask); 2] {
  [
    (piece.brick, piece.cells | step_within(piece.cells, push)),
    (bricks[piece.brick].neighbor(push), step_across(piece.cells, push)),
  ]
}
