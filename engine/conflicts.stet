// Settles pushes that compete for space.
//
// A push needs the cells that its load leaves and those that it enters. Two pushes conflict if they
// need the same cell and go in different directions. Pushes in one direction never conflict, since
// whatever is in a load's way is part of it.
part conflict_rules, proofs/conflicts

import ./blocks { Count }
import ./grid { Brick, BrickId }
import ./loads { Piece, holds }
import ./masks { Cell, Mask, has, least, step_across, step_within }
import ./report { Jam }
import ./space { Direction, Position }

// A push that will go ahead unless another stops it. Its load is the pieces from `start` to `end`.
// Equally strong pushers that have the same load may share one.
pub data Attempt {
  direction: Direction,
  strength: Count,
  load: Size,
  start: Size,
  end: Size,
  jam: Jam? = none,
}

// The cells of a brick that any load would leave, that any would enter, and that two would leave or
// two would enter.
data Demand { left: Mask = 0, entered: Mask = 0, shared: Mask = 0 }

inline fn Demand.add(edit self, left: Mask, entered: Mask) {
  @shared |= (@left & left) | (@entered & entered)
  @left |= left
  @entered |= entered
}

// Both lists have an entry for each brick, which is empty between ticks. They're kept apart from
// the bricks so that `demands`, which every push touches, is small enough to stay in the cache.
pub type Referee {
  demands: List<Demand>,
  // For each direction, the cells that pushes in that direction have claimed.
  claims: List<[Mask; 6]>,
}

pub fn Referee.new() -> Referee {
  claim result.is_idle()

  Referee { demands: [], claims: [] }
}

// Sets the jam of each attempt that meets a rival at least as strong as itself. All the claims of
// one strength are made before any is judged, so the order of the attempts can't matter.
pub fn Referee.settle(edit self, bricks: [Brick], pieces: [Piece], edit attempts: [Attempt]) {
  spec is_ready = (old self).is_idle() and every attempt in old attempts { attempt.jam is none }
  spec contest = Contest { bricks, pieces, attempts: old attempts }
  claim differ_only_in_jams(attempts, old attempts)
  claim if is_ready {
    @is_idle() and every index, attempt in attempts { contest.is_fair(index, attempt.jam) }
  }

  var crowded = @find_crowded(bricks.size, pieces, attempts)
  if crowded.is_empty() { return }

  @claims.grow_to(bricks.size, [0; 6])
  crowded.sort_by_int(index => -attempts[index].strength)
  prove if is_ready { contest.is_lineup(crowded) }
  var next = 0
  while next < crowded.size {
    invariant 0 <= next <= crowded.size and differ_only_in_jams(attempts, old attempts)
    invariant if is_ready { are_unused(@demands) and contest.is_break(crowded, next) }
    invariant if is_ready { contest.are_staked(@claims, crowded[..next]) }
    invariant if is_ready { contest.is_judged_up_to(attempts, crowded, next) }

    strength = attempts[crowded[next]].strength
    count = crowded[next..].partition_point(index => attempts[index].strength == strength)
    prove if is_ready { contest.is_class(crowded, next, next + count) }
    spec (claims, unjudged) = (@claims, attempts)
    @judge_equals(
      bricks,
      pieces,
      edit attempts,
      crowded[next..next + count],
      proof_only(old attempts),
    )
    proof if is_ready {
      judging_a_class(contest, crowded, next, next + count, claims, @claims, unjudged, attempts)
    }

    next += count
  }

  for done, index in crowded {
    invariant if is_ready {
      are_unused(@demands) and contest.are_staked_at_most(@claims, crowded[done..])
    }

    wipe(edit @claims, pieces[attempts[index].start..attempts[index].end], [0; 6])
  }
}

// Returns the indexes of the attempts that share a cell with another. Most don't, and go ahead.
fn Referee.find_crowded(
  edit self,
  brick_count: Size,
  pieces: [Piece],
  attempts: [Attempt],
) -> List<Size> {
  claim @claims == old @claims
  claim if are_unused(old @demands) { are_unused(@demands) }
  claim every index in result { index < attempts.size }
  claim every later in 0..result.size {
    every earlier in 0..later { result[earlier] != result[later] }
  }

  claim every index, attempt in attempts {
    every other in attempts {
      if clash(pieces, attempt, other) { result.has(index) }
    }
  }

  @demands.grow_to(brick_count, Demand {})
  for done, attempt in attempts {
    invariant if are_unused(old @demands) { are_used_at_most(@demands, pieces, attempts) }

    spec demands = @demands
    demand(edit @demands, pieces[attempt.start..attempt.end], attempt.direction)
    proof one_more_demand(demands, @demands, pieces, attempts, done)
  }

  var crowded = List<Size>()
  for index, attempt in attempts {
    invariant every earlier in crowded { earlier < index }

    invariant every earlier in 0..index {
      every other in attempts {
        if clash(pieces, attempts[earlier], other) { crowded.has(earlier) }
      }
    }

    if is_crowded(@demands, pieces[attempt.start..attempt.end], attempt.direction) {
      crowded.push(index)
    }
  }

  for done, attempt in attempts {
    invariant if are_unused(old @demands) { are_used_at_most(@demands, pieces, attempts[done..]) }

    wipe(edit @demands, pieces[attempt.start..attempt.end], Demand {})
  }

  crowded
}

inline fn demand(edit demands: [Demand], load: [Piece], push: Direction) {
  claim is_added(old demands, demands, load, push)

  for done, piece in load {
    invariant is_added(old demands, demands, load[..done], push)

    spec before = demands
    demands[piece.brick].add(piece.cells, step_within(piece.cells, push))
    spec between = demands
    demands[piece.ahead].add(0, step_across(piece.cells, push))
    prove is_added(before, demands, [piece], push)
    prove load[..done + 1] == load[..done] + [piece]
  }
}

inline fn is_crowded(demands: [Demand], load: [Piece], push: Direction) -> Bool {
  claim every id, each in demands {
    every cell in 0..64 {
      if has(each.shared, cell) and needs(load, push, id, cell) { result }
    }
  }

  var shared: Mask = 0
  for done, piece in load {
    invariant every id, each in demands {
      every cell in 0..64 {
        if has(each.shared, cell) and needs(load[..done], push, id, cell) { has(shared, cell) }
      }
    }

    shared |= demands[piece.brick].shared & needed_within(piece, push)
    shared |= demands[piece.ahead].shared & step_across(piece.cells, push)
  }

  shared != 0
}

// Resets the entry of each brick that a load leaves or enters.
inline fn wipe<T: Plain>(edit entries: [T], load: [Piece], blank: T) {
  claim every id, entry in entries {
    identical(entry, if touches(load, id) { blank } else { (old entries)[id] })
  }

  for piece in load {
    entries[piece.brick] = blank
    entries[piece.ahead] = blank
  }
}

// Judges the attempts of one strength, when just the stronger ones have made their claims.
fn Referee.judge_equals(
  edit self,
  bricks: [Brick],
  pieces: [Piece],
  edit attempts: [Attempt],
  equals: [Size],
  entered: ProofOnly<List<Attempt>>,
) {
  spec contest = Contest { bricks, pieces, attempts: entered }
  spec is_ready = differ_only_in_jams(old attempts, entered)
    and every index in equals { index < entered.size and (old attempts)[index].jam is none }
  claim @demands == old @demands and differ_only_in_jams(attempts, old attempts)
  claim if is_ready { contest.are_added(old @claims, @claims, equals) }
  claim every index, attempt in attempts { equals.has(index) or attempt == (old attempts)[index] }
  claim if is_ready {
    every index in equals {
      contest.follows_claims(old @claims, @claims, index, attempts[index].jam)
    }
  }

  for done, index in equals {
    invariant every other, attempt in attempts {
      equals[..done].has(other) or attempt == (old attempts)[other]
    }

    invariant if is_ready {
      every other in equals[..done] {
        contest.is_overpowered_or_clear(@claims, other, attempts[other].jam)
      }
    }

    at = @contested_cell(bricks, pieces, attempts[index]) else continue
    attempts[index].jam = :overpowered(at)
  }

  for done, index in equals {
    invariant if is_ready { contest.are_added(old @claims, @claims, equals[..done]) }

    attempt = attempts[index]
    stake(edit @claims, pieces[attempt.start..attempt.end], attempt.direction)
  }

  for done, index in equals {
    invariant if is_ready {
      every other in equals {
        if equals[..done].has(other) {
          contest.follows_claims(old @claims, @claims, other, attempts[other].jam)
        } else {
          contest.is_overpowered_or_clear(old @claims, other, attempts[other].jam)
        }
      }
    }

    if attempts[index].jam is not none { continue }
    at = @contested_cell(bricks, pieces, attempts[index]) else continue
    attempts[index].jam = :deadlocked(at)
  }
}

inline fn stake(edit claims: [[Mask; 6]], load: [Piece], push: Direction) {
  claim is_staked(old claims, claims, load, push)

  for done, piece in load {
    invariant is_staked(old claims, claims, load[..done], push)

    claims[piece.brick][Int(push)] |= needed_within(piece, push)
    claims[piece.ahead][Int(push)] |= step_across(piece.cells, push)
  }
}

// Returns the least cell that the attempt needs and that's claimed for another direction.
fn Referee.contested_cell(self, bricks: [Brick], pieces: [Piece], attempt: Attempt) -> Position? {
  claim is_contested(bricks, @claims, load_of(pieces, attempt), attempt.direction, result)

  var found: Position? = none
  spec load = load_of(pieces, attempt)
  push = attempt.direction
  for done, piece in pieces[attempt.start..attempt.end] {
    invariant found is none or is_contested(bricks, @claims, load, push, found)
    invariant found is not none or is_contested(bricks, @claims, load[..done], push, none)

    within = needed_within(piece, push) & rivals_of(@claims[piece.brick], push)
    if within != 0 { found = least(found, bricks[piece.brick].corner, within) }
    across = step_across(piece.cells, push) & rivals_of(@claims[piece.ahead], push)
    if across != 0 { found = least(found, bricks[piece.ahead].corner, across) }
  }

  found
}

// The cells of a brick that are claimed for any other direction.
inline fn rivals_of(claims: [Mask; 6], push: Direction) -> Mask {
  claim every cell in 0..64 { has(result, cell) == is_rivaled(claims, push, cell) }

  var rivals = claims
  rivals[Int(push)] = 0
  rivals[0] | rivals[1] | rivals[2] | rivals[3] | rivals[4] | rivals[5]
}

// The cells that a piece leaves or enters in its own brick.
inline fn needed_within(piece: Piece, push: Direction) -> Mask {
  piece.cells | step_within(piece.cells, push)
}
