// Why the referee's masks find every clash, and are left empty.
part of conflicts

spec fn touches(load: [Piece], id: Int) -> Bool {
  any piece in load { piece.brick == id or piece.ahead == id }
}

// The demands are as before, with those of one more load.
spec fn is_added(before: [Demand], after: [Demand], load: [Piece], push: Direction) -> Bool {
  after.size == before.size
    and (every piece in load { piece.brick < after.size and piece.ahead < after.size })
    and (every id, each in after { touches(load, id) or each == before[id] })
    and every id, each in after {
      every cell in 0..64 {
        (has(each.left, cell) == (has(before[id].left, cell) or holds(load, id, cell)))
          and (has(each.entered, cell)
            == (has(before[id].entered, cell) or enters(load, push, id, cell)))
          and if has(before[id].shared, cell)
              or (has(before[id].left, cell) and holds(load, id, cell))
              or (has(before[id].entered, cell) and enters(load, push, id, cell)) {
                has(each.shared, cell)
              }
      }
    }
}

spec fn are_demanded(demands: [Demand], pieces: [Piece], attempts: [Attempt]) -> Bool {
  (every attempt in attempts {
    every id: BrickId {
      every cell in 0..64 {
        (if holds(load_of(pieces, attempt), id, cell) {
          id < demands.size and has(demands[id].left, cell)
        })
          and (if enters(load_of(pieces, attempt), attempt.direction, id, cell) {
            id < demands.size and has(demands[id].entered, cell)
          })
      }
    }
  })
    and every a in attempts {
      every b in attempts {
        every id, each in demands {
          every cell in 0..64 {
            if a.direction != b.direction
                and ((holds(load_of(pieces, a), id, cell) and holds(load_of(pieces, b), id, cell))
                  or (enters(load_of(pieces, a), a.direction, id, cell)
                    and enters(load_of(pieces, b), b.direction, id, cell))) {
              has(each.shared, cell)
            }
          }
        }
      }
    }
}

spec fn are_used_at_most(demands: [Demand], pieces: [Piece], attempts: [Attempt]) -> Bool {
  every id, each in demands {
    each == Demand {} or any attempt in attempts { touches(load_of(pieces, attempt), id) }
  }
}

proof fn one_more_demand(
  before: [Demand],
  after: [Demand],
  pieces: [Piece],
  attempts: [Attempt],
  done: Int,
) {
  require 0 <= done < attempts.size, are_demanded(before, pieces, attempts[..done])
  require is_added(before, after, load_of(pieces, attempts[done]), attempts[done].direction)

  claim are_demanded(after, pieces, attempts[..done + 1])
}

spec fn is_staked(before: [[Mask; 6]], after: [[Mask; 6]], load: [Piece], push: Direction) -> Bool {
  after.size == before.size
    and (every piece in load { piece.brick < after.size and piece.ahead < after.size })
    and every id, ways in after {
      every way in 0..6 {
        every cell in 0..64 {
          has(ways[way], cell)
            == (has(before[id][way], cell) or (way == Int(push) and needs(load, push, id, cell)))
        }
      }
    }
}

spec fn is_rivaled(ways: [Mask; 6], push: Direction, cell: Cell) -> Bool {
  any way in 0..6 { way != Int(push) and has(ways[way], cell) }
}

// `found` is a cell that the load needs and that's claimed for another direction, if there is one.
spec fn is_contested(
  bricks: [Brick],
  claims: [[Mask; 6]],
  load: [Piece],
  push: Direction,
  found: Position?,
) -> Bool {
  if found is some(at) {
    any id in 0..min(bricks.size, claims.size) {
      any cell in 0..64 {
        needs(load, push, id, cell)
          and is_rivaled(claims[id], push, cell)
          and masks.is_at(bricks[id].corner, cell, at)
      }
    }
  } else {
    every id, ways in claims {
      every cell in 0..64 {
        not (needs(load, push, id, cell) and is_rivaled(ways, push, cell))
      }
    }
  }
}

spec fn Contest.load(self, index: Int) -> [Piece] {
  if 0 <= index < @attempts.size { load_of(@pieces, @attempts[index]) } else { [] }
}

spec fn Contest.strength(self, index: Int) -> Int { @attempts.get(index)?.strength else 0 }

spec fn Contest.wants(self, index: Int, id: Int, way: Int, cell: Cell) -> Bool {
  0 <= index < @attempts.size
    and way == Int(@attempts[index].direction)
    and needs(@load(index), @attempts[index].direction, id, cell)
}

spec fn Contest.are_added(self, before: [[Mask; 6]], after: [[Mask; 6]], indexes: [Size]) -> Bool {
  after.size == before.size
    and (every index in indexes {
      every piece in @load(index) { piece.brick < after.size and piece.ahead < after.size }
    })
    and every id, ways in after {
      every way in 0..6 {
        every cell in 0..64 {
          has(ways[way], cell)
            == (has(before[id][way], cell) or any index in indexes { @wants(index, id, way, cell) })
        }
      }
    }
}

spec fn Contest.are_staked(self, claims: [[Mask; 6]], indexes: [Size]) -> Bool {
  (every index in indexes {
    every piece in @load(index) { piece.brick < claims.size and piece.ahead < claims.size }
  })
    and every id, ways in claims {
      every way in 0..6 {
        every cell in 0..64 {
          has(ways[way], cell) == any index in indexes { @wants(index, id, way, cell) }
        }
      }
    }
}

spec fn Contest.are_staked_at_most(self, claims: [[Mask; 6]], indexes: [Size]) -> Bool {
  every id, ways in claims {
    every way in 0..6 {
      every cell in 0..64 {
        if has(ways[way], cell) {
          any index in indexes { touches(@load(index), id) }
        }
      }
    }
  }
}

spec fn Contest.contested(self, claims: [[Mask; 6]], index: Int, found: Position?) -> Bool {
  0 <= index < @attempts.size
    and is_contested(@bricks, claims, @load(index), @attempts[index].direction, found)
}

spec fn Contest.is_overpowered_or_clear(self, claims: [[Mask; 6]], index: Int, jam: Jam?) -> Bool {
  match jam {
    none => @contested(claims, index, none)
    some(:overpowered(at)) => @contested(claims, index, at)
    else => false
  }
}

spec fn Contest.follows_claims(
  self,
  stronger: [[Mask; 6]],
  all: [[Mask; 6]],
  index: Int,
  jam: Jam?,
) -> Bool {
  match jam {
    none => @contested(all, index, none)
    some(:overpowered(at)) => @contested(stronger, index, at)
    some(:deadlocked(at)) => @contested(stronger, index, none) and @contested(all, index, at)
    else => false
  }
}

// It lists each attempt that clashes with any other, with the strongest first.
spec fn Contest.is_lineup(self, crowded: [Size]) -> Bool {
  (every index in crowded { index < @attempts.size })
    and (every later in 0..crowded.size {
      every earlier in 0..later {
        crowded[earlier] != crowded[later]
          and @strength(crowded[earlier]) >= @strength(crowded[later])
      }
    })
    and every index, attempt in @attempts {
      every other in @attempts {
        if clash(@pieces, attempt, other) { crowded.has(index) }
      }
    }
}

// All those before this place in the lineup are stronger than the rest.
spec fn Contest.is_break(self, crowded: [Size], at: Int) -> Bool {
  0 <= at <= crowded.size and every earlier in 0..at {
    every later in at..crowded.size { @strength(crowded[earlier]) > @strength(crowded[later]) }
  }
}

spec fn Contest.is_class(self, crowded: [Size], start: Int, end: Int) -> Bool {
  start < end
    and @is_break(crowded, start)
    and @is_break(crowded, end)
    and every at in start..end { @strength(crowded[at]) == @strength(crowded[start]) }
}

spec fn Contest.is_judged_up_to(self, judged: [Attempt], crowded: [Size], count: Int) -> Bool {
  0 <= count <= crowded.size and every index, attempt in judged {
    if crowded[..count].has(index) { @is_fair(index, attempt.jam) } else { attempt.jam is none }
  }
}

proof fn newly_contested_by(
  contest: Contest,
  before: [[Mask; 6]],
  after: [[Mask; 6]],
  equals: [Size],
  index: Int,
  at: Position,
) {
  require contest.are_added(before, after, equals)
  require contest.contested(before, index, none), contest.contested(after, index, at)

  claim any other in equals {
    other < contest.attempts.size
      and contest.compete_at(contest.attempts[index], contest.attempts[other], at)
  }
}

proof fn no_clash_up_to(
  contest: Contest,
  crowded: [Size],
  count: Int,
  claims: [[Mask; 6]],
  index: Int,
) {
  require contest.is_lineup(crowded), 0 <= count <= crowded.size
  require contest.are_staked(claims, crowded[..count]), contest.contested(claims, index, none)

  claim every other, rival in contest.attempts {
    if clash(contest.pieces, contest.attempts[index], rival) { crowded[count..].has(other) }
  }
}

proof fn judging_one(
  contest: Contest,
  crowded: [Size],
  start: Int,
  end: Int,
  before: [[Mask; 6]],
  after: [[Mask; 6]],
  at: Int,
  jam: Jam?,
) {
  require contest.is_lineup(crowded), contest.is_class(crowded, start, end), start <= at < end
  require contest.are_staked(before, crowded[..start]), contest.are_staked(after, crowded[..end])
  require contest.are_added(before, after, crowded[start..end])
  require contest.follows_claims(before, after, crowded[at], jam)

  claim contest.is_fair(crowded[at], jam)

  if jam is none { no_clash_up_to(contest, crowded, end, after, crowded[at]) }

  if jam is some(:deadlocked(cell)) {
    no_clash_up_to(contest, crowded, start, before, crowded[at])
    newly_contested_by(contest, before, after, crowded[start..end], crowded[at], cell)
  }
}

proof fn judging_a_class(
  contest: Contest,
  crowded: [Size],
  start: Int,
  end: Int,
  before: [[Mask; 6]],
  after: [[Mask; 6]],
  unjudged: [Attempt],
  judged: [Attempt],
) {
  require contest.is_lineup(crowded), contest.is_class(crowded, start, end)
  require contest.are_staked(before, crowded[..start]),
    contest.are_added(before, after, crowded[start..end])
  require contest.is_judged_up_to(unjudged, crowded, start),
    judged.size == unjudged.size,
    judged.size == contest.attempts.size
  require every index, attempt in judged {
    crowded[start..end].has(index) or attempt == unjudged[index]
  }

  require every index in crowded[start..end] {
    contest.follows_claims(before, after, index, judged[index].jam)
  }

  claim contest.are_staked(after, crowded[..end]) and contest.is_judged_up_to(judged, crowded, end)

  prove contest.are_staked(after, crowded[..end])
  prove every at in start..end { contest.is_fair(crowded[at], judged[crowded[at]].jam) } by {
    judging_one(contest, crowded, start, end, before, after, at, judged[crowded[at]].jam)
  }
}
