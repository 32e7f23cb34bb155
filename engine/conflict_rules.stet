// Who wins a conflict, a cell at a time. The claims in conflicts.stet are in these words.
part of conflicts

pub spec fn load_of(pieces: [Piece], attempt: Attempt) -> [Piece] {
  if attempt.start <= attempt.end <= pieces.size { pieces[attempt.start..attempt.end] } else { [] }
}

pub spec fn enters(load: [Piece], push: Direction, id: Int, cell: Cell) -> Bool {
  any piece in load {
    (piece.brick == id and has(step_within(piece.cells, push), cell))
      or (piece.ahead == id and has(step_across(piece.cells, push), cell))
  }
}

pub spec fn needs(load: [Piece], push: Direction, id: Int, cell: Cell) -> Bool {
  holds(load, id, cell) or enters(load, push, id, cell)
}

// They go different ways, and would move the same block or fill the same cell.
pub spec fn clash(pieces: [Piece], a: Attempt, b: Attempt) -> Bool {
  (ours, theirs) = (load_of(pieces, a), load_of(pieces, b))
  a.direction != b.direction and any id: BrickId {
    any cell in 0..64 {
      (holds(ours, id, cell) and holds(theirs, id, cell))
        or (enters(ours, a.direction, id, cell) and enters(theirs, b.direction, id, cell))
    }
  }
}

pub spec data Contest { bricks: List<Brick>, pieces: List<Piece>, attempts: List<Attempt> }

// They go different ways, and both need this cell.
pub spec fn Contest.compete_at(self, a: Attempt, b: Attempt, at: Position) -> Bool {
  a.direction != b.direction and any id in 0..@bricks.size {
    any cell in 0..64 {
      needs(load_of(@pieces, a), a.direction, id, cell)
        and needs(load_of(@pieces, b), b.direction, id, cell)
        and masks.is_at(@bricks[id].corner, cell, at)
    }
  }
}

// An attempt goes ahead only if it's stronger than each that it clashes with, and a jam names a
// cell that a stronger or equal rival needs. Nothing here depends on the order of the attempts.
pub spec fn Contest.is_fair(self, index: Int, jam: Jam?) -> Bool {
  own = @attempts.get(index) else return false
  match jam {
    none => every rival in @attempts {
      rival.strength < own.strength or not clash(@pieces, own, rival)
    }
    some(:overpowered(at)) => any rival in @attempts {
      rival.strength > own.strength and @compete_at(own, rival, at)
    }
    some(:deadlocked(at)) => (any rival in @attempts {
      rival.strength == own.strength and @compete_at(own, rival, at)
    })
      and every rival in @attempts {
        rival.strength <= own.strength or not clash(@pieces, own, rival)
      }
    else => false
  }
}

pub spec fn differ_only_in_jams(after: [Attempt], before: [Attempt]) -> Bool {
  after.size == before.size
    and every index, attempt in after { attempt == Attempt { ..before[index], jam: attempt.jam } }
}

// Nothing is left over from the last tick.
pub spec fn Referee.is_idle(self) -> Bool {
  are_unused(@demands) and every ways in @claims {
    every way in 0..6 { ways[way] == 0 }
  }
}

spec fn are_unused(demands: [Demand]) -> Bool {
  every each in demands { each == Demand {} }
}
