// What a load is, a block at a time. The claims in loads.stet are in these words.
part of loads

pub spec fn holds(load: [Piece], id: Int, cell: Cell) -> Bool {
  any piece in load { piece.brick == id and has(piece.cells, cell) }
}

// The block on the given side of a cell has to go with it, since it's glued on or in the way.
pub spec fn takes_along(
  bricks: [Brick],
  id: Int,
  cell: Cell,
  side: Direction,
  is_ahead: Bool,
) -> Bool {
  next = brick_beside(bricks, id, cell, side)
  0 <= id < bricks.size
    and 0 <= next < bricks.size
    and drags(bricks[id].matter, cell, side, is_ahead, bricks[next].matter)
}

// What a pusher has to move. Without `shoves`, it's just the part that's glued together.
pub spec data Job { bricks: List<Brick>, from: Mounted, shoves: Bool = true }

pub spec fn Job.front(self) -> (Int, Cell) {
  push = @from.pusher.facing
  (brick_beside(@bricks, @from.brick, @from.cell, push), beside(@from.cell, push))
}

pub spec fn Job.is_solid(self, id: Int, cell: Cell) -> Bool {
  0 <= id < @bricks.size and has(@bricks[id].matter.solid, cell)
}

pub spec fn Job.is_anchor(self, id: Int, cell: Cell) -> Bool {
  0 <= id < @bricks.size and has(@bricks[id].matter.anchors(), cell)
}

pub spec fn Job.is_fixed(self, id: Int, cell: Cell) -> Bool {
  @is_anchor(id, cell) or (id == @from.brick and cell == @from.cell)
}

// Everything that has to go with one of the first set's blocks is in the second.
pub spec fn Job.leads_into(self, part: [Piece], all: [Piece]) -> Bool {
  every piece in part {
    every cell in 0..64 {
      every side: Direction {
        if has(piece.cells, cell)
            and not @is_fixed(piece.brick, cell)
            and takes_along(
              @bricks,
              piece.brick,
              cell,
              side,
              @shoves and side == @from.pusher.facing,
            ) {
          holds(all, brick_beside(@bricks, piece.brick, cell, side), beside(cell, side))
        }
      }
    }
  }
}

// It has the block in front of the pusher, and leaves nothing behind.
pub spec fn Job.is_whole(self, load: [Piece]) -> Bool {
  holds(load, @front().0, @front().1) and @leads_into(load, load)
}

// No whole load can do without this block.
pub spec fn Job.needs(self, id: Int, cell: Cell) -> Bool {
  opaque

  every load: List<Piece> {
    if @is_whole(load) { holds(load, id, cell) }
  }
}

// It has only blocks that are needed, and none of them twice.
pub spec fn Job.is_lean(self, load: [Piece]) -> Bool {
  (every piece in load {
    piece.brick < @bricks.size and piece.ahead == void and every cell in 0..64 {
      if has(piece.cells, cell) { @is_solid(piece.brick, cell) and @needs(piece.brick, cell) }
    }
  })
    and every later in 0..load.size {
      every earlier in 0..later {
        every cell in 0..64 {
          not (load[earlier].brick == load[later].brick
            and has(load[earlier].cells, cell)
            and has(load[later].cells, cell))
        }
      }
    }
}

pub spec fn Job.is_free(self, load: [Piece]) -> Bool {
  every piece in load {
    every cell in 0..64 {
      not (has(piece.cells, cell) and @is_fixed(piece.brick, cell))
    }
  }
}

// How many blocks it has, apart from anchors and the pusher.
pub spec fn Job.weight(self, load: [Piece]) -> Int { load.sum(piece => @weight_of(piece)) }

pub spec fn Job.weight_of(self, piece: Piece) -> Int {
  if piece.brick >= @bricks.size { return 0 }
  own_pusher: Mask = if piece.brick == @from.brick { only(@from.cell) } else { 0 }
  (piece.cells & ~(@bricks[piece.brick].matter.anchors() | own_pusher)).count_ones()
}

// The answer is true of this pusher, and a movable load has these pieces.
pub spec fn Job.is_answered(self, answer: Load, load: [Piece]) -> Bool {
  strength = @from.pusher.strength
  match answer {
    :movable(size) => @is_whole(load)
      and @is_lean(load)
      and @is_free(load)
      and size == @weight(load)
      and size <= strength
    :nothing => load.size == 0 and not @is_solid(@front().0, @front().1)
    :stuck(jam) => load.size == 0 and @is_stuck(jam)
  }
}

pub spec fn Job.is_stuck(self, jam: Jam) -> Bool {
  match jam {
    :overloaded => any part: List<Piece> {
      @is_lean(part) and @weight(part) > @from.pusher.strength
    }
    :anchored(at) => @needs_anchor_at(at)
    :pushes_itself => @needs(@from.brick, @from.cell)
    :edge_of_world | :overpowered(_) | :deadlocked(_) => false
  }
}

pub spec fn Job.needs_anchor_at(self, at: Position) -> Bool {
  any id in 0..@bricks.size {
    any cell in 0..64 {
      @is_anchor(id, cell) and @needs(id, cell) and masks.is_at(@bricks[id].corner, cell, at)
    }
  }
}

// Nothing else in this brick has to go with these cells.
spec fn is_settled(
  matter: Matter,
  cells: Mask,
  fixed: Mask,
  push: Direction,
  shoves: Bool,
) -> Bool {
  every side: Direction {
    every cell in 0..64 {
      if has(cells, cell)
          and not has(fixed, cell)
          and not is_on_face(cell, side)
          and drags(matter, cell, side, shoves and side == push, matter) {
        has(cells, beside(cell, side))
      }
    }
  }
}
