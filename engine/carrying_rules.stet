// What moving the loads does, a block at a time. The claims in carrying.stet are in these words.
part of carrying

// Each attempt that has no jam could go ahead alone, and clashes with no other that has none.
pub spec fn winners_agree(bricks: [Brick], pieces: [Piece], attempts: [Attempt]) -> Bool {
  every attempt in attempts {
    attempt.jam is not none
      or (can_go(bricks, pieces, attempt)
        and every other in attempts { other.jam is not none or not clash(pieces, attempt, other) })
  }
}

pub spec fn carries(cargo: [Cargo], id: Int, cell: Cell, way: Direction) -> Bool {
  any each in cargo {
    each.brick == id and each.direction == way and has(each.matter.solid, cell)
  }
}

pub spec fn is_carried(cargo: [Cargo], id: Int, cell: Cell) -> Bool {
  any each in cargo { each.brick == id and has(each.matter.solid, cell) }
}

// No block is in it twice.
pub spec fn are_apart(cargo: [Cargo]) -> Bool {
  every later in 0..cargo.size {
    every earlier in 0..later {
      every cell in 0..64 {
        not (cargo[earlier].brick == cargo[later].brick
          and has(cargo[earlier].matter.solid, cell)
          and has(cargo[later].matter.solid, cell))
      }
    }
  }
}

// Each of its blocks is in the load of a winner that goes the same way.
pub spec fn is_of_winners(cargo: [Cargo], pieces: [Piece], attempts: [Attempt]) -> Bool {
  every each in cargo {
    every cell in 0..64 {
      if has(each.matter.solid, cell) {
        any attempt in attempts {
          attempt.jam is none
            and attempt.direction == each.direction
            and holds(load_of(pieces, attempt), each.brick, cell)
        }
      }
    }
  }
}

// It has all of each winner's load.
pub spec fn has_winners(cargo: [Cargo], pieces: [Piece], attempts: [Attempt]) -> Bool {
  every attempt in attempts {
    attempt.jam is not none or has_load(cargo, load_of(pieces, attempt))
  }
}

pub spec fn has_load(cargo: [Cargo], load: [Piece]) -> Bool {
  every piece in load {
    every cell in 0..64 {
      if has(piece.cells, cell) { is_carried(cargo, piece.brick, cell) }
    }
  }
}

// A grid as it was, and the blocks that are moved in it.
pub spec data Trip { start: Grid, cargo: List<Cargo> }

pub spec fn Trip.is_made(self, end: Grid, movements: [Movement]) -> Bool {
  @is_routed() and @ends_in(end) and @is_told_by(movements)
}

pub spec fn Trip.is_solid(self, id: Int, cell: Cell) -> Bool {
  has(@start.matter_of(id).solid, cell)
}

// The block in the first cell ends up in the second.
pub spec fn Trip.sends(self, id: Int, cell: Cell, to: Int, to_cell: Cell) -> Bool {
  @is_solid(id, cell)
    and if is_carried(@cargo, id, cell) {
      any way: Direction {
        carries(@cargo, id, cell, way)
          and to == brick_beside(@start.bricks, id, cell, way)
          and to_cell == beside(cell, way)
      }
    } else {
      to == id and to_cell == cell
    }
}

// Each carried block isn't an anchor, goes one way, has a brick to go to, and takes along all that
// it should. No two go to the same cell.
pub spec fn Trip.is_routed(self) -> Bool {
  bricks = @start.bricks
  (every id: BrickId {
    every cell in 0..64 {
      every way: Direction {
        if carries(@cargo, id, cell, way) {
          is_live(bricks, id)
            and @is_solid(id, cell)
            and not has(@start.matter_of(id).anchors(), cell)
            and is_live(bricks, brick_beside(bricks, id, cell, way))
            and (every other: Direction { other == way or not carries(@cargo, id, cell, other) })
            and every side: Direction {
              if takes_along(bricks, id, cell, side, side == way) {
                carries(@cargo, brick_beside(bricks, id, cell, side), beside(cell, side), way)
              }
            }
        }
      }
    }
  }) and @keeps_blocks_apart()
}

pub spec fn Trip.keeps_blocks_apart(self) -> Bool {
  every to: BrickId {
    every to_cell in 0..64 {
      every id: BrickId {
        every cell in 0..64 {
          if @sends(id, cell, to, to_cell) { @sends_only(id, cell, to, to_cell) }
        }
      }
    }
  }
}

// No other block ends up there.
pub spec fn Trip.sends_only(self, id: Int, cell: Cell, to: Int, to_cell: Cell) -> Bool {
  opaque

  every other: BrickId {
    every other_cell in 0..64 {
      if @sends(other, other_cell, to, to_cell) { other == id and other_cell == cell }
    }
  }
}

// The grid has each block where it was sent, and no others.
pub spec fn Trip.ends_in(self, end: Grid) -> Bool {
  identical(end.by_corner, @start.by_corner)
    and end.bricks.size == @start.bricks.size
    and every to: BrickId {
      every to_cell in 0..64 {
        (every id: BrickId {
          every cell in 0..64 {
            if @sends(id, cell, to, to_cell) {
              end.block_of(to, to_cell) == @start.block_of(id, cell)
            }
          }
        }) and (end.block_of(to, to_cell) is none or @has_arrival(to, to_cell))
      }
    }
}

pub spec fn Trip.has_arrival(self, to: Int, to_cell: Cell) -> Bool {
  any id: BrickId {
    any cell in 0..64 { @sends(id, cell, to, to_cell) }
  }
}

pub spec fn Trip.is_told_by(self, movements: [Movement]) -> Bool {
  movements.size == @cargo.size and every at, each in @cargo {
    is_live(@start.bricks, each.brick)
      and movements[at] == Movement {
        corner: @start.bricks[each.brick].corner,
        cells: each.matter.solid,
        direction: each.direction,
      }
  }
}
