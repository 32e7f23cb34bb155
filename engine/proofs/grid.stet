// Why adding and freeing bricks keeps a grid sound, and changes no block.
part of grid

pub proof fn adjacency(corner: Position, side: Direction) {
  claim every next: Position {
    are_adjacent(corner, side, next) == (corner.step(side, brick_width) == next)
  }

  claim every next: Position {
    are_adjacent(corner, side, next) == are_adjacent(next, side.opposite(), corner)
  }

  claim every next: Position {
    if are_adjacent(corner, side, next) {
      next != corner and (corner_of(corner) != corner or corner_of(next) == next)
    }
  }
}

proof fn adjacency_is_mutual(corner: Position, side: Direction, next: Position) {
  about are_adjacent(corner, side, next)
  claim are_adjacent(corner, side, next) == are_adjacent(next, side.opposite(), corner)
  claim not are_adjacent(corner, side, corner)
  claim side.opposite().opposite() == side
}

// The new brick is linked both ways on its first so many sides, and the other links are as before.
spec fn is_partly_linked(
  before: Grid,
  bricks: [Brick],
  id: Int,
  corner: Position,
  side_count: Int,
) -> Bool {
  0 < id < bricks.size
    and bricks[id] == Brick { corner, neighbors: bricks[id].neighbors }
    and bricks.size == max(before.bricks.size, id + 1)
    and id <= before.bricks.size
    and (every side: Direction {
      bricks[id].neighbor(side)
        == if Int(side) < side_count and corner.step(side, brick_width) is some(next) {
          before.find_brick(next)
        } else {
          void
        }
    })
    and every other, brick in before.bricks {
      other == id
        or (bricks[other] == Brick { ..brick, neighbors: bricks[other].neighbors }
          and every side: Direction {
            bricks[other].neighbor(side)
              == if other != 0 and bricks[id].neighbor(side.opposite()) == other {
                u32(id)
              } else {
                brick.neighbor(side)
              }
          })
    }
}

proof fn linking_a_brick(before: Grid, bricks: [Brick], id: Int, corner: Position) {
  require before.is_linked(),
    not is_live(before.bricks, id),
    not before.by_corner.has(corner),
    id < 1 << 32
  require is_partly_linked(before, bricks, id, corner, 6)

  claim links_are_true(bricks) and links_are_complete(bricks)
  claim every other, brick in before.bricks {
    every side: Direction {
      if is_live(before.bricks, other) {
        bricks[other].neighbor(side) == brick.neighbor(side)
          or (brick.neighbor(side) == void and bricks[other].neighbor(side) == id)
      }
    }
  }

  prove every side: Direction {
    every other, brick in before.bricks {
      (other != 0 and bricks[id].neighbor(side) == other)
        == (is_live(before.bricks, other) and are_adjacent(corner, side, brick.corner))
    }
  } by {
    adjacency(corner, side)
  }

  prove every side: Direction {
    bricks[id].neighbor(side) == void or is_live(before.bricks, bricks[id].neighbor(side))
  }

  prove every side: Direction {
    every other, brick in before.bricks {
      if is_live(before.bricks, other) and are_adjacent(brick.corner, side, corner) {
        brick.neighbor(side) == void
      }
    }
  }
}

pub proof fn extending_keeps_blocks(before: Grid, after: Grid) {
  require before.is_sound(), after.is_linked(), after.extends(before)

  claim after.is_mounted() and after.has_same_blocks(before)

  prove every id in 0..after.bricks.size {
    every cell in 0..64 { after.block_of(id, cell) == before.block_of(id, cell) }
  }
}

spec fn is_partly_unlinked(before: [Brick], bricks: [Brick], id: Int, side_count: Int) -> Bool {
  bricks.size == before.size and 0 < id < bricks.size and every other, brick in before {
    bricks[other] == Brick { ..brick, neighbors: bricks[other].neighbors }
      and every side: Direction {
        other == 0
          or bricks[other].neighbor(side)
            == if Int(side.opposite()) < side_count
                and before[id].neighbor(side.opposite()) == other {
                  void
                } else {
                  brick.neighbor(side)
                }
      }
  }
}

proof fn freeing_keeps_blocks(before: Grid, after: Grid) {
  require before.is_sound(), after.is_linked(), before.extends(after)

  claim after.is_mounted() and after.has_same_blocks(before)

  prove every id in 0..before.bricks.size {
    every cell in 0..64 { after.block_of(id, cell) == before.block_of(id, cell) }
  }
}

// The grids have the same bricks, whose masks differ in one cell at most.
spec fn differ_at_most_in(before: Grid, after: Grid, id: Int, cell: Cell) -> Bool {
  0 <= id < before.bricks.size
    and after.bricks.size == before.bricks.size
    and after.bricks == before.bricks.with_item_at(id, Brick {
      ..before.bricks[id],
      matter: after.bricks[id].matter,
    })
    and (every other in 0..64 {
      other == cell or after.bricks[id].matter.matches(other, before.bricks[id].matter, other)
    })
    and identical(after.by_corner, before.by_corner)
    and after.spare_bricks == before.spare_bricks
    and after.pusher_indexes.size == before.pusher_indexes.size
}

proof fn others_are_unchanged(before: Grid, after: Grid, id: Int, cell: Cell) {
  require differ_at_most_in(before, after, id, cell)

  claim every other, brick in after.bricks {
    every each in 0..64 {
      (other == id and each == cell)
        or brick.matter.is_like(each, before.bricks[other].matter, each)
    }
  }
}

proof fn one_cell_differs(before: Grid, after: Grid, at: Position) {
  spec id = before.find_brick(corner_of(at))

  require before.is_indexed(), identical(after.by_corner, before.by_corner), id != void
  require every other in 0..before.bricks.size {
    every cell in 0..64 {
      (other == id and cell == cell_of(at))
        or after.block_of(other, cell) == before.block_of(other, cell)
    }
  }

  claim every other: Position {
    other == at or after.block_at(other) == before.block_at(other)
  } by {
    masks.position_is_kept(at)
    masks.position_is_kept(other)
  }
}

proof fn placing_a_block(before: Grid, after: Grid, at: Position, block: Block) {
  spec id = before.find_brick(corner_of(at))
  spec cell = cell_of(at)

  require before.is_sound(), id != void, differ_at_most_in(before, after, id, cell)
  require not has(before.bricks[id].matter.solid, cell), after.bricks[id].matter.shows(cell, block)
  require after.pushers
    == if block is :pusher(pusher) {
      before.pushers + [Mounted { pusher, brick: id, cell }]
    } else {
      before.pushers
    }

  require every other in 0..before.bricks.size {
    every each in 0..64 {
      after.index_of(other, each)
        == if block is :pusher(_) and other == id and each == cell {
          before.pushers.size
        } else {
          before.index_of(other, each)
        }
    }
  }

  claim after.is_sound()
  claim every other: Position {
    after.block_at(other) == if other == at { block } else { before.block_at(other) }
  }

  others_are_unchanged(before, after, id, cell)
  matter.kinds_are_told_apart(after.bricks[id].matter, cell, block)
  prove after.block_of(id, cell) == block

  one_cell_differs(before, after, at)
  prove after.is_linked()
  prove after.is_mounted()
}

proof fn removing_a_block(before: Grid, after: Grid, at: Position) {
  spec id = before.find_brick(corner_of(at))
  spec cell = cell_of(at)
  spec index = before.index_of(id, cell)
  spec last = before.pushers.size - 1
  spec is_pusher = before.block_of(id, cell) is some(:pusher(_))

  require before.is_sound(), differ_at_most_in(before, after, id, cell)
  require has(before.bricks[id].matter.solid, cell), after.bricks[id].matter.is_blank(cell)
  require after.pushers.size == before.pushers.size - Int(is_pusher)
  require every place, each in after.pushers {
    each == before.pushers[if is_pusher and place == index { last } else { place }]
  }

  require every other in 0..before.bricks.size {
    every each in 0..64 {
      after.index_of(other, each)
        == if is_pusher
            and before.pushers[last].brick == other
            and before.pushers[last].cell == each {
              index
            } else {
              before.index_of(other, each)
            }
    }
  }

  claim after.is_sound()
  claim every other: Position {
    after.block_at(other) == if other == at { none } else { before.block_at(other) }
  }

  others_are_unchanged(before, after, id, cell)
  prove before.block_of(id, cell) is some(block) and before.bricks[id].matter.shows(cell, block)
  prove is_pusher == has(before.bricks[id].matter.pushers(), cell) by {
    if before.block_of(id, cell) is some(block) {
      matter.kinds_are_told_apart(before.bricks[id].matter, cell, block)
    }
  }

  prove every other in 0..before.bricks.size {
    every each in 0..64 {
      (other == id and each == cell) or after.block_of(other, each) == before.block_of(other, each)
    }
  }

  one_cell_differs(before, after, at)
  prove after.is_linked()
  prove after.is_mounted()
}
