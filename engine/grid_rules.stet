// What a sound grid is, and which blocks it has. The claims in grid.stet are in these words.
part of grid

pub spec fn Grid.is_sound(self) -> Bool { @is_linked() and @is_mounted() }

pub spec fn Grid.block_at(self, at: Position) -> Block? {
  @block_of(@by_corner.get(corner_of(at)) else void, cell_of(at))
}

pub spec fn Grid.block_of(self, id: Int, cell: Cell) -> Block? {
  matter = @matter_of(id)
  if not has(matter.solid, cell) { return none }
  if has(matter.sticky, cell) { return :sticky }
  if has(matter.anchors(), cell) { return :anchor }
  if not has(matter.pushers(), cell) { return :slippery }
  :pusher((try @pushers.get(@index_of(id, cell))).pusher)
}

pub spec fn Grid.matter_of(self, id: Int) -> Matter {
  if 0 <= id < @bricks.size { @bricks[id].matter } else { Matter {} }
}

pub spec fn Grid.index_of(self, id: Int, cell: Cell) -> Int {
  if 0 <= id < @pusher_indexes.size { @pusher_indexes[id][cell] } else { -1 }
}

// The bricks are ready for a search.
pub spec fn are_tidy(bricks: [Brick]) -> Bool {
  every brick in bricks { brick.reached == 0 and brick.matter.is_sound() }
}

// The brick that a cell's neighbor is in.
pub spec fn brick_beside(bricks: [Brick], id: Int, cell: Cell, side: Direction) -> Int {
  if is_on_face(cell, side) and 0 <= id < bricks.size {
    bricks[id].neighbors[Int(side)]
  } else {
    id
  }
}

pub spec fn is_live(bricks: [Brick], id: Int) -> Bool {
  0 < id < bricks.size and not bricks[id].is_spare
}

// The second corner is that of the next brick on the given side.
pub spec fn are_adjacent(corner: Position, side: Direction, next: Position) -> Bool {
  opaque

  next.x == corner.x + 4 * side.dx
    and next.y == corner.y + 4 * side.dy
    and next.z == corner.z + 4 * side.dz
}

// Each brick that's in use is found by its corner, and is linked to just those that are next to it.
pub spec fn Grid.is_linked(self) -> Bool {
  @is_indexed() and are_tidy(@bricks) and links_are_true(@bricks) and links_are_complete(@bricks)
}

pub spec fn Grid.is_indexed(self) -> Bool {
  0 < @bricks.size <= 1 << 32
    and @pusher_indexes.size == @bricks.size
    and (every id, brick in @bricks {
      if is_live(@bricks, id) {
        @by_corner.get(brick.corner) is some(found)
          and found == id
          and corner_of(brick.corner) == brick.corner
      } else {
        brick.matter.solid == 0
      }
    })
    and (every corner, id in @by_corner { is_live(@bricks, id) and @bricks[id].corner == corner })
    and (every id in @spare_bricks { 0 < id < @bricks.size and @bricks[id].is_spare })
    and every later in 0..@spare_bricks.size {
      every earlier in 0..later { @spare_bricks[earlier] != @spare_bricks[later] }
    }
}

pub spec fn links_are_true(bricks: [Brick]) -> Bool {
  every id, brick in bricks {
    every side: Direction {
      if is_live(bricks, id) and brick.neighbor(side) != void {
        is_live(bricks, brick.neighbor(side))
          and are_adjacent(brick.corner, side, bricks[brick.neighbor(side)].corner)
      }
    }
  }
}

pub spec fn links_are_complete(bricks: [Brick]) -> Bool {
  every id, brick in bricks {
    every other, next in bricks {
      every side: Direction {
        if is_live(bricks, id)
            and is_live(bricks, other)
            and are_adjacent(brick.corner, side, next.corner) {
          brick.neighbor(side) == other
        }
      }
    }
  }
}

// The masks show a block in each solid cell, and the list of pushers agrees with them.
pub spec fn Grid.is_mounted(self) -> Bool {
  (every index, each in @pushers {
    has(@matter_of(each.brick).solid, each.cell)
      and has(@matter_of(each.brick).pushers(), each.cell)
      and @index_of(each.brick, each.cell) == index
  })
    and every id, brick in @bricks {
      every cell in 0..64 {
        if has(brick.matter.solid, cell) {
          @block_of(id, cell) is some(block)
            and brick.matter.shows(cell, block)
            and (not has(brick.matter.pushers(), cell)
              or (@pushers.get(@index_of(id, cell)) is some(each)
                and each.brick == id
                and each.cell == cell))
        }
      }
    }
}

// It has gained some empty bricks at most.
pub spec fn Grid.extends(self, before: Grid) -> Bool {
  @bricks.size >= before.bricks.size
    and @pushers == before.pushers
    and @block_count == before.block_count
    and (every id, brick in @bricks {
      if is_live(before.bricks, id) {
        is_live(@bricks, id)
          and brick.corner == before.bricks[id].corner
          and brick.matter == before.bricks[id].matter
          and @pusher_indexes.get(id) == before.pusher_indexes.get(id)
          and every side: Direction {
            brick.neighbor(side) == before.bricks[id].neighbor(side)
              or (before.bricks[id].neighbor(side) == void
                and not is_live(before.bricks, brick.neighbor(side)))
          }
      } else {
        brick.matter.solid == 0
      }
    })
}

pub spec fn Grid.has_same_blocks(self, other: Grid) -> Bool {
  every at: Position { @block_at(at) == other.block_at(at) }
}
