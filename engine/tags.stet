// Gives each block of a grid a number that follows it as it moves.
import ./carrying { Cargo }
import ./grid { BrickId, Grid, void }
import ./masks { Cell, brick_width, cell_of, corner_of, each_cell, only, step_across, step_within }
import ./space { Position }
import ./ties { BlockId }

// A cell of a grid.
pub data Slot { brick: BrickId, cell: Cell }

pub fn Slot.of(grid: Grid, at: Position) -> Slot {
  Slot { brick: grid.find_brick(corner_of(at)), cell: cell_of(at) }
}

pub type Tags {
  // For each cell that has a block, its number. The other entries mean nothing.
  ids: List<[BlockId; 64]>,
  // This is only kept so that its memory is used again.
  lifted: List<(Slot, BlockId)>,
}

// Numbers the blocks from 0, in the order in which `Grid.each_block` visits them.
pub fn Tags.of(grid: Grid) -> Tags {
  var ids = List.filled(grid.bricks.size, [BlockId(0); 64]), count = 0
  for index, brick in grid.bricks {
    each_cell(brick.matter.solid, cell => {
      ids[index][cell] = u32(count)
      count += 1
    })
  }

  Tags { ids, lifted: [] }
}

pub inline fn Tags.at(self, slot: Slot) -> BlockId { @ids[slot.brick][slot.cell] }

// Catches up with the tick that the grid has just run. A brick that the cargo left may have been
// freed, but it hasn't been used again, so it still has its corner.
pub fn Tags.follow(edit self, grid: Grid, cargo: [Cargo]) {
  @ids.grow_to(grid.bricks.size, [0; 64])
  for Cargo { matter, brick, direction } in cargo {
    // Past the edge of the world there's no brick, and nothing crosses into it.
    corner = grid.bricks[brick].corner.step(direction, brick_width)
    ahead = corner.map(at => grid.find_brick(at)) else void
    each_cell(matter.solid, cell => {
      across = step_across(only(cell), direction)
      to = Slot {
        brick: if across == 0 { brick } else { ahead },
        cell: (step_within(only(cell), direction) | across).trailing_zeros(),
      }

      @lifted.push((to, @ids[brick][cell]))
    })
  }

  while @lifted.pop() is some((slot, id)) { @ids[slot.brick][slot.cell] = id }
}
