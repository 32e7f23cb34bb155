import pushers { Block, Occupied, Placed, Position, Pusher, World }

// These are on both sides of a boundary between bricks, and few enough that edits often meet.
type Near = Int where -1 <= it <= 0
type Edit = place(Near, Near, Near, Block) | remove(Near, Near, Near)

test "a world holds what a Map would" (edits: List<Edit>) {
  var world = World.new(), model = Map<Position, Block>()
  for change in edits {
    match change {
      :place(x, y, z, block) => {
        at = Position(x, y, z)
        if model.has(at) {
          expect world.place(at, block) fails Occupied { .. }
        } else {
          world.place(at, block)
          model[at] = block
        }
      }
      :remove(x, y, z) => {
        expect world.remove(Position(x, y, z)) == model.swap_remove(Position(x, y, z))
      }
    }

    expect world.block_count() == model.size
    expect model.all((at, block) => world.get(at) == block)
    expect world.blocks() == model.map((at, block) => Placed { at, block }).sorted_by(p => p.at)
  }
}

test "a block can be anywhere" (at: Position, block: Block) {
  world = World.of([Placed { at, block }])
  expect world.get(at) == block and world.blocks() == [Placed { at, block }]
}

test "a list with two blocks in one cell is refused" {
  at = Position(1, -2, 3)
  twice = [Placed { at, block: :sticky }, Placed { at, block: :pusher(Pusher { facing: :up }) }]
  expect World.of(twice) fails Occupied { .. }
  expect "{Occupied { at }}" == "there's already a block at (1, -2, 3)"
}
