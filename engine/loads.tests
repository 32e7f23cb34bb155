import ./grid { Grid }
import ./masks { each_cell, position_of }
import ../tests/generators { random_scene }
import ../tests/model { cells_of, plain_load }

test "each pusher's load is the one that a search by single blocks finds" (seed: u64) {
  scene = random_scene(seed)
  cells = cells_of(scene)
  var grid = Grid {}
  for placed in scene { grid.place(placed.at, placed.block) }

  for mounted in grid.pushers {
    var pieces = List<Piece>(), found = List<Position>()
    load = grow_load(edit grid.bricks, mounted, edit pieces)
    for piece in pieces {
      each_cell(piece.cells, cell => found.push(position_of(grid.bricks[piece.brick].corner, cell)))
    }

    at = position_of(grid.bricks[mounted.brick].corner, mounted.cell)
    (expected, jam) = plain_load(cells, at, mounted.pusher)
    if jam is some(reason) {
      expect load == :stuck(reason) and found.is_empty()
    } else {
      expect load == if expected.is_empty() { :nothing } else { :movable(expected.size) }
      expect found.sorted() == expected.keys().sorted()
    }

    expect grid.bricks.all(brick => brick.reached == 0)
  }
}
