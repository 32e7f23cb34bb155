import ../tests/generators { random_scene, random_town }
import ../tests/scenes { grid_of }
import ./ticks { Workspace }

test "each number stays with its block, as the report says that it moves" (seed: u64) {
  var grid = grid_of(if each(true, false) { random_scene(seed) } else { random_town(seed) })
  var tags = Tags.of(grid), work = Workspace {}, cells = List<Position>()
  grid.each_block(placed => cells.push(placed.at))
  for _ in 0..30 {
    var moves = Map<Position, Position>()
    ticks.run(edit grid, edit work).each_move((from, to) => { moves[from] = to })
    tags.follow(grid, work.hold.cargo)
    cells = cells.map(at => moves.get(at) else at)
    for id, at in cells { expect tags.at(Slot.of(grid, at)) == id }
  }
}
