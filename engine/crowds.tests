import random
import ./blocks { Placed }
import ./space { Position }
import ../tests/scenes { cornered, grid_of, without_overlaps }

fn crowds_of(scene: [Placed]) -> List<List<Placed>> {
  grid = grid_of(scene)
  found = List.filled_by(grid.bricks.size, id => crowd_from(grid, u32(id)).0)
  found.filter_map(crowd => crowd?.blocks())
}

fn distance(a: Position, b: Position) -> Int {
  max((a.x - b.x).abs(), max((a.y - b.y).abs(), (a.z - b.z).abs()))
}

test "each block is in just one crowd, with at least 8 cells between it and the others" (
  seed: u64,
  corner: [Bool; 3],
) {
  var rng = random.new(seed)
  loose = without_overlaps(List.filled_by(rng.below(60), _ => {
    Placed { at: Position(rng.below(60), rng.below(20), rng.below(60)), block: :sticky }
  }))

  scene = each(loose, cornered(loose, corner))
  crowds = crowds_of(scene)
  expect crowds.flatten().sorted_by(each => each.at) == scene.sorted_by(each => each.at)
  for index, crowd in crowds {
    for other in crowds[..index].flatten() {
      expect crowd.all(each => distance(each.at, other.at) > 8)
    }
  }
}

test "a crowd with too many bricks or blocks is left out" {
  extra = each(0, 1)
  cells = each(
    List.filled_by(max_bricks + extra, i => Position(8 * i, 0, 0)),
    List.filled_by(clusters.max_blocks + extra, i => Position(i / 256, i / 16 % 16, i % 16)),
  )

  expect crowds_of(cells.map(at => Placed { at, block: :anchor })).size == 1 - extra
}
