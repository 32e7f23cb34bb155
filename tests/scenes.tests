// Tools for drawing a scene, moving it and changing its pushers. generators.tests has random ones.
import random
import ../engine/blocks { Block, Count, Placed, Pusher }
import ../engine/grid { Grid }
import ../engine/space { Coordinate, Direction, Position }

// ---- Drawing

// Reads a view from above, in which x grows to the right and z down the page. # is sticky, o is
// slippery, A is an anchor, and > < ^ v are pushers that fire on every tick. The legend adds
// others.
pub fn drawn(rows: [Str], legend: [(Char, Pusher)] = []) -> List<Placed> {
  var scene = List<Placed>()
  for z, row in rows {
    for x, symbol in row.bytes {
      block: Block = match symbol {
        '.' => continue
        '#' => :sticky
        'o' => :slippery
        'A' => :anchor
        '>' => :pusher(Pusher { facing: :east })
        '<' => :pusher(Pusher { facing: :west })
        '^' => :pusher(Pusher { facing: :north })
        'v' => :pusher(Pusher { facing: :south })
        else =>
          :pusher(legend.first_where(each => each.0 == Char(symbol))?.1 else panic("no legend"))
      }

      scene.push(Placed { at: Position(x, 0, z), block })
    }
  }

  scene
}

// The rear pusher shoves the other up to the frame, and then that one shoves the frame, which
// carries the rear one along. By default it goes east by one cell in two ticks. The front pusher is
// like the rear one, unless it's given.
pub fn crawler(rear: Pusher = Pusher { facing: :east }, front: Pusher? = none) -> List<Placed> {
  drawn(["ab.#", "#..#", "####"], [('a', rear), ('b', front else rear)])
}

// A crawler that carries a third pusher, which is glued to its south side.
pub fn laden_crawler(passenger: Pusher, driver: Pusher = Pusher { facing: :east }) -> List<Placed> {
  crawler(driver) + [Placed { at: Position(0, 0, 3), block: :pusher(passenger) }]
}

// Where two blocks are in one cell, this keeps the first.
pub fn without_overlaps(scene: [Placed]) -> List<Placed> {
  var taken = Set<Position>(), kept = List<Placed>()
  for each in scene {
    if not taken.has(each.at) { kept.push(each) }
    taken.add(each.at)
  }

  kept
}

pub fn grid_of(scene: [Placed]) -> Grid {
  var grid = Grid {}
  for each in scene { grid.put(each) }
  grid
}

// ---- Moving

pub fn shifted(scene: [Placed], x: Int, y: Int, z: Int) -> List<Placed> {
  scene.map(each => Placed { ..each, at: Position(each.at.x + x, each.at.y + y, each.at.z + z) })
}

// Turns a block of a flat design so that east becomes `forward`.
pub fn oriented(placed: Placed, corner: Position, forward: Direction) -> Placed {
  sideways = Direction.all[(Int(forward) + 4) % 6]
  at = away(away(corner, forward, placed.at.x), sideways, placed.at.z)
  :pusher(pusher) = placed.block else return Placed { ..placed, at }
  facing = match pusher.facing {
    :east => forward
    :west => forward.opposite()
    :south => sideways
    :north => sideways.opposite()
    else => panic("no design has such a pusher")
  }

  Placed { at, block: :pusher(Pusher { ..pusher, facing }) }
}

pub fn against_edge(scene: [Placed], side: Direction) -> List<Placed> {
  edge = if side.dx + side.dy + side.dz > 0 { (1 << 31) - 1 } else { 1 << 31 }
  lead = scene.map(each => each.at.x * side.dx + each.at.y * side.dy + each.at.z * side.dz).max()
  distance = edge - (lead else panic("it has blocks"))
  shifted(scene, distance * side.dx, distance * side.dy, distance * side.dz)
}

// A scene in a corner of the world, touching its three edges.
pub fn cornered(scene: [Placed], is_high: [Bool; 3]) -> List<Placed> {
  var moved = copy scene
  for axis in 0..3 {
    if not moved.is_empty() {
      moved = against_edge(moved, Direction.all[2 * axis + Int(not is_high[axis])])
    }
  }

  moved
}

pub fn away(from: Position, way: Direction, distance: Coordinate) -> Position {
  from.step(way, distance) else panic("far from the edge")
}

// ---- Giving shots

// Gives every pusher the same number of shots.
pub fn with_shots(scene: [Placed], shots: Count?) -> List<Placed> {
  scene.map(each => {
    :pusher(pusher) = each.block else return each
    Placed { ..each, block: :pusher(Pusher { ..pusher, shots }) }
  })
}

// Gives some, most or all of the pushers a limit. Many have none left, or run out within a few
// ticks, and a few have too many to use.
pub fn rationed(scene: [Placed], seed: u64) -> List<Placed> {
  var rng = random.new(seed)
  percent_limited = [20, 70, 100][rng.below(3)]
  most = [2, 5, 12][rng.below(3)]
  scene.map(each => {
    :pusher(pusher) = each.block else return each
    if rng.below(100) >= percent_limited { return each }
    shots = if rng.below(20) == 0 { Int.max_value() } else { rng.below(most + 1) }
    Placed { ..each, block: :pusher(Pusher { ..pusher, shots }) }
  })
}
