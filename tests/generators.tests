// Generated worlds, grouped by what they put to the test.
import random
import ../engine/blocks { Block, Placed, Pusher }
import ../engine/space { Direction, Position }
import ./scenes {
  against_edge, away, crawler, drawn, laden_crawler, oriented, shifted, without_overlaps,
}

// ---- Loads and conflicts

// Fills part of a small box with blocks. The seed also picks the box and the mix of kinds, so that
// some scenes are loose, and others are one tangle that spans many bricks.
pub fn random_scene(seed: u64) -> List<Placed> {
  var rng = random.new(seed), scene = List<Placed>()
  (width, height, depth) = (3 + rng.below(7), 1 + rng.below(7), 1 + rng.below(7))
  (left, bottom, back) = (-rng.below(8), -rng.below(8), -rng.below(8))
  percent_full = 20 + rng.below(50)
  percent_sticky = rng.below(80)
  percent_anchors = [0, 0, 0, 3][rng.below(4)]
  for i in 0..width * height * depth {
    if rng.below(100) >= percent_full { continue }
    at = Position(left + i % width, bottom + i / width % height, back + i / (width * height))
    block: Block = if rng.below(100) < percent_anchors {
      :anchor
    } else if rng.below(100) < percent_sticky {
      :sticky
    } else if rng.below(3) == 0 {
      :slippery
    } else {
      :pusher(random_pusher(edit rng, Direction.all[rng.below(6)]))
    }

    scene.push(Placed { at, block })
  }

  // A pusher inside a tangle is usually glued to its own load, so some push from outside the box.
  inside = copy scene
  for target in inside {
    if rng.below(inside.size) >= 10 { continue }
    facing = Direction.all[rng.below(6)]
    at = match facing {
      :east => Position { ..target.at, x: left - 1 }
      :west => Position { ..target.at, x: left + width }
      :up => Position { ..target.at, y: bottom - 1 }
      :down => Position { ..target.at, y: bottom + height }
      :south => Position { ..target.at, z: back - 1 }
      :north => Position { ..target.at, z: back + depth }
    }

    if scene.any(each => each.at == at) { continue }
    scene.push(Placed { at, block: :pusher(random_pusher(edit rng, facing)) })
  }

  scene
}

// A sheet of 70 or so blocks, with a few seams and obstacles, and a bank of pushers on each side.
// Most of a bank's pushers have the same load, and some have strengths close to its size.
pub fn random_platform(seed: u64) -> List<Placed> {
  var rng = random.new(seed), scene = List<Placed>()
  seam = rng.below(30)
  for i in 0..80 {
    block: Block = if i / 8 == seam or rng.below(20) == 0 { :slippery } else { :sticky }
    scene.push(Placed { at: Position(i / 8, 0, i % 8), block })
  }

  for z in 0..8 {
    for (x, y, facing) in [(-1, 0, Direction.east), (11, 0, :west), (z, 1, Direction.down)] {
      if rng.below(if y == 0 { 2 } else { 20 }) != 0 { continue }
      strength = [500, 500, 500, 501, 64 + rng.below(20)][rng.below(5)]
      pusher = Pusher { ..random_pusher(edit rng, facing), strength }
      scene.push(Placed { at: Position(x, y, z), block: :pusher(pusher) })
    }
  }

  // This one faces the sheet, and is glued to it by its side.
  if rng.below(2) == 0 {
    pusher = Pusher { facing: :east, strength: 500 }
    scene.push(Placed { at: Position(4, -1, 3), block: :pusher(pusher) })
    scene.push(Placed { at: Position(5, -1, 3), block: :sticky })
  }

  scene
}

// A thin sheet that's crowded with pushers, most of which face one way. Many are in their own loads
// or each other's, and are all that holds on what's beyond them.
pub fn random_knot(seed: u64) -> List<Placed> {
  var rng = random.new(seed), scene = List<Placed>()
  (width, depth, percent_full) = (3 + rng.below(8), 2 + rng.below(7), 55 + rng.below(35))
  for i in 0..width * depth {
    if rng.below(100) >= percent_full { continue }
    block: Block = match rng.below(40) {
      0 => :anchor
      1..=4 => :slippery
      5..=6 => :pusher(random_pusher(edit rng, :south))
      7..=17 => :pusher(Pusher { facing: :east, delay: [0, 0, 0, 1, 9][rng.below(5)] })
      else => :sticky
    }

    scene.push(Placed { at: Position(i % width, 0, i / width), block })
  }

  (corner, forward) = (Position(rng.below(4), 0, rng.below(4)), Direction.all[rng.below(6)])
  rng.shuffle(edit scene)
  scene.map(each => oriented(each, corner, forward))
}

// Pushers and loose blocks with room between them, so that pushes often want the same empty cell.
pub fn random_yard(seed: u64) -> List<Placed> {
  var rng = random.new(seed), scene = List<Placed>()
  for _ in 0..4 + rng.below(20) {
    target = Position(rng.below(2) * 5 - 1, 0, rng.below(3) * 3)
    facing = Direction.all[rng.below(6)]
    cargo: Block = [Block.slippery, :slippery, :slippery, :sticky, :anchor][rng.below(5)]
    scene.push(Placed { at: away(target, facing, -1), block: cargo })
    pusher = Pusher { ..random_pusher(edit rng, facing), delay: rng.below(4) / 3 }
    scene.push(Placed { at: away(target, facing, -2), block: :pusher(pusher) })
  }

  without_overlaps(scene)
}

// ---- Long and large shapes

// Thin arms that wind a long way along every axis, with pushers that pass them to and fro, and
// small machines beside them. The lengths straddle those at which the engine changes its method.
pub fn random_sprawl(seed: u64) -> List<Placed> {
  var rng = random.new(seed), scene = List<Placed>(), at = Position(0, 0, 0)
  longest = [10, 24, 40, 70, 130][rng.below(5)]
  push = Direction.all[rng.below(6)]
  for arm in 0..2 + rng.below(3) {
    way = Direction.all[rng.below(6)]
    length = if arm == 0 { longest - rng.below(8) } else { 2 + rng.below(min(longest, 40)) }
    for _ in 0..length {
      at = away(at, way, 1)
      scene.push(Placed { at, block: if rng.below(60) == 0 { :slippery } else { :sticky } })
    }
  }

  arms = copy scene
  for _ in 0..2 + rng.below(5) {
    facing = if rng.below(5) == 0 { Direction.all[rng.below(6)] } else { push }
    for (side, distance) in [(facing, 1), (facing.opposite(), 2)] {
      pusher = Pusher { ..random_pusher(edit rng, side), strength: 500 + rng.below(2) }
      target = arms[rng.below(arms.size)].at
      scene.push(Placed { at: away(target, side, -distance), block: :pusher(pusher) })
    }
  }

  for _ in 0..rng.below(4) {
    site = away(arms[rng.below(arms.size)].at, Direction.all[rng.below(6)], 3 + rng.below(3))
    forward = Direction.all[rng.below(6)]
    design = if rng.below(2) == 0 { crawler() } else { drawn([">#.<"]) }
    scene.append(design.map(each => turned_to(each, site, forward, edit rng)))
  }

  without_overlaps(scene)
}

// A spine with ribs and twigs, which has a block in every brick of a large box. Pushers pass it to
// and fro, apart from what lies beyond a slippery joint.
pub fn random_thicket(seed: u64) -> List<Placed> {
  var rng = random.new(seed), scene = List<Placed>()
  [length, height, depth] =
    List.filled_by(3, _ => [2, 14, 22, 29, 34][rng.below(5)]) else panic("three")
  for i in 0..length * height * depth {
    (x, y, z) = (i / (height * depth), i / depth % height, i % depth)
    if (y, z) != (0, 0) and (x % 4 != 0 or (z != 0 and y % 4 != 0)) { continue }
    scene.push(Placed {
      at: Position(x, y, z),
      block: if rng.below(200) == 0 { :slippery } else { :sticky },
    })
  }

  for (x, facing) in [(-1, Direction.east), (length + 1, Direction.west)] {
    pusher = Pusher { ..random_pusher(edit rng, facing), strength: 5000 }
    scene.push(Placed { at: Position(x, 0, 0), block: :pusher(pusher) })
  }

  scene
}

// ---- Machines that meet and part

// Machines of every kind, with any timers, a few cells apart and facing every way. Its crawlers run
// into the others, graze them and leave them behind.
pub fn random_town(seed: u64) -> List<Placed> {
  var rng = random.new(seed), scene = List<Placed>()
  spacing = 9 + rng.below(3)
  for site in 0..18 {
    design = match rng.below(8) {
      0..=3 => crawler()
      4 => drawn([">#", ".#", ".#.<"])
      5 => drawn([">o.o<"])
      6 => drawn([">oA"])
      else => drawn([">#.<", ">#.<", ">#.<", ">#.<", ">#.<"].first_items(1 + rng.below(5)))
    }

    corner = Position(site % 3 * spacing + rng.below(2), site / 9 * spacing, site / 3 % 3 * spacing)
    forward = Direction.all[rng.below(6)]
    for each in design {
      // Two machines can reach the same cell, and the first keeps it.
      placed = turned_to(each, corner, forward, edit rng)
      if not scene.any(other => other.at == placed.at) { scene.push(placed) }
    }
  }

  scene
}

// A town with a crawler coming at it that carries a beam. The beam is too long for an island, so
// the mainland itself sweeps through the town.
pub fn random_invasion(seed: u64) -> List<Placed> {
  var rng = random.new(seed)
  forward = Direction.all[rng.below(6)]
  strong = Pusher { facing: :east, strength: 500 }
  beam = List.filled_by(130, z => Placed { at: Position(3, 0, 3 + z), block: :sticky })
  design = shifted(crawler(strong) + beam, -8 - rng.below(8), 0, -40)
  start = Position(rng.below(12), rng.below(12), rng.below(12))
  without_overlaps(design.map(each => oriented(each, start, forward)) + random_town(seed))
}

// A few machines in a row, just near enough to be one island or just too far. They often share a
// heading or a speed, so some keep in step, some part, and some part and meet again. A passenger
// that pushes nothing gives its machine a longer period at the same speed.
pub fn random_convoy(seed: u64) -> List<Placed> {
  var rng = random.new(seed), scene = List<Placed>(), corner = Position(0, 0, 0)
  (heading, row) = (Direction.all[rng.below(6)], Direction.all[rng.below(6)])
  usual_period = 1 + rng.below(2)
  for _ in 0..2 + rng.below(2) {
    period = if rng.below(3) == 0 { 1 + rng.below(4) } else { usual_period }
    delay = [0, 0, 1, 2, 12, 25][rng.below(6)]
    driver = Pusher { facing: :east, period, delay }
    passenger = Pusher { facing: :west, period: 1 + rng.below(5) }
    legend = [('a', driver), ('b', Pusher { ..driver, facing: :west }), ('p', passenger)]
    design = match rng.below(8) {
      0..=2 => crawler(driver)
      3..=5 => laden_crawler(passenger, driver)
      6 => drawn(["a#.b", ".#", ".p"], legend)
      else => drawn(["ao"], legend)
    }

    forward = if rng.below(4) == 0 { Direction.all[rng.below(6)] } else { heading }
    scene.append(design.map(each => oriented(each, corner, forward)))
    corner = away(corner, row, 4 + rng.below(6))
  }

  without_overlaps(scene)
}

// A row of pushers that telescopes across a gap, at a crawler that's about to leave. The crawler
// has no strength to spare, so it's caught if the sticky tip gets there first.
pub fn random_ambush(seed: u64) -> List<Placed> {
  var rng = random.new(seed)
  reach = 3 + rng.below(5)
  trap = drawn([">".repeat(reach) + "#", "", ["", ">o.<"][rng.below(2)]])
  legend = [('a', Pusher { facing: :south, delay: rng.below(16), strength: 8 })]
  prey = shifted(drawn(["a##", "a.#", "..#", "###"], legend), reach + 5 + rng.below(2), 0, -3)
  forward = Direction.all[rng.below(6)]
  (trap + prey).map(each => oriented(each, Position(0, 0, 0), forward))
}

// ---- Crawlers at the edge of the world

// A crawler that sets off with its back or a side against the edge of the world, or both. It may
// carry pushers that push toward those edges, which the edge jams while it's there.
pub fn random_edge_runner(seed: u64) -> List<Placed> {
  var rng = random.new(seed)
  legend = [('b', Direction.west), ('n', Direction.north), ('s', Direction.south)].map(
    ((symbol, facing)) => (
      symbol,
      Pusher { facing, period: 1 + rng.below(4), delay: rng.below(3), strength: 30 },
    )
  ) + [('a', Pusher { facing: :east, strength: 30 })]

  design = match rng.below(4) {
    0 => drawn(["aa.#", "#b.#", "#..#", "####"], legend)
    1 => drawn(["aa.#", "#..#s", "####o"], legend)
    2 => drawn(["aa.#o", "#..#n", "####"], legend)
    else => drawn(["aa.#o", "#b.#n", "#..#s", "####o"], legend)
  }

  forward = Direction.all[rng.below(6)]
  sideways = Direction.all[(Int(forward) + 4) % 6]
  var scene = design.map(each => oriented(each, Position(0, 0, 0), forward))
  for side in [forward.opposite(), [sideways, sideways.opposite()][rng.below(2)]] {
    if rng.below(5) != 0 { scene = against_edge(scene, side) }
  }

  scene
}

// A crawler that starts late, and may have just time to repeat before an edge stops it. It may
// slide along another edge too, and jam against it.
pub fn random_late_runner(seed: u64) -> List<Placed> {
  var rng = random.new(seed)
  driver = Pusher { facing: :east, period: 1 + rng.below(2), delay: rng.below(24), strength: 30 }
  legend = [
    ('a', driver),
    ('s', Pusher { facing: :south, period: 1 + rng.below(4), delay: rng.below(3) }),
  ]

  design = if rng.below(3) == 0 {
    crawler(driver)
  } else {
    drawn(["aa.#", "#..#s", "####o"], legend)
  }

  forward = Direction.all[rng.below(6)]
  sideways = Direction.all[(Int(forward) + 4) % 6]
  scene = design.map(each => oriented(each, Position(0, 0, 0), forward))
  room = rng.below(7)
  in_corner = against_edge(against_edge(scene, sideways), forward)
  shifted(in_corner, -room * forward.dx, -room * forward.dy, -room * forward.dz)
}

// ---- Machines that keep finding new states

// A comb that has a block in every brick of a large box, and a bank of pushers that differ in
// strength and period. It only has two shapes, but some new set of pushers is always firing.
pub fn banked_comb(least_period: Int) -> List<Placed> {
  var scene = List<Placed>()
  for i in 0..29 * 64 * 25 {
    (x, y, z) = (i / (64 * 25), i / 25 % 64, i % 25)
    if (y, z) != (0, 0) and (x % 4 != 0 or (z != 0 and y % 4 != 0)) { continue }
    scene.push(Placed { at: Position(x, y, z), block: :sticky })
  }

  for y in 0..60 {
    pusher = Pusher { facing: :east, period: least_period + y, delay: y, strength: 5000 + y }
    scene.push(Placed { at: Position(-1, y, 0), block: :pusher(pusher) })
  }

  back = Pusher { facing: :west, strength: 5000 }
  scene + [Placed { at: Position(30, 0, 0), block: :pusher(back) }]
}

// Racks of shuttles that are near enough to be one island. No two racks are alike, and each keeps
// finding new states, though slowly enough to stay an island.
pub fn random_racks(seed: u64, rack_count: Size, shuttle_count: Size) -> List<Placed> {
  var rng = random.new(seed), scene = List<Placed>()
  for i in 0..rack_count * shuttle_count {
    rack = i / shuttle_count
    legend = [('a', Direction.east), ('b', Direction.west)].map(((symbol, facing)) => {
      period = shuttle_count * 3 + rng.below(shuttle_count * 3)
      (symbol, Pusher { facing, period, delay: rng.below(period), strength: 1 + rack })
    })

    scene.append(shifted(drawn(["ao.b"], legend), 0, 10 * rack, 2 * (i % shuttle_count)))
  }

  scene
}

// ---- Helpers

fn random_pusher(edit rng: random.Rng, facing: Direction) -> Pusher {
  Pusher {
    facing,
    period: 1 + rng.below(3),
    delay: rng.below(4),
    strength: [0, 2, 5, 12, 12, 500, 500, 501][rng.below(8)],
  }
}

// Turns a block as `oriented` does, and gives a pusher a new timer and strength.
fn turned_to(placed: Placed, corner: Position, forward: Direction, edit rng: random.Rng) -> Placed {
  turned = oriented(placed, corner, forward)
  :pusher(pusher) = turned.block else return turned
  period = if rng.below(30) == 0 { 126 + rng.below(4) } else { 1 + rng.below(4) }
  Placed {
    ..turned,
    block: :pusher(Pusher {
      ..pusher,
      period,
      delay: rng.below(5),
      strength: 12 + rng.below(2) * 20,
    }),
  }
}
