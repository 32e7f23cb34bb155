// Worlds that are too large for the model, but whose outcome is easy to say.
import pushers { Placed, Position, Pusher, World }
import random
import ./scenes { crawler, drawn, shifted }

fn copies(design: [Placed], count: Size) -> List<Placed> {
  List
    .filled_by(count, i => shifted(design, i % 25 * 9, i / 25 % 20 * 5, i / 500 * 7))
    .flat_map(each => each)
}

test "thousands of crawlers travel together, and each is recognized" {
  fleet = copies(crawler(), 3000)
  var world = World.of(fleet)
  for _ in 0..20 {
    report = world.tick()
    expect report.pushes.size == 3000 and report.jams.is_empty()
  }

  expect world.blocks() == shifted(fleet, 10, 0, 0).sorted_by(each => each.at)
  expect world.contraptions().count(each => each.fate(2) is :crawls(_)) == 3000
}

test "thousands of conflicts are settled in one tick" {
  legend = [('S', Pusher { facing: :east, strength: Int.max_value() })]
  var world = World.of(copies(drawn(["So.o<", ">o.o<"], legend), 3000))
  report = world.tick()
  expect report.pushes.size == 3000 and report.jams.size == 9000
  after = copies(drawn(["S.oo<", ">o.o<"], legend), 3000)
  expect world.blocks() == after.sorted_by(each => each.at)
}

test "a large cube moves whole, or not at all if it's one block too heavy" {
  strength = each(26_999, 27_000)
  cube = List.filled_by(27_000, i => Placed {
    at: Position(i / 900, i / 30 % 30, i % 30),
    block: :sticky,
  })

  var world = World.of(cube)
  world.place(Position(7, -1, 9), :pusher(Pusher { facing: :up, strength }))
  _ = world.tick()
  _ = world.remove(Position(7, -1, 9))
  expect world.blocks() == shifted(cube, 0, Int(strength == 27_000), 0)
}

// Lone blocks that fill a box, each far enough from the others to be an island.
fn field(count: Size, spacing: Int) -> List<Placed> {
  List.filled_by(count.pow(3), i => {
    [x, y, z] = [i % count, i / count % count, i / (count * count)].map(n => (n + 1) * spacing)
      else panic("three")
    Placed { at: Position(x, y, z), block: :anchor }
  })
}

// Three edges of a box, which meet at the origin. Each block is next to an earlier one.
fn frame(length: Size) -> List<Placed> {
  arms =
    List.filled_by(length, i => [(i + 1, 0, 0), (0, i + 1, 0), (0, 0, i + 1)].map(cell => cell))
  ([(0, 0, 0)] + arms.flatten()).map(((x, y, z)) => Placed {
    at: Position(x, y, z),
    block: :sticky,
  })
}

test "a frame that's built round thousands of lone blocks doesn't stall the next tick" {
  (inside, around) = (field(24, 5), frame(125))
  var world = World.of(inside + around)
  _ = world.tick()
  expect world.blocks() == (inside + around).sorted_by(each => each.at)
}

// Work that grows with the square of the crowd runs out of steps here.
test "each call copes with the densest crowd of islands that fits inside a structure" {
  var inside = field(41, 3), rng = random.new(1)
  rng.shuffle(edit inside)

  // The first can be an island, and the second can't.
  around = frame(each(125, 130))
  all = (inside + around).sorted_by(placed => placed.at)
  var world = World.of(inside + around)
  match each("divide", "tick", "place", "remove") {
    "divide" => { expect world.contraptions().size == inside.size + 1 }
    "tick" => { expect world.tick().movements.is_empty() }
    "place" => {
      world.place(Position(-50, 0, 0), :sticky)
      expect world.remove(Position(-50, 0, 0)) == :sticky
    }
    else => {
      expect world.remove(inside[0].at) == :anchor
      world.place(inside[0].at, :anchor)
    }
  }

  expect world.blocks() == all
}

// Work that grows with the pushers times the cargo runs out of time here.
test "pushers share the tracing of a load, even if each is part of its own" {
  wall = List.filled_by(80_000, i => Placed { at: Position(0, i / 400, i % 400), block: :sticky })
  cargo = wall.map(placed => Placed { at: Position { ..placed.at, x: 1 }, block: :slippery })

  // The second is glued to the wall, and the third only to the block that it faces.
  mount = drawn(each([">"], [">", "#"], [">#o", "##"])[..])
  length = 1 + (mount.map(placed => placed.at.x).max() else 0)
  bank = List.filled_by(10_000, i => shifted(mount, -length, i / 100 * 2, i % 100 * 4)).flatten()
  all = (wall + cargo + bank).sorted_by(placed => placed.at)
  expect World.of(all).machines(32).worlds.map(machine => machine.blocks()) == [all]
}
