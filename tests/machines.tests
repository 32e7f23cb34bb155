// Machines, on small scenes whose outcome was worked out by hand.
import pushers { Block, Crawl, Fate, Machines, Placed, Position, Pusher, World }
import ./scenes { crawler, drawn, shifted, with_shots }

fn one(x: Int, y: Int, z: Int, block: Block) -> List<Placed> {
  [Placed { at: Position(x, y, z), block }]
}

fn crawls_from(after: Int) -> Fate { :crawls(Crawl { after, period: 2, dx: 1, dy: 0, dz: 0 }) }

fn fates_of(found: Machines) -> List<Fate> { found.worlds.map(each => each.fate(100)) }

// Expects the machines to hold just these blocks, and the world to be left as it was.
fn expect_machines(world: World, watch: Int, expected: [List<Placed>]) -> Machines {
  before = world.blocks()
  found = world.machines(watch)
  expect found.worlds.map(each => each.blocks())
    == expected.map(blocks => blocks.sorted_by(each => each.at))
  expect world.blocks() == before
  found
}

// Expects a scene's machines to be those that are drawn.
fn expect_drawn(scene: [Str], watch: Int, expected: [List<Text>], legend: [(Char, Pusher)] = []) {
  machines = expected.map(rows => drawn(rows.map(row => row[..]), legend))
  _ = expect_machines(World.of(drawn(scene, legend)), watch, machines)
}

test "crawlers on one floor are machines of their own, and the floor and cargo are scenery" {
  floor = List.filled_by(23 * 11, i => one(i / 11 - 2, -1, i % 11 - 2, :slippery)).flatten()
  second = shifted(crawler(), 0, 0, 4)
  world = World.of(crawler() + second + one(-1, 0, 0, :slippery) + floor)
  found = expect_machines(world, 8, [crawler(), second])
  expect fates_of(found) == [crawls_from(0), crawls_from(0)]
  expect found.index_at(Position(3, 0, 2)) == 0 and found.index_at(Position(3, 0, 6)) == 1
  for at in [Position(-1, 0, 0), Position(0, -1, 0), Position(2, 0, 0)] {
    expect found.index_at(at) is none
  }

  expect world.contraptions().map(each => each.fate(100)) == [:unknown]
}

test "a crawler comes together as the watch gets longer" {
  world = World.of(crawler())
  _ = expect_machines(world, 0, [drawn([">"]), drawn([".>"])])
  _ = expect_machines(world, 1, [drawn([">>"])])
  _ = expect_machines(world, 2, [crawler()])
}

test "an anchor ahead becomes a stop once the watch reaches it" {
  scene = crawler() + one(8, 0, 1, :anchor)
  short = expect_machines(World.of(scene), 9, [crawler()])
  long = expect_machines(World.of(scene), 10, [scene])
  expect fates_of(short) == [crawls_from(0)] and fates_of(long) == [:rests(9)]
  expect short.index_at(Position(8, 0, 1)) is none and long.index_at(Position(8, 0, 1)) is none
}

test "cargo ahead joins the machine once the watch reaches it" {
  scene = crawler() + one(8, 0, 1, :slippery)
  expect expect_machines(World.of(scene), 9, [crawler()]).index_at(Position(8, 0, 1)) is none
  long = expect_machines(World.of(scene), 10, [scene])
  expect long.index_at(Position(8, 0, 1)) == 0 and fates_of(long) == [crawls_from(8)]
}

test "two machines may have one stop" {
  found = expect_machines(World.of(drawn([">A<"])), 4, [drawn([">A"]), drawn([".A<"])])
  expect fates_of(found) == [:rests(0), :rests(0)]
}

test "pushers that deadlock are one machine, which deadlocks alone too" {
  scene = drawn([">o.o<"])
  var found = expect_machines(World.of(scene), 4, [scene])
  expect found.worlds[0].tick().jams.map(each => each.reason)
    == List.filled(2, :deadlocked(Position(2, 0, 0)))
}

test "the winner of a conflict is tied to each loser" {
  scene = drawn(["..v", "..o", "", "..o", "..^"])
    + drawn(["", "", "So"], [('S', Pusher { facing: :east, strength: 20 })])

  _ = expect_machines(World.of(scene), 1, [scene])
}

test "a push that couldn't move alone, or isn't due, is nobody's rival" {
  other = each(Pusher { facing: :east, strength: 0 }, Pusher { facing: :east, delay: 1 })
  own = if other.delay == 0 { "Wo" } else { "W" }
  expect_drawn(["Wo.o<"], 1, [[own], ["...o<"]], [('W', other)])
}

test "an overloaded pusher is tied to its whole load, and not to what only touches it" {
  row = drawn(["W" + "o".repeat(20)], [('W', Pusher { facing: :east, strength: 2 })])
  world = World.of(row + one(5, 0, 1, :slippery) + one(0, -1, 0, :sticky))
  found = expect_machines(world, 4, [row])
  expect found.index_at(Position(5, 0, 1)) is none and found.index_at(Position(0, -1, 0)) is none
}

test "a launcher is part of the machine until it has done its work" {
  launcher = one(-1, 0, 0, :pusher(Pusher { facing: :east }))
  var world = World.of(crawler() + launcher)
  expect fates_of(expect_machines(world, 20, [crawler() + launcher])) == [:unknown]
  _ = world.tick()
  found = expect_machines(world, 20, [launcher, shifted(crawler(), 1, 0, 0)])
  expect fates_of(found) == [:rests(0), crawls_from(0)]
}

test "a machine has every stop of its load, whichever jam is reported, and nothing beyond" {
  weak = [('W', Pusher { facing: :east, strength: each(0, 12) })]
  expect_drawn(["..A", "W##oAo", ".Ao", ".#"], 1, [["..A", "W##oA", ".A"]], weak)
}

test "nothing beyond a pusher is in its own load, though it's in another's" {
  expect_drawn([".#", ".>#", ".##"], 3, [["", ".>#", ".##"]])
  expect_drawn([".#", ".>#", ">##"], 1, [[".#", ".>#", ">##"]])
}

// The middle pusher is in the first one's load, but stands in its own way to the first.
test "what's beyond a chain of pushers that push themselves is only tied by one from outside" {
  expect_drawn([".#", ".>#", ".##", "..>#", "..##"], 1, [["", ".>#", ".##", "..>#", "..##"]])
  scene = drawn([".#", ".>#", ".##", "..>#", "..##", "...#", "..>#"])
  _ = expect_machines(World.of(scene), 1, [scene])
}

test "machines are in order of their first blocks that aren't anchors" {
  expect_drawn([".>", "Aoo<"], 1, [[".>"], ["", "Aoo<"]])
  expect_drawn(["Aoo<", ".>"], 1, [["Aoo<"], ["", ".>"]])
}

test "a world without pushers has no machines" {
  expect_drawn([], 5, [])
  expect_drawn(["#oA"], 5, [])
}

test "a machine can be run, edited and divided again, and the world doesn't notice" {
  world = World.of(crawler() + one(0, 1, 1, :slippery))
  var found = world.machines(2)
  _ = expect_machines(found.worlds[0], 2, [crawler()])
  for _ in 0..2 { _ = found.worlds[0].tick() }
  found.worlds[0].place(Position(0, 0, 0), :anchor)
  _ = expect_machines(found.worlds[0], 2, [shifted(crawler(), 1, 0, 0)])
  _ = expect_machines(world, 2, [crawler()])
}

test "a spent pusher has no load, stop or rival, but can be another's load" {
  legend = [('s', Pusher { facing: :west, shots: 0 })]
  expect_drawn(["Aos"], 8, [["..s"]], legend)
  expect_drawn([">o.os"], 8, [[">o"], ["....s"]], legend)
  expect_drawn([">s"], 8, [[">s"]], legend)
}

test "a machine keeps its shots, and isn't tied to what it will stop short of" {
  limited = with_shots(crawler(), 10)
  found = expect_machines(World.of(limited + one(9, 0, 0, :anchor)), 32, [limited])
  expect fates_of(found) == [:rests(10)]
}
