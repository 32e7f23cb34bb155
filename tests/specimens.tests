// A contraption that's taken from a world is kept in a form of its own. These compare it with a
// bare Grid of the same blocks, which other tests compare with the plain model.
import parallel
import pushers { Count, Crawl, Direction, Placed, Position, Pusher, World }
import random
import ../engine/fates
import ../engine/groups
import ./generators { random_platform, random_scene, random_town }
import ./outcomes { sorted_tick }
import ./scenes { crawler, drawn, grid_of, laden_crawler, rationed, shifted }

fn expect_plain_contraptions(world: World, gap: u8, max_ticks: Count) {
  found = world.contraptions(gap)
  expect found.map(each => each.blocks()) == groups.groups_of(grid_of(world.blocks()), gap)
  for each in found {
    expect each.fate(max_ticks) == fates.find_fate(grid_of(each.blocks()), max_ticks)
  }
}

test "a running town has the contraptions and fates that a grid gives" (seed: u64, max_ticks: u8) {
  var world = World.of(random_town(seed)), rng = random.new(seed)
  for round in 0..4 {
    expect_plain_contraptions(world, u8(rng.below(3)), max_ticks % 80)
    for _ in 0..15 { _ = world.tick() }
    if round == 0 { continue }
    blocks = world.blocks()
    at = blocks[rng.below(blocks.size)].at.step(Direction.all[rng.below(6)], 2) else continue
    if world.remove(at) is none { world.place(at, :slippery) }
  }
}

test "tangles and platforms have the contraptions and fates that a grid gives, with any limit" (
  seed: u64,
  max_ticks: u8,
) {
  expect_plain_contraptions(World.of(random_scene(seed)), max_ticks % 2, max_ticks % 40)
  expect_plain_contraptions(World.of(random_platform(seed)), 1, max_ticks % 40)
}

test "worlds whose pushers run out of shots have the contraptions and fates that a grid gives" (
  seed: u64,
  max_ticks: u8,
) {
  set_time_limit(120s)
  scene = each(random_town(seed), random_scene(seed), random_platform(seed))
  var world = World.of(rationed(scene, seed))
  for _ in 0..3 {
    expect_plain_contraptions(world, max_ticks % 3, max_ticks % 40)
    for _ in 0..3 { _ = world.tick() }
  }
}

type Short = Int where 1 <= it <= 6

test "each limit gives a shuttle or a crawler the grid's answer" (periods: [Short; 2], delay: u8) {
  first = Pusher { facing: :east, period: periods[0], delay: delay % 12 }
  legend = [('a', first), ('c', Pusher { facing: :west, period: periods[1] })]
  others = drawn(["a#.c", "", "", "ao.oc", "", "", "aoA"], legend)
  scene = crawler(first, Pusher { facing: :east, period: periods[1] }) + shifted(others, 0, 0, 5)
  for max_ticks in 0..45 { expect_plain_contraptions(World.of(scene), 1, max_ticks) }
}

test "pushers that swap places repeat before their timers do" {
  legend = [
    ('a', Pusher { facing: :up, period: 4 }),
    ('b', Pusher { facing: :up, period: 4, delay: 2 }),
  ]

  expect_plain_contraptions(World.of(drawn([".v..", ">a..", "..b<", "..^."], legend)), 1, 30)
}

test "the edge of the world can stop a contraption, however long it's given" {
  last = (1 << 31) - 1
  world = World.of(shifted(crawler(), last - each(3, 4, 20, 400), 0, 0))
  expect_plain_contraptions(world, 1, each(1, 2, 50, Int.max_value()))
  expect_plain_contraptions(
    World.of(shifted(crawler() + drawn(["", ".", "", "", "o"]), last - 9, 0, 0)),
    1,
    50,
  )
}

test "a crawler that leaves a block behind is followed for as long as it's asked" {
  world = World.of(crawler() + shifted(drawn(["o"]), -1, 0, 0))
  expect_plain_contraptions(world, 1, each(5, 400))
}

test "a crawler that leaves a block behind may still be stopped by a part of its contraption" {
  // The rail keeps the anchor in the crawler's group, and the crawler runs off the end of it.
  rail = List.filled_by(12, x => Placed { at: Position(x - 6, 2, 0), block: :slippery })
  stop = shifted(drawn(["A"]), each(6, 7), 0, 0)
  expect_plain_contraptions(World.of(crawler() + rail + stop), 1, 60)
}

test "two crawlers that part come to no fate, unless they keep in step" {
  timed = Pusher { facing: :east, period: each(1, 2, 5) }
  late = Pusher { facing: :east, delay: 14 }
  behind = shifted(each(crawler(timed), crawler(late), crawler(timed, late)), -5, 0, 0)
  expect_plain_contraptions(World.of(crawler() + behind), 1, 70)
  expect_plain_contraptions(World.of(shifted(crawler(), 0, 0, 4) + shifted(behind, 5, 0, 0)), 1, 70)
}

test "two crawlers that go side by side at one speed keep in step, though their periods differ" {
  laden = laden_crawler(Pusher { facing: :up, period: 3 })
  found = World.of(crawler() + shifted(laden, 0, 5, 0)).contraptions(4)
  expect found.map(each => each.fate(20))
    == [:crawls(Crawl { after: 0, period: 6, dx: 3, dy: 0, dz: 0 })]
}

test "a fast crawler that starts late catches up with a slow one, and isn't thought to have gone" {
  slow = crawler(Pusher { facing: :east, period: 3 })
  late = crawler(Pusher { facing: :east, delay: 30 })
  expect_plain_contraptions(World.of(slow + shifted(late, -5, 0, 0)), 1, 200)
}

test "a contraption can be read, edited, run and divided like any world" (seed: u64) {
  for contraption in World.of(random_scene(seed)).contraptions(2).first_items(3) {
    blocks = contraption.blocks()
    var taken = copy contraption, built = World.of(blocks)
    expect taken.block_count() == blocks.size
      and blocks.all(each => taken.get(each.at) == each.block)
    expect taken.get(Position(100, 0, 0)) is none
    expect_plain_contraptions(taken, 0, 5)
    expect taken.remove(blocks[0].at) == built.remove(blocks[0].at)
    expect sorted_tick(edit taken) == sorted_tick(edit built) and taken.blocks() == built.blocks()
    expect contraption.blocks() == blocks
  }
}

test "a contraption that's too large for a specimen still meets what's placed beside it" {
  beam = drawn(["S" + "#".repeat(200)], [('S', Pusher { facing: :east, strength: 500 })])
  var taken = copy World.of(beam).contraptions()[0]
  taken.place(Position(201, 0, 0), :anchor)
  expect taken.tick().jams.map(each => each.reason) == [:anchored(Position(201, 0, 0))]
}

test "contraptions are in order, however far apart they are" {
  far = each(1 << 20, (1 << 21) - 1, 1 << 21, 1 << 30)
  corners =
    List.filled_by(8, i => shifted(drawn(["o"]), far * (i % 2), far * (i / 4), -far * (i / 2 % 2)))
  expect_plain_contraptions(World.of(corners.flatten()), 1, 1)
}

test "contraptions can be asked their fates on several threads, and outlive changes to their world" {
  var world = World.of(random_town(1))
  found = world.contraptions()
  expected = found.map(each => (each.blocks(), each.fate(50)))
  for _ in 0..50 { _ = world.tick() }
  expect parallel.map(found, each => (each.blocks(), each.fate(50))) == expected
}
