// The fates that a game is told, for machines whose parts have different periods.
import pushers { Count, Crawl, Cycle, Direction, Fate, Placed, Position, Pusher, World }
import ./generators {
  random_ambush, random_convoy, random_edge_runner, random_late_runner, random_sprawl,
}
import ./model { fate_until_edge, lasting_fate, plain_fate }
import ./scenes { crawler, drawn, oriented, rationed, shifted, with_shots }

// It's wide enough that a convoy is one contraption.
const gap = 9

// Rest can be certain before any state repeats, and the model only looks for repeats. So where it
// has no answer, a rest is allowed too, and the caller has to see that it comes true.
fn expect_to_match_model(fate: Fate, expected: Fate) {
  expect fate == expected or (expected is :unknown and fate is :rests(_))
}

// Asking a contraption follows remembered steps, and asking a world runs a copy of it.
fn expect_true_fates(scene: [Placed], max_ticks: Count) {
  for contraption in World.of(scene).contraptions(gap) {
    blocks = contraption.blocks()
    fate = contraption.fate(max_ticks)
    expect World.of(blocks).fate(max_ticks) == fate
    expect_to_come_true(fate, blocks)
    expect_to_match_model(fate, plain_fate(blocks, max_ticks))
  }
}

fn expect_to_come_true(fate: Fate, blocks: [Placed]) {
  (after, period, dx, dy, dz) = match fate {
    :unknown => return
    :rests(after) => return expect_rest(blocks, after)
    :cycles(Cycle { after, period }) => (after, period, 0, 0, 0)
    :crawls(Crawl { after, period, dx, dy, dz }) => (after, period, dx, dy, dz)
  }

  var world = World.of(blocks)
  for _ in 0..after { _ = world.tick() }
  for _ in 0..3 {
    before = world.blocks()
    for _ in 0..period { _ = world.tick() }
    expect world.blocks() == shifted(before, dx, dy, dz)
  }
}

fn expect_rest(blocks: [Placed], after: Count) {
  var world = World.of(blocks), last_move = 0
  for now in 1..=after + 300 {
    if not world.tick().movements.is_empty() { last_move = now }
  }

  expect last_move == after
}

test "a convoy does what it's said to, and is only :unknown if it hasn't repeated" (seed: u64) {
  set_time_limit(120s)

  // Few convoys come near to fooling a search, so each run tries several.
  for other in 0..6 { expect_true_fates(random_convoy(seed +% u64(other)), 90) }
}

test "the fate of a crawler that may be caught from across a gap comes true" (seed: u64) {
  expect_true_fates(random_ambush(seed), 40)
}

test "a long shape's fate is the plain model's, and comes true" (seed: u64) {
  set_time_limit(120s)
  expect_true_fates(random_sprawl(seed), 30)
}

test "the fates of machines that run out of shots are the plain model's, and come true" (
  seed: u64,
) {
  set_time_limit(120s)
  scene = each(random_convoy(seed), random_ambush(seed))
  expect_true_fates(rationed(scene, seed), 60)
}

test "the convoys come to every fate, and some crawl with a long period" {
  fates = List.filled_by(200, seed => World.of(random_convoy(u64(seed))).fate(90))
  expect fates.count(fate => fate is :rests(_)) >= 3
  expect fates.count(fate => fate is :cycles(_)) >= 3
  expect fates.count(fate => fate is :unknown) >= 10
  expect fates.count(fate => fate is :crawls(crawl) and crawl.period > 4) >= 10
}

test "some ambushes catch their crawlers, and some miss" {
  fates = List.filled_by(40, seed => World.of(random_ambush(u64(seed))).fate(40))
  expect 5 <= fates.count(fate => fate is :unknown) <= 35
}

test "each of the world's six edges stops a crawler before it can repeat" {
  way = each(Direction.all)
  [x, y, z] = [way.dx, way.dy, way.dz].map(n => if n < 0 {
    3 - (1 << 31)
  } else {
    n * ((1 << 31) - 4)
  }) else panic("three")

  scene = crawler().map(each => oriented(each, Position(x, y, z), way))
  expect World.of(scene).contraptions().map(each => each.fate(10)) == [:rests(1)]
  expect_true_fates(scene, 10)
}

fn expect_lasting_fate(scene: [Placed]) {
  expected = lasting_fate(scene, 20)
  world = World.of(scene)
  for fate in [world.fate(20), world.contraptions(gap)[0].fate(20)] {
    expect_to_match_model(fate, expected)
    expect_to_come_true(fate, scene)
  }
}

test "beside any edge, a machine's fate is the first repeat that lasts" (seed: u64) {
  set_time_limit(120s)
  for other in 0..4 { expect_lasting_fate(random_edge_runner(seed +% u64(other))) }
  expect_lasting_fate(rationed(random_edge_runner(seed), seed))
}

test "some edge runners crawl as they jam against the edge, and some repeat only once" {
  var sliders = 0, false_starts = 0
  for seed in 0..200 {
    scene = random_edge_runner(u64(seed))
    fate = lasting_fate(scene, 20)
    false_starts += Int(fate != plain_fate(scene, 20))

    var world = World.of(scene)
    late_jams = List.filled_by(24, _ => world.tick().jams).last_items(4).flatten()
    sliders += Int(fate is :crawls(_) and late_jams.any(jam => jam.reason is :edge_of_world))
  }

  expect sliders >= 20 and false_starts >= 3
}

test "a crawler that an edge is about to stop still crawls, if it repeats first" (
  seed: u64,
  slack: u8,
) {
  set_time_limit(120s)
  max_ticks = 50 - slack % 40
  for scene in [random_late_runner(seed), random_late_runner(~seed), random_edge_runner(seed)] {
    (world, expected) = (World.of(scene), fate_until_edge(scene, max_ticks))
    for fate in [world.fate(max_ticks), world.contraptions(gap)[0].fate(max_ticks)] {
      expect_to_match_model(fate, expected)
      if fate is :rests(after) { expect_rest(scene, after) }
    }
  }
}

test "some late runners repeat just before an edge stops them, and some are stopped first" {
  fates = List.filled_by(100, seed => World.of(random_late_runner(u64(seed))).fate(100))
  expect fates.count(fate => fate is :crawls(crawl) and crawl.after > 8) >= 20
  expect fates.count(fate => fate is :rests(_)) >= 10
}

test "a fate is given up after 20 million ticks, whatever the limit" {
  delay = each(19_999_999, 20_000_000)
  jammed = drawn(["aA"], [('a', Pusher { facing: :east, delay })])
  expected: Fate = if delay < 20_000_000 { :rests(0) } else { :unknown }
  expect World.of(jammed).contraptions()[0].fate(each(20_000_000, Int.max_value())) == expected
}

test "a crawler that leaves a block behind still rests at a far anchor, if the limit allows" {
  world = World.of(crawler() + shifted(drawn(["o"]), -1, 0, 0) + shifted(drawn(["A"]), 5000, 0, 0))
  expect world.fate(9993) == :unknown
  expect world.fate(each(9994, Int.max_value())) == :rests(9993)
}

test "a machine is followed through 20 million shots, and no more" {
  set_time_limit(120s)
  shots = each(20_000_000, 20_000_001)
  expected: Fate = if shots == 20_000_000 { :rests(shots) } else { :unknown }
  found = World.of(with_shots(crawler(), shots)).machines(2)
  expect found.worlds.map(machine => machine.fate(Int.max_value())) == [expected]
}
