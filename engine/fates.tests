import random
import ./blocks { Placed, Pusher }
import ./space { Position }
import ../tests/generators { random_edge_runner, random_late_runner, random_scene }
import ../tests/model { plain_fate }
import ../tests/scenes { against_edge, crawler, drawn, grid_of, oriented, shifted }

fn fate_of(scene: [Placed], max_ticks: Count = 100) -> Fate { find_fate(grid_of(scene), max_ticks) }

test "a machine that travels is a crawler, and two ticks are enough to see it" {
  expected = Crawl { after: 0, period: 2, dx: 1, dy: 0, dz: 0 }
  expect fate_of(crawler(), 2) == :crawls(expected)
  expect fate_of(crawler(), 1) == :unknown
}

test "a late start and a slow timer show in a crawler's numbers" {
  legend = [('L', Pusher { facing: :north, period: 5, delay: 9 })]
  scene = drawn(["###", "..#", "^.#", "L##"], legend)
  expect fate_of(scene) == :crawls(Crawl { after: 6, period: 5, dx: 0, dy: 0, dz: -1 })
}

test "a block that's passed back and forth is a cycle" {
  expect fate_of(drawn([">o.<"])) == :cycles(Cycle { after: 0, period: 2 })
  expect fate_of(drawn([">o.<", "", ">o"])) == :cycles(Cycle { after: 1, period: 2 })
}

test "a machine rests once its last move is over" {
  expect fate_of([], 0) == :rests(0) and fate_of(drawn(["#oA"]), 0) == :rests(0)
  expect fate_of(drawn([">o.o<"])) == :rests(0)
  expect fate_of(crawler() + drawn(["", ".......A"])) == :rests(7)
}

test "jammed pushers are at rest long before their timers line up again" {
  legend = [
    ('a', Pusher { facing: :east, period: 997 }),
    ('b', Pusher { facing: :west, period: 991 }),
  ]
  expect fate_of(drawn(["aAb"], legend), 1) == :rests(0)
}

test "a deadlock isn't rest if the timers will drift apart" {
  legend = [('a', Pusher { facing: :east, period: 2 }), ('b', Pusher { facing: :west, period: 3 })]
  expect fate_of(drawn(["ao.ob"], legend)) == :cycles(Cycle { after: 3, period: 6 })
}

test "a pusher that waits as long as it can isn't at rest" {
  expect fate_of(drawn(["ao"], [('a', Pusher { facing: :east, delay: Int.max_value() })]))
    == :unknown
}

test "a crawler that leaves a block behind never repeats" {
  expect fate_of(crawler() + shifted(drawn(["o"]), -1, 0, 0)) == :unknown
}

test "a crawler that slides along the edge of the world is one, even if it jams against it" {
  scene = each(crawler(), drawn([">>.#", "#..#v", "####o"]))
  last = (1 << 31) - 1
  expect fate_of(shifted(scene, 0, 0, last - 2))
    == :crawls(Crawl { after: 0, period: 2, dx: 1, dy: 0, dz: 0 })
}

test "a quick start that a crawler owes to the edge isn't taken for its pace" {
  scene = drawn([">>.#", "#b.#", "#..#", "####"], [('b', Pusher { facing: :west, period: 2 })])
  at_edge = shifted(scene, -(1 << 31), 0, 0)

  // The plain search knows nothing of the edge, so the first stroke fools it.
  expect plain_fate(at_edge, 2) == :crawls(Crawl { after: 0, period: 2, dx: 1, dy: 0, dz: 0 })
  expect fate_of(at_edge) == :crawls(Crawl { after: 1, period: 4, dx: 1, dy: 0, dz: 0 })
}

test "a push that the edge stops, and that would have jammed anyway, adds no lead-in" {
  legend = [
    ('a', Pusher { facing: :east, strength: 30 }),
    ('b', Pusher { facing: :west, period: 3, delay: 1, strength: 30 }),
    ('n', Pusher { facing: :north, period: 4, delay: 1, strength: 30 }),
    ('s', Pusher { facing: :south, period: 4, delay: 1, strength: 30 }),
  ]

  scene = drawn(["aa.#o", "#b.#n", "#..#s", "####o"], legend)
  expect fate_of(shifted(scene, -(1 << 31), 0, (1 << 31) - 4), 12)
    == :crawls(Crawl { after: 0, period: 12, dx: 3, dy: 0, dz: 0 })
}

fn expect_plain_fate(scene: [Placed]) {
  expected = plain_fate(scene, 60)
  found = fate_of(scene, 60)

  // Rest can be certain before any state repeats, so then the model may need longer.
  expect found
    == if expected is :unknown and found is :rests(_) { plain_fate(scene, 600) } else { expected }
  expect find_fate(grid_of(scene), 60, print_mask: 0) == found
}

test "random scenes get the plain search's answer, even if all fingerprints collide" (seed: u64) {
  expect_plain_fate(random_scene(seed).first_items(40))
}

type Short = Int where 1 <= it <= 4

test "crawlers and shuttles with any timers get the plain search's fate" (
  periods: [Short; 2],
  delays: [Short; 2],
  crawls: Bool,
) {
  first = Pusher { facing: :east, period: periods[0], delay: delays[0] }
  second = Pusher { facing: :east, period: periods[1], delay: delays[1] }
  scene = if crawls {
    crawler(first, second)
  } else {
    drawn(["a#.b", ".#"], [('a', first), ('b', Pusher { ..second, facing: :west })])
  }

  expect_plain_fate(scene)
  expect if crawls { fate_of(scene) is :crawls(_) } else { fate_of(scene) is :cycles(_) }
}

// Machines that are far apart in a line. Some leave the others, some keep pace, and some catch up
// or reach an edge after hundreds of ticks.
fn random_chase(seed: u64) -> List<Placed> {
  var rng = random.new(seed), scene = List<Placed>()
  (heading, spacing) = (Direction.all[rng.below(6)], 20 + rng.below(150))
  for place in 0..2 + rng.below(2) {
    period = 1 + rng.below(2)
    driver = Pusher { facing: :east, period, delay: rng.below(3), strength: 30 }
    design = if rng.below(4) == 0 { drawn(["A"]) } else { crawler(driver) }
    corner = Position(0, 0, 0).step(heading, place * spacing) else panic("far from the edge")
    forward = if rng.below(5) == 0 { Direction.all[rng.below(6)] } else { heading }
    scene.append(design.map(each => oriented(each, corner, forward)))
  }

  if rng.below(3) > 0 { return scene }
  room = rng.below(200)
  shifted(against_edge(scene, heading), -room * heading.dx, -room * heading.dy, -room * heading.dz)
}

// Whether the search could have given up at any multiple of 50 ticks.
fn ever_seems_to_spread(scene: [Placed], max_ticks: Count) -> Bool {
  var run = Run.new(grid_of(scene))
  while run.now < max_ticks {
    if is_spreading(run, max_ticks) { return true }
    run.go_to(run.now + 50)
  }

  false
}

// Only the tests that decide the answer, with no mark, sieve or test for spreading.
fn fate_without_shortcuts(scene: [Placed], max_ticks: Count) -> Fate {
  grid = grid_of(scene)
  if ticks_until_all_fire(grid) == 0 { return :rests(0) }
  var search = Search.new(Run.new(grid), max_ticks)
  for _ in 0..max_ticks {
    if search.advance() is some(fate) { return fate }
    search.may_be_repeat = true
  }

  search.fate_at_limit()
}

test "the search's shortcuts change no fate" (seed: u64, max_ticks: u8) {
  set_time_limit(120s)
  scene = each(random_chase(seed), random_edge_runner(seed), random_late_runner(seed))
  expect fate_of(scene, max_ticks) == fate_without_shortcuts(scene, max_ticks)
}

test "a world that's said to be spreading goes on moving, and meets nothing" (seed: u64) {
  set_time_limit(120s)
  scene = random_chase(seed)
  if not ever_seems_to_spread(scene, 1500) { return }
  start = Run.new(grid_of(scene))
  var run = copy start
  run.go_to(1500)
  expect run.last_edge_jam == 0
    and run.last_move > 1490
    and first_repeat(start, run.sample()) is none
}

test "some chases spread, and others end in a rest or a crawl that comes late" {
  set_time_limit(120s)
  chases = List.filled_by(100, seed => random_chase(u64(seed)))
  expect chases.count(scene => ever_seems_to_spread(scene, 1500)) >= 20
  fates = chases.map(scene => fate_of(scene, 1500))
  expect fates.count(fate => fate is :rests(after) and after > 200) >= 5
  expect fates.count(fate => fate is :crawls(crawl) and crawl.after > 200) >= 2
}
