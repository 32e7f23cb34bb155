// Plays a game of 20,000 mixed contraptions, and prints where the time went. The checksums don't
// depend on the order of a report's lists, so two builds can be compared by them.
import pushers { Block, Direction, Fate, Jam, Placed, Position, Pusher, Report, World }
import random
import ./designs { crawler_with }

const contraption_count = 20_000
const tick_count = 2000
const row_size = 28
const spacing = 20

// Each design is drawn flat and facing east.
fn block_at(x: Int, z: Int, block: Block) -> Placed { Placed { at: Position(x, 0, z), block } }

fn random_pusher(edit rng: random.Rng, facing: Direction, strength: Int = 12) -> Pusher {
  Pusher { facing, period: 1 + rng.below(8), delay: rng.below(8), strength }
}

fn pusher_at(
  edit rng: random.Rng,
  x: Int,
  z: Int,
  facing: Direction,
  strength: Int = 12,
) -> Placed {
  block_at(x, z, :pusher(random_pusher(edit rng, facing, strength)))
}

fn sticky_sheet(length: Int, width: Int) -> List<Placed> {
  List.filled_by(length * width, i => block_at(1 + i / width, i % width, :sticky))
}

fn crawler(edit rng: random.Rng) -> List<Placed> {
  rear = random_pusher(edit rng, :east)
  front = random_pusher(edit rng, :east)
  crawler_with(0, 0, 0, rear, front, :frame_first)
}

fn shuttle(edit rng: random.Rng, length: Int, width: Int, strength: Int) -> List<Placed> {
  sticky_sheet(length, width) + [
    pusher_at(edit rng, 0, 0, :east, strength),
    pusher_at(edit rng, length + 2, width - 1, :west, strength),
  ]
}

fn deadlocked_pair(edit rng: random.Rng) -> List<Placed> {
  pusher = random_pusher(edit rng, :east)
  [
    block_at(0, 0, :pusher(pusher)),
    block_at(1, 0, :slippery),
    block_at(3, 0, :slippery),
    block_at(4, 0, :pusher(Pusher { ..pusher, facing: :west })),
  ]
}

fn contraption(edit rng: random.Rng) -> List<Placed> {
  match rng.below(10) {
    0..=2 => crawler(edit rng)
    3..=6 => shuttle(edit rng, 1, 3, 12)
    7 => deadlocked_pair(edit rng)
    8 => [pusher_at(edit rng, 0, 0, :east), block_at(1, 0, :slippery), block_at(2, 0, :anchor)]
    else => {
      (length, width) = (3 + rng.below(3), 5 + rng.below(2))
      shuttle(edit rng, length, width, 40)
    }
  }
}

fn platform(edit rng: random.Rng) -> List<Placed> {
  var design = sticky_sheet(50, 40)
  for z in 0..40 by 2 {
    design.push(pusher_at(edit rng, 0, z, :east, 4000))
    design.push(pusher_at(edit rng, 52, z, :west, 4000))
  }

  design
}

// Places a design so that what was east is now `forward`.
fn build(edit world: World, design: [Placed], site: Position, forward: Direction) {
  sideways = Direction.all[(Int(forward) + 4) % 6]
  for each in design {
    at = site.step(forward, each.at.x)?.step(sideways, each.at.z) else panic("far from the edge")
    world.place(at, match each.block {
      :pusher(pusher) => {
        facing = if pusher.facing == :east { forward } else { forward.opposite() }
        :pusher(Pusher { ..pusher, facing })
      }
      else => each.block
    })
  }
}

fn site_of(edit rng: random.Rng, number: Int, scatter: Int) -> Position {
  Position(
    number % row_size * spacing + rng.below(scatter + 1),
    number / (row_size * row_size) * spacing + rng.below(scatter + 1),
    number / row_size % row_size * spacing + rng.below(scatter + 1),
  )
}

fn new_world(edit rng: random.Rng, scatter: Int) -> World {
  var world = World.new()
  for number in 0..contraption_count {
    design = contraption(edit rng)
    site = site_of(edit rng, number, scatter)
    build(edit world, design, site, Direction.all[rng.below(6)])
  }

  for i in 0..5 {
    build(edit world, platform(edit rng), Position(100 * i, -20, 100 * i), :east)
  }

  world
}

inline fn digest(at: Position) -> Int { at.x + 3 * at.y + 5 * at.z }

fn jam_digest(jam: Jam) -> Int {
  match jam {
    :overloaded => 1
    :pushes_itself => 2
    :edge_of_world => 3
    :anchored(at) => 4 + digest(at)
    :overpowered(at) => 5 + digest(at)
    :deadlocked(at) => 6 + digest(at)
  }
}

fn report_digest(report: Report) -> Int {
  var sum = report.pushes.size
  report.each_move((from, to) => { sum += digest(from) + 2 * digest(to) })
  for jam in report.jams { sum += digest(jam.pusher) + jam_digest(jam.reason) }
  sum
}

fn fate_digest(fate: Fate) -> Int {
  match fate {
    :rests(after) => 1 + after
    :cycles(cycle) => 3 * cycle.after + 5 * cycle.period
    :crawls(crawl) => 7 * crawl.after + 11 * crawl.period + crawl.dx + 2 * crawl.dy + 3 * crawl.dz
    :unknown => 0
  }
}

// A player toggles a cell in or near a contraption's site.
fn edit_somewhere(edit world: World, edit rng: random.Rng) {
  number = rng.below(contraption_count)
  at = site_of(edit rng, number, 4)
  if world.remove(at) is none {
    world.place(at, if rng.below(2) == 0 { :sticky } else { :slippery })
  }
}

table Phase {
  placing
  ticking
  reading
  editing
  dividing
  fates
}

type Stopwatch { last: MonotonicTime, totals: [Duration; 6] = [0s; 6] }

fn Stopwatch.charge(edit self, phase: Phase) {
  now = Clock.monotonic()
  @totals[Int(phase)] += now - @last
  @last = now
}

fn play(seed: u64, scatter: Int, edit watch: Stopwatch) {
  var rng = random.new(seed), world = new_world(edit rng, scatter), ticks_sum = 0, fates_sum = 0
  watch.charge(:placing)
  for now in 0..=tick_count {
    if now % 200 == 0 {
      contraptions = world.contraptions()
      watch.charge(:dividing)
      for i, each in contraptions { fates_sum += (1 + i % 7) * fate_digest(each.fate(256)) }
      watch.charge(:fates)
    }

    if now == tick_count { break }
    report = world.tick()
    watch.charge(:ticking)
    ticks_sum += report_digest(report)
    watch.charge(:reading)
    for _ in 0..3 { edit_somewhere(edit world, edit rng) }
    watch.charge(:editing)
  }

  Console.print("{world.block_count()} blocks, checksums {ticks_sum} and {fates_sum}")
}

fn main() -> u8 {
  (games, scatter) = match Env.args().map(argument => argument.to_int() else -1) {
    [] => (5, 3)
    [n] if n >= 1 => (n, 3)
    [n, cells] if n >= 1 and 0 <= cells <= 5 => (n, cells)
    else => {
      Log.line("usage: game [GAMES [SCATTER]], where a site is up to 0 to 5 cells out of line")
      return 2
    }
  }

  var watch = Stopwatch { last: Clock.monotonic() }
  for seed in 0..games { play(u64(seed), scatter, edit watch) }
  for phase in Phase.all {
    Log.line("{phase}: {watch.totals[Int(phase)] / games} a game")
  }

  0
}
