// Times fates that are a long way off. The arguments are a level and a limit on ticks.
import pushers { Count, Placed, Pusher, World }
import tasks
import ./designs { block_at, crawler, large_floor, shuttle }

type Level =
  // A pusher on a floor of 460,000 blocks, which fires once, after 36,000 ticks.
  | gate
  // A crawler on that floor, with 100,000 shots.
  | floor
  // A crawler with 10 million shots.
  | shots
  // The same, with an anchor far away.
  | anchor
  // Two shuttles whose periods are large primes.
  | shuttles
  // A crawler that leaves a block behind.
  | shedder
  // The same, 1,000 cells from the edge of the world that it's heading for.
  | doomed
  // A pusher that first tries, and fails, in the last tick that a fate may follow.
  | punctual
  // The same, a tick later.
  | late

fn Level.blocks(self) -> List<Placed> {
  match self {
    :gate => large_floor() + [
      block_at(0, 0, 0, :pusher(Pusher { facing: :east, delay: 36_000, shots: 1 })),
      block_at(1, 0, 0, :slippery),
    ]
    :floor => large_floor() + crawler(0, 0, 0, 100_000)
    :shots => crawler(0, 0, 0, 10_000_000)
    :anchor => crawler(0, 0, 0, 10_000_000) + [block_at(0, 0, 1000, :anchor)]
    :shuttles => shuttle(0, 0, 997) + shuttle(0, 300, 1009)
    :shedder => shedder(0)
    :doomed => shedder(2_147_482_647)
    :punctual => jammed_after(19_999_999)
    :late => jammed_after(20_000_000)
  }
}

fn shedder(x: Int) -> List<Placed> { crawler(x, 0, 0) + [block_at(x - 1, 0, 0, :slippery)] }

fn jammed_after(delay: Count) -> List<Placed> {
  [block_at(0, 0, 0, :pusher(Pusher { facing: :east, delay })), block_at(1, 0, 0, :anchor)]
}

// It fails if the fate takes much memory. Work may briefly use three times its limit, so this one
// keeps a small world under 50 MB.
fn time(name: Str, world: World, max_ticks: Count) {
  limits = tasks.Limits { memory: 15_000_000 + 200 * world.block_count() }
  start = Clock.monotonic()
  fate = tasks.isolated(limits, f: () => world.fate(max_ticks))
  Console.print("{name}: {fate}, in {(Clock.monotonic() - start).ms()} ms")
}

fn main() -> u8 {
  arguments = Env.args()
  level = Level.from_name(arguments.first() else "") else return usage()
  max_ticks = Count.of(arguments.get(1)?.to_int() else -1) else return usage()
  world = World.of(level.blocks())
  time("world", world, max_ticks)
  if world.contraptions() is [contraption] { time("contraption", contraption, max_ticks) }

  0
}

fn usage() -> u8 {
  Log.line("usage: fates LEVEL MAX_TICKS")
  2
}
