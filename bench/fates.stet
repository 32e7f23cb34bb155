// Times fates that are a long way off. The arguments are a level and a limit on ticks.
import pushers { Count, Fate, Placed, Pusher, World }
import ./designs { block_at, crawler, large_floor }

type Level =
  // A pusher on a floor of 460,000 blocks, which fires once, after 36,000 ticks.
  | gate
  // A crawler on that floor, with 100,000 shots.
  | floor

fn Level.blocks(self) -> List<Placed> {
  match self {
    :gate => large_floor() + [
      block_at(0, 0, 0, :pusher(Pusher { facing: :east, delay: 36_000, shots: 1 })),
      block_at(1, 0, 0, :slippery),
    ]
    :floor => large_floor() + crawler(0, 0, 0, 100_000)
  }
}

fn time(name: Str, ask: fn() -> Fate) {
  start = Clock.monotonic()
  fate = ask()
  Console.print("{name}: {fate}, in {(Clock.monotonic() - start).ms()} ms")
}

fn main() -> u8 {
  arguments = Env.args()
  level = Level.from_name(arguments.first() else "") else return usage()
  max_ticks = Count.of(arguments.get(1)?.to_int() else -1) else return usage()
  world = World.of(level.blocks())
  time("world", () => world.fate(max_ticks))
  if world.contraptions() is [contraption] {
    time("contraption", () => contraption.fate(max_ticks))
  }

  0
}

fn usage() -> u8 {
  Log.line("usage: fates LEVEL MAX_TICKS")
  2
}
