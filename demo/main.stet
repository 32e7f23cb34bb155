// Builds three machines, says what each would do alone, and then runs them in one world, where the
// crawler meets an anchor.
import pushers { Block, Fate, Jam, Position, Pusher, World }

// This is the view from above: x grows to the right, and z down the page.
const plan: List<Text> = [
  ">>.#...A..>o.<..>o.o<",
  "#..#.................",
  "####.................",
]

const symbols: List<(Char, Block)> = [
  ('#', :sticky),
  ('o', :slippery),
  ('A', :anchor),
  ('>', :pusher(Pusher { facing: :east })),
  ('<', :pusher(Pusher { facing: :west })),
]

fn build() -> World {
  var world = World.new()
  for z, row in plan {
    for x, symbol in row.char_list() {
      (_, block) = symbols.first_where(each => each.0 == symbol) else continue
      world.place(Position(x, 0, z), block)
    }
  }

  world
}

fn draw(world: World) {
  for z, row in plan {
    var line = "  "
    for x in 0..row.size {
      block = world.get(Position(x, 0, z))
      line.push_char(symbols.first_where(each => each.1 == block)?.0 else '.')
    }

    Console.print(line)
  }
}

fn cell(at: Position) -> Text { "({at.x}, {at.y}, {at.z})" }

fn describe_fate(fate: Fate) -> Text {
  match fate {
    :rests(after) => "rests after {after} ticks"
    :cycles(cycle) => "cycles in place every {cycle.period} ticks"
    :crawls(crawl) => "crawls by ({crawl.dx}, {crawl.dy}, {crawl.dz}) every {crawl.period} ticks"
    :unknown => "hasn't repeated yet"
  }
}

fn describe_jam(jam: Jam) -> Text {
  match jam {
    :overloaded => "its load is too heavy"
    :anchored(at) => "the anchor at {cell(at)} holds its load"
    :pushes_itself => "it would have to push itself"
    :edge_of_world => "the world ends there"
    :overpowered(at) => "a stronger push needs {cell(at)}"
    :deadlocked(at) => "an equal push needs {cell(at)}"
  }
}

fn main() {
  var world = build()
  draw(world)
  for contraption in world.contraptions() {
    at = contraption.blocks()[0].at
    Console.print("Left alone, what's at {cell(at)} {describe_fate(contraption.fate(100))}.")
  }

  for tick in 1..=8 {
    report = world.tick()
    Console.print("\nTick {tick}: {report.pushes.size.with_noun("push", "pushes")}")
    draw(world)
    for jam in report.jams {
      Console.print("  The pusher at {cell(jam.pusher)} jams: {describe_jam(jam.reason)}.")
    }
  }
}
