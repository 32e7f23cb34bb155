// Each rule, on a small scene whose outcome was worked out by hand.
import pushers { Jam, Jammed, Placed, Position, Push, Pusher, Report, World }
import ./model { cells_of }
import ./outcomes { sorted_tick }
import ./scenes { drawn, shifted }

// S and W are strong and weak pushers that face east, and s and w face south.
const legend: [(Char, Pusher); 4] = [
  ('S', Pusher { facing: :east, strength: 20 }),
  ('W', Pusher { facing: :east, strength: 2 }),
  ('s', Pusher { facing: :south, strength: 20 }),
  ('w', Pusher { facing: :south, strength: 2 }),
]

fn cell(x: Int, z: Int) -> Position { Position(x, 0, z) }

// The jams are in order of their pushers' positions.
fn expect_tick(before: [Str], after: [Str], jams: [Jam] = []) {
  var world = World.of(drawn(before, legend))
  expect sorted_tick(edit world).jams.map(each => each.reason) == jams
  expect cells_of(world.blocks()) == cells_of(drawn(after, legend))
}

fn expect_jams(scene: [Str], jams: [Jam]) { expect_tick(scene, scene, jams) }

test "a pusher moves the row in front of it, as far as the first gap" {
  expect_tick([">o#o.o"], [">.o#oo"])
  expect_tick([">.o"], [">.o"])
}

test "a sticky block takes along what it touches, unless that's slippery" {
  expect_tick(["..o.", ">##.", "..#o", "..#."], ["..o.", ">.##", "...#o", "...#"])
  expect_tick([".^", ">#"], ["..^", ">.#"])
}

test "glue holds both ways, but not on a pusher's front" {
  expect_tick([">^", ".#"], [">.^", "..#"])
  expect_tick([">v", ".#"], [">.v", "", ".#"])
}

test "a load may be as heavy as the pusher is strong" {
  expect_tick(["Woo"], ["W.oo"])
  expect_jams(["Wooo"], [:overloaded])
}

test "an anchor stops a load that runs into it or is glued to it" {
  expect_jams([">A"], [:anchored(cell(1, 0))])
  expect_jams([">ooA"], [:anchored(cell(3, 0))])
  expect_jams([">#", ".A"], [:anchored(cell(1, 1))])
  expect_tick([">o", ".A"], [">.o", ".A"])
}

test "a load that's both too heavy and anchored is overloaded" {
  expect_jams(["WoooA"], [:overloaded])
  expect_jams(["WooAooo"], [:anchored(cell(3, 0))])
}

test "a pusher can't push itself" {
  expect_jams([">#", "##"], [:pushes_itself])
  expect_jams(["#oS#", "#..#", "####"], [:pushes_itself])
}

test "equal pushers that want one cell, or one block, both jam" {
  expect_jams([">o.o<"], [:deadlocked(cell(2, 0)), :deadlocked(cell(2, 0))])
  expect_jams([".v", ">o"], [:deadlocked(cell(1, 1)), :deadlocked(cell(1, 1))])
}

test "the stronger pusher wins" {
  expect_tick(["So.o<"], ["S.oo<"], [:overpowered(cell(2, 0))])
  expect_tick([".v", "Wo"], [".v", "W.", ".o"], [:overpowered(cell(1, 1))])
}

test "a push that loses still stops a weaker one" {
  expect_tick(
    [".s.w", ">ooo"],
    [".s.w", ">.oo", ".o"],
    [:overpowered(cell(1, 1)), :overpowered(cell(3, 1))],
  )
}

test "a push that couldn't move anyway stops nobody" {
  expect_tick([".w.", "SoA"], [".w.", "S.A", ".o."], [:anchored(cell(2, 1))])
}

test "pushers that share a load move it one cell, and each bears all of it" {
  var world = World.of(drawn([">#", ">#"]))
  outcome = sorted_tick(edit world)
  expect outcome.pushes == [0, 1].map(z => Push { pusher: cell(0, z), direction: :east, load: 2 })
  expect outcome.moves == [(cell(1, 0), cell(2, 0)), (cell(1, 1), cell(2, 1))]
  expect_jams(["W##", "W#."], [:overloaded, :overloaded])
}

test "a pusher that's being carried fires from where it was" {
  expect_tick([">v", ".o"], [">.v", "", ".o"])
}

test "a pusher waits out its delay, and then fires once in each period" {
  var world = World.of(drawn(["TA"], [('T', Pusher { facing: :east, period: 3, delay: 4 })]))
  var fired = List<Int>()
  for tick in 0..12 {
    if not world.tick().jams.is_empty() { fired.push(tick) }
  }

  expect fired == [4, 7, 10]
}

test "nothing is pushed over the edge of the world" {
  last = (1 << 31) - 1
  var world =
    World.of(shifted(drawn([">>o"]), last - 2, 0, 0) + shifted(drawn(["o<"]), -last - 1, 0, 0))
  before = world.blocks()
  expect world.tick().jams.map(each => each.reason)
    == [:edge_of_world, :edge_of_world, :edge_of_world]
  expect world.blocks() == before
}

// Runs one tick of a scene in which no block moves.
fn reasons_of(scene: [Placed]) -> List<Jam> {
  var world = World.of(scene)
  outcome = sorted_tick(edit world)
  expect outcome.moves.is_empty() and cells_of(world.blocks()) == cells_of(scene)
  outcome.jams.map(each => each.reason)
}

fn anchor_at(x: Int, y: Int, z: Int) -> Placed { Placed { at: Position(x, y, z), block: :anchor } }

test "a push at the edge of the world is given the first of the reasons for its jam" {
  last = (1 << 31) - 1
  expect reasons_of(shifted(drawn([">#", "##"]), last - 1, 0, 0)) == [:pushes_itself]

  strength = each(12, 3, 2)
  hook = shifted(drawn(["a#", "##"], [('a', Pusher { facing: :east, strength })]), last - 1, 0, 0)
  expected: Jam = if strength == 2 { :overloaded } else { :anchored(Position(last, 1, 0)) }
  expect reasons_of(hook + [anchor_at(last, 1, 0)]) == [expected]
}

test "of several anchors, a jam names the one with the least x, then y, then z" {
  anchors = [anchor_at(1, 0, -1), anchor_at(1, 0, 1), anchor_at(1, 1, 0), anchor_at(2, 0, 0)]
  first = each(0..4)
  expect reasons_of(drawn([">#"]) + anchors[first..]) == [:anchored(anchors[first].at)]
}

test "a pusher of strength 0 is overloaded by any block but an anchor" {
  feeble = [('a', Pusher { facing: :east, strength: 0 })]
  expect reasons_of(drawn(["ao"], feeble)) == [:overloaded]
  expect reasons_of(drawn(["aA"], feeble)) == [:anchored(cell(1, 0))]
  var world = World.of(drawn(["a"], feeble))
  expect world.tick() == Report {}
}

test "a push that's overpowered still deadlocks an equal one" {
  var world = World.of(shifted(drawn([".vs", ">oo"], legend), 0, 0, -1))
  outcome = sorted_tick(edit world)
  expect outcome.moves == [(cell(2, 0), cell(2, 1))]
  expect outcome.jams == [
    Jammed { pusher: cell(0, 0), reason: :overpowered(cell(2, 0)) },
    Jammed { pusher: cell(1, -1), reason: :deadlocked(cell(1, 0)) },
  ]
}

test "a push moves the blocks that overload the pusher beside it" {
  var world = World.of(drawn([">#", "a#"], [('a', Pusher { facing: :east, strength: 1 })]))
  outcome = sorted_tick(edit world)
  expect outcome.pushes == [Push { pusher: cell(0, 0), direction: :east, load: 2 }]
  expect outcome.jams == [Jammed { pusher: cell(0, 1), reason: :overloaded }]
  expect outcome.moves == [(cell(1, 0), cell(2, 0)), (cell(1, 1), cell(2, 1))]
}
