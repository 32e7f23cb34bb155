// Worlds that are too large for the model, but whose outcome is easy to say.
import pushers { Placed, Position, Pusher, World }
import ./scenes { crawler, drawn, shifted }

fn copies(design: [Placed], count: Size) -> List<Placed> {
  List
    .filled_by(count, i => shifted(design, i % 25 * 9, i / 25 % 20 * 5, i / 500 * 7))
    .flat_map(each => each)
}

test "thousands of crawlers travel together, and each is recognized" {
  fleet = copies(crawler(), 3000)
  var world = World.of(fleet)
  for _ in 0..20 {
    report = world.tick()
    expect report.pushes.size == 3000 and report.jams.is_empty()
  }

  expect world.blocks() == shifted(fleet, 10, 0, 0).sorted_by(each => each.at)
  expect world.contraptions().count(each => each.fate(2) is :crawls(_)) == 3000
}

test "thousands of conflicts are settled in one tick" {
  legend = [('S', Pusher { facing: :east, strength: Int.max_value() })]
  var world = World.of(copies(drawn(["So.o<", ">o.o<"], legend), 3000))
  report = world.tick()
  expect report.pushes.size == 3000 and report.jams.size == 9000
  after = copies(drawn(["S.oo<", ">o.o<"], legend), 3000)
  expect world.blocks() == after.sorted_by(each => each.at)
}

test "a large cube moves whole, or not at all if it's one block too heavy" {
  strength = each(26_999, 27_000)
  cube = List.filled_by(27_000, i => Placed {
    at: Position(i / 900, i / 30 % 30, i % 30),
    block: :sticky,
  })

  var world = World.of(cube)
  world.place(Position(7, -1, 9), :pusher(Pusher { facing: :up, strength }))
  _ = world.tick()
  _ = world.remove(Position(7, -1, 9))
  expect world.blocks() == shifted(cube, 0, Int(strength == 27_000), 0)
}
