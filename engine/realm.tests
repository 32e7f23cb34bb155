// Compares a Realm with a bare Grid, which tests/ticks.tests compares with the plain model.
import random
import ./blocks { Pusher }
import ./space { Direction }
import ../tests/generators {
  banked_comb, random_convoy, random_invasion, random_platform, random_racks, random_sprawl,
  random_thicket, random_town,
}
import ../tests/outcomes { outcome_of }
import ../tests/scenes { crawler, drawn, grid_of, rationed, shifted, with_shots }

fn realm_of(scene: [Placed]) -> Realm {
  var realm = Realm.new()
  for each in scene { realm.place(each.at, each.block) }
  realm
}

fn Realm.ids(self) -> List<IslandId> {
  var found = List<IslandId>()
  @islands.each_id(id => found.push(id))
  found
}

fn Realm.expect_sound_territories(self) {
  ids = @ids()
  for id in ids {
    territory = @territories.of(id)
    expect territory.holds(@core_of(id)) and @territories.owner_of(territory.high) == id
    expect @islands.list[id].slack == slack_between(@core_of(id), territory)
    expect ids.all(other => other == id or not @territories.of(other).overlaps(territory))
  }

  @mainland.each_block(each => {
    around = Bounds.of_cell(point_of(each.at)).grown(1)
    expect ids.all(id => not @territories.of(id).overlaps(around))
    for corner in [around.low, around.high] {
      expect @territories.may_have_mainland(Bounds.of_cell(corner))
    }
  })
}

// After each tick, this toggles so many cells next to random blocks.
fn expect_same_as_grid(scene: [Placed], tick_count: Int, edit_count: Int, seed: u64) -> Realm {
  var realm = realm_of(scene), plain = grid_of(scene), work = Workspace {}, rng = random.new(seed)
  for now in 0..tick_count {
    expect outcome_of(realm.tick()) == outcome_of(ticks.run(edit plain, edit work))
    realm.expect_sound_territories()
    if now % 24 == 23 { realm.prune_atlas() }
    if now % 40 == 30 and tick_count < 1000 {
      // This pays for searching anything from one brick to the whole mainland.
      realm.mainland_work = 1 << rng.below(24)
      realm.search_mainland()
    }

    for _ in 0..edit_count {
      at = scene[rng.below(scene.size)].at.step(Direction.all[rng.below(6)], rng.below(4))
        else continue
      expect realm.get(at) == plain.get(at)
      if plain.remove(at) is some(block) {
        expect realm.remove(at) == block
      } else {
        block = scene[rng.below(scene.size)].block
        realm.place(at, block)
        plain.place(at, block)
      }
    }
  }

  expect realm.to_grid().blocks() == plain.blocks() and realm.block_count == plain.block_count
  realm
}

// It's too long to be an island, and is pushed to and fro.
fn long_beam() -> List<Placed> {
  shifted(drawn([">" + "#".repeat(clusters.max_width) + ".<"]), -60, 5, 10)
}

test "islands meet, part and are edited just as blocks in a grid are" (seed: u64, edit_count: u8) {
  _ = expect_same_as_grid(random_town(seed), 100, edit_count % 3, seed)
}

test "islands run as a grid does in any order of placing, and beside the mainland" (
  seed: u64,
  edit_count: u8,
) {
  var scene = random_town(seed), rng = random.new(seed)
  scene.append(long_beam().filter(each => not scene.any(other => other.at == each.at)))
  rng.shuffle(edit scene)
  _ = expect_same_as_grid(scene, 60, edit_count % 3, seed)
}

test "islands run as a grid does when they're long, part company or are run down by the mainland" (
  seed: u64,
  edit_count: u8,
) {
  set_time_limit(120s)
  scene =
    each(random_sprawl(seed), random_convoy(seed), random_invasion(seed), random_platform(seed))
  _ = expect_same_as_grid(scene, 60, edit_count % 3, seed)
}

test "islands run as a grid does when their pushers run out of shots" (seed: u64, edit_count: u8) {
  set_time_limit(120s)
  scene = each(random_town(seed), random_convoy(seed), random_invasion(seed), random_platform(seed))
  _ = expect_same_as_grid(rationed(scene, seed), 60, edit_count % 3, seed)
}

test "islands run as a grid does when they fill many bricks along every axis" (seed: u64) {
  set_time_limit(120s)
  _ = expect_same_as_grid(random_thicket(seed), 8, 0, seed)
}

test "an island runs as a grid does as it crawls to the edge of the world" {
  last = (1 << 31) - 1
  realm = expect_same_as_grid(shifted(crawler(), last - 300, 0, 0), 700, 0, 0)
  expect realm.get(Position(last, 0, 0)) == :sticky
}

test "timers follow their pushers when one is carried past another" {
  period = each(3, 300)
  legend = [('a', Pusher { facing: :north, period }), ('b', Pusher { facing: :south, period: 2 })]
  realm = expect_same_as_grid(drawn([".a", ">#.<", "", ".b", ".A"], legend), 20, 0, 0)
  expect not realm.atlas.orders.is_empty()
}

test "machines that are apart are islands, and share their shapes" {
  scene = List.filled_by(100, i => shifted(crawler(), i, 5 * i, -i)).flatten()
  realm = expect_same_as_grid(scene, 10, 0, 0)
  expect realm.mainland.block_count == 0
    and realm.ids().size == 100
    and realm.atlas.shapes.size == 2
}

test "islands share their shapes whatever shots they have left" {
  scene = List.filled_by(300, i => with_shots(shifted(crawler(), i, 5 * i, -i), 2 * i)).flatten()
  realm = expect_same_as_grid(scene, 10, 0, 0)
  expect realm.mainland.block_count == 0 and realm.atlas.shapes.size == 2
}

test "the atlas forgets the shapes that edits leave behind" {
  var realm = realm_of(crawler())
  for strength in 0..20_000 {
    at = Position(0, 100 * (1 + strength % 2), 0)
    realm.place(at, :pusher(Pusher { facing: :up, strength }))
    _ = realm.tick()
    _ = realm.remove(at)
  }

  expect realm.atlas.weight() <= atlas_allowance + 1000
  expect realm.to_grid().blocks() == grid_of(shifted(crawler(), 10_000, 0, 0)).blocks()
}

test "a structure that keeps changing joins the mainland, and leaves once it has settled" {
  var realm = realm_of(drawn([">o.<"]))
  for x in 0..300 {
    realm.place(Position(x / 3, 1, x % 3), :slippery)
    _ = realm.tick()
  }

  expect realm.mainland.block_count == 303
  for _ in 0..6000 { _ = realm.tick() }
  expect realm.mainland.block_count == 0 and realm.ids().size == 1
  realm.expect_sound_territories()
}

test "a crawler that has passed the mainland is an island again" {
  realm = expect_same_as_grid(long_beam() + shifted(crawler(), 50, 3, 10), 2500, 0, 0)
  expect realm.mainland.block_count == long_beam().size and realm.ids().size == 1
}

test "regrouping a crowd of islands changes nothing" (seed: u64) {
  scene = each(random_town(seed), rationed(random_town(seed), seed))
  var realm = realm_of(scene), plain = grid_of(scene), work = Workspace {}
  for _ in 0..30 {
    expect outcome_of(realm.tick()) == outcome_of(ticks.run(edit plain, edit work))
    realm.regroup()
  }

  realm.expect_sound_territories()
  expect realm.to_grid().blocks() == plain.blocks()
}

fn strong(facing: Direction) -> Block { :pusher(Pusher { facing, strength: Int.max_value() }) }

// A sticky box that's passed back and forth along x, by so many pushers on its west side.
fn shuttled_box(length: Int, height: Int, depth: Int, pusher_count: Int) -> List<Placed> {
  box = List.filled_by(length * height * depth, i => Placed {
    at: Position(i / (height * depth), i / depth % height, i % depth),
    block: :sticky,
  })

  bank = List.filled_by(pusher_count, i => Placed {
    at: Position(-1, i / depth, i % depth),
    block: :pusher(Pusher {
      facing: :east,
      period: 2 + i % 3,
      delay: i % 5,
      strength: 5000 + i % 2,
    }),
  })

  box + bank + [Placed { at: Position(length + 1, 0, 0), block: strong(:west) }]
}

test "a structure is an island up to each limit, and runs the same beyond it" {
  set_time_limit(120s)
  extra = each(0, 1)
  scene = each(
    shuttled_box(clusters.max_width - 3 + extra, 1, 1, 1),
    shuttled_box(2, 8, 8, clusters.max_pushers - 1 + extra),
    shuttled_box(89, 2, 23, 1 + extra),
  )

  realm = expect_same_as_grid(scene, 8, 0, 0)
  expect realm.mainland.block_count == extra * scene.size
}

test "an island that grows too wide joins the mainland, and keeps going" {
  rail =
    List.filled_by(clusters.max_width - 1, x => Placed { at: Position(x, 1, 0), block: :slippery })
  realm = expect_same_as_grid(rail + shifted(crawler(), clusters.max_width - 6, 0, 0), 20, 0, 0)
  expect realm.mainland.block_count == rail.size + crawler().size
}

test "a town whose machines reach the same cell is still a scene that can be placed" {
  _ = expect_same_as_grid(random_town(11165134660787074199), 30, 0, 0)
}

test "space isn't vacant if it's in a territory, or next to the mainland" {
  var realm = realm_of(long_beam() + drawn(["o"]))
  _ = realm.tick()
  [x, y, z] = realm.territories.of(realm.ids()[0]).high
  cells = [[x, y, z], [x + 1, y, z], [41, 6, 11], [41, 7, 11]]
  expect cells.map(at => realm.is_vacant(Bounds.of_cell(at), realm.ids()))
    == [false, true, false, true]
}

// About how many bytes its lists hold. This doesn't trust `weight`.
fn bytes_in(known: Atlas) -> Size {
  4 * (known.parts.size + known.links.size)
    + 8 * (known.strengths.size + known.loads.size + known.stances.size + known.notes.size)
    + 16 * (known.tiles.size + known.wide_links.size)
    + 40 * (known.shapes.size + known.steps.size)
}

// However long a world runs, this is what it may remember.
fn Realm.expect_small_atlas(self) { expect bytes_in(@atlas) <= 2_000_000 + 500 * @block_count }

test "a large shuttle with a bank of slow pushers doesn't use ever more memory" {
  var realm = realm_of(banked_comb(50))
  for _ in 0..20_000 { _ = realm.tick() }
  realm.expect_small_atlas()
}

test "memory stays in proportion to the blocks, and forgetting changes no answer" {
  set_time_limit(120s)
  scene = each(
    random_racks(1, 500, 4),
    random_racks(2, 80, 6),
    random_racks(3, 60, 7) + shifted(crawler(), 0, -9, 0),
    banked_comb(70),
  )

  var realm = realm_of(scene), plain = grid_of(scene), work = Workspace {}
  for _ in 0..3000 {
    expect outcome_of(realm.tick()) == outcome_of(ticks.run(edit plain, edit work))
    realm.expect_small_atlas()
  }

  realm.expect_sound_territories()
  expect realm.to_grid().blocks() == plain.blocks()

  // A few may have too much to learn again, but the test is idle unless most stay islands.
  expect realm.mainland.block_count < scene.size / 10
}

test "pruning keeps every step of a machine that repeats, however many pushers it has" {
  var realm = realm_of(drawn(List.filled(each(1, 4, 5), ">#.<")))
  for _ in 0..4 { _ = realm.tick() }
  step_count = realm.atlas.steps.size
  realm.prune_atlas()
  expect step_count == 3 and realm.atlas.steps.size == step_count
}

test "a large fleet that's well spaced leaves the mainland, a few crawlers at a time" {
  set_time_limit(120s)
  scene = List.filled_by(400, i => shifted(crawler(), 20 * (i % 20), 0, 20 * (i / 20))).flatten()
  var realm = Realm.of_mainland(scene)
  for _ in 0..3000 {
    before = realm.mainland.block_count
    _ = realm.tick()
    expect before - realm.mainland.block_count < 2 * blocks_per_search
    if realm.mainland.block_count != before { realm.expect_sound_territories() }
  }

  // A round can miss a crawler whose bricks change, and the last few report too little to pay for
  // another soon.
  expect realm.ids().size >= 390
  expect realm.to_grid().blocks() == shifted(scene, 1500, 0, 0).sorted_by(each => each.at)
}

fn slab(block: Block) -> List<Placed> {
  List.filled_by(400, i => Placed { at: Position(i / 20, -1, i % 20), block })
}

fn shuttles(count: Size) -> List<Placed> {
  List
    .filled_by(count, i => {
      legend = [
        ('a', Pusher { facing: :east, period: 2 + i }),
        ('b', Pusher { facing: :west, period: 2 + i }),
      ]
      shifted(drawn(["ao.b"], legend), 0, 0, 2 * i)
    })
    .flatten()
}

test "shuttles on a floor are an island only if all their steps can be learned at once" {
  count = each(0, 1, 2, 3, 8)
  var realm = realm_of(slab(:slippery) + shuttles(count))
  realm.finish_sketch()
  expect realm.ids().size == Int(count <= 2)

  known_steps = realm.atlas.steps.size
  for _ in 0..40 { _ = realm.tick() }
  expect realm.atlas.steps.size == known_steps
  _ = expect_same_as_grid(slab(:slippery) + shuttles(count), 100, 0, 0)
}

test "an island that comes to be bulky joins the mainland" {
  // A late push brings the sheet, and a row of loose blocks, up to pushers that had faced nothing.
  once = Placed {
    at: Position(-1, -1, 0),
    block: :pusher(Pusher { facing: :east, delay: 5, strength: 500, shots: 1 }),
  }

  cargo = List.filled_by(8, i => Placed { at: Position(20, -1, 2 * i), block: :slippery })
  lifts = cargo.map(each => Placed {
    at: Position(21, -2, each.at.z),
    block: :pusher(Pusher { facing: :up }),
  })

  scene = slab(:sticky) + [once] + cargo + lifts
  expect expect_same_as_grid(scene, 5, 0, 0).mainland.block_count == 0
  expect expect_same_as_grid(scene, 6, 0, 0).mainland.block_count == scene.size
}
