// An island is a small structure that nothing else is near. It's just a shape in the atlas, a
// corner and some timers, so its tick is a matter of copying a remembered step into the report.
part replay

import ./atlas { Atlas, Entry, Step, StepId, unknown_step }
import ./blocks { Timer }
import ./bounds { Point, by_axis, whole_world }
import ./clocks { Lane, LongClock, Row, ShortClock, Timers, lanes_in_both, row_size }
import ./masks { each_bit, only }
import ./parts { Spot }
import ./report { Jam, Jammed, Movement, Push, Report }
import ./shapes { ShapeId }
import ./slack { Slack, is_out_of_room }
import ./space { Position, max_coordinate }
import ./territories { IslandId }
import ./workbench { Note, PusherSet }

// Inland is at least this far from the edge of the world, which is more than a byte can count.
const coast_width = 256

// No territory goes outside this, so an island's pushes never meet the edge of the world.
pub const inland = whole_world.grown(-coast_width)

// A coordinate of an island's corner. Adding a byte to it gives a Coordinate, with no need to test.
type Inland = i32 where it <= max_coordinate - coast_width

pub data Corner { x: Inland = 0, y: Inland = 0, z: Inland = 0 }

inline fn Corner.of(at: Point) -> Corner { Corner { x: i32(at[0]), y: i32(at[1]), z: i32(at[2]) } }

pub inline fn Corner.point(self) -> Point { [@x, @y, @z] }

pub data Island {
  corner: Corner = Corner {},
  shape: ShapeId = 0,
  // These two are copied from its shape.
  first_pusher: u32 = 0,
  first_link: u32 = 0,
  // How far it is from the sides of its territory.
  slack: Slack = 0,
}

// The numbers of rows that a bank can have. Islands whose timers aren't short get one with none.
const bank_depths: [Int; 4] = [0, 2, 4, 8]

// Islands whose timers are run together. An island's id is 64 times its bank's index, plus its
// lane.
data Bank {
  stuck: [u8; row_size] = [0; row_size],
  movable: [u8; row_size] = [0; row_size],
  used: u64 = 0,
  first_row: Size,
  // An index into `bank_depths`.
  class: Size,
}

pub type Islands {
  pub list: List<Island>,
  // For each island, how many shapes and steps have had to be worked out for it lately.
  pub misses: List<u8>,
  banks: List<Bank>,
  rows: List<Row>,
  // For each class, the banks that have a free lane.
  open_banks: [List<Size>; 4],
  long_timers: Map<IslandId, LongClock>,
  // How many have been added or removed since the last `regroup`.
  turnover: Size,
}

pub fn Islands.new() -> Islands {
  Islands {
    list: [],
    misses: [],
    banks: [],
    rows: [],
    open_banks: [[], [], [], []],
    long_timers: Map(),
    turnover: 0,
  }
}

pub fn Islands.add(edit self, entry: Entry, corner: Point, timers: [Timer]) -> IslandId {
  is_short = clocks.are_short(timers)
  id = @take_lane(if is_short { bank_depths.count(depth => depth < timers.size) } else { 0 })
  if is_short {
    first_row = @banks[id / row_size].first_row
    for rank, timer in timers { @rows[first_row + rank].set(id % row_size, timer) }
  } else {
    @long_timers[id] = LongClock.of(timers)
  }

  @list[id].corner = Corner.of(corner)
  @set_shape(id, entry)
  @turnover += 1
  id
}

inline fn Islands.take_lane(edit self, class: Size) -> IslandId {
  index = @open_banks[class].last() else { @add_bank(class) }
  edit bank = @banks[index]
  lane = (~bank.used).trailing_zeros()
  bank.used |= only(lane)
  if ~bank.used == 0 { @open_banks[class].pop() }
  u32(index * row_size + lane)
}

// Whether enough has changed since the last `regroup` for another to pay.
pub inline fn Islands.is_jumbled(self) -> Bool { @turnover > @list.size / 2 + 4 * row_size }

// Renumbers the islands so that those that are alike are together, and returns each one's old id
// and new one. Then the branches that a tick takes, and that its caller takes in reading the
// report, are mostly the same from one island to the next.
pub fn Islands.regroup(edit self, known: Atlas) -> List<(IslandId, IslandId)> {
  var order = List<(u32, IslandId)>()
  @each_id(id => order.push((known.likeness(@list[id].shape), id)))
  order.sort_by_int(each => each.0)

  var before = replace(edit self, Islands.new())
  @list.reserve_exact(order.size + bank_depths.size * row_size)
  order.map(((_, old_id)) => {
    old_bank = before.banks[old_id / row_size]
    id = @take_lane(old_bank.class)
    edit bank = @banks[id / row_size]
    (lane, old_lane) = (id % row_size, old_id % row_size)
    bank.stuck[lane] = old_bank.stuck[old_lane]
    bank.movable[lane] = old_bank.movable[old_lane]
    for row in 0..bank_depths[bank.class] {
      @rows[bank.first_row + row].set(lane, before.rows[old_bank.first_row + row].timer(old_lane))
    }

    if bank.class == 0 and before.long_timers.swap_remove(old_id) is some(timers) {
      @long_timers[id] = timers
    }

    @list[id] = before.list[old_id]
    @misses[id] = before.misses[old_id]
    (old_id, id)
  })
}

fn Islands.add_bank(edit self, class: Size) -> Size {
  @banks.push(Bank { first_row: @rows.size, class })
  @rows.grow_by(bank_depths[class], Row {})
  @list.grow_by(row_size, Island {})
  @misses.grow_by(row_size, 0)
  @open_banks[class].push(@banks.size - 1)
  @banks.size - 1
}

pub fn Islands.remove(edit self, id: IslandId) {
  edit bank = @banks[id / row_size]
  if ~bank.used == 0 { @open_banks[bank.class].push(id / row_size) }
  bank.used &= ~only(id % row_size)
  bank.stuck[id % row_size] = 0
  bank.movable[id % row_size] = 0
  if bank.class == 0 { @long_timers.swap_remove(id) }
  @turnover += 1
}

pub inline fn Islands.set_shape(edit self, id: IslandId, entry: Entry) {
  enter(edit @list[id], edit @banks[id / row_size], id % row_size, entry)
}

pub inline fn Islands.change_shapes(edit self, change: fn(ShapeId) -> Entry) {
  for index in 0..@banks.size {
    each_bit(@banks[index].used, lane => {
      id = u32(index * row_size + lane)
      @set_shape(id, change(@list[id].shape))
    })
  }
}

// Says for each shape whether any island has it.
pub fn Islands.shapes_in_use(self, known: Atlas) -> List<Bool> {
  var is_used = List.filled(known.shapes.size, false)
  @each_id(id => { is_used[@list[id].shape] = true })
  is_used
}

pub inline fn Islands.each_id(self, visit: fn(IslandId)) {
  for index, bank in @banks {
    each_bit(bank.used, lane => visit(u32(index * row_size + lane)))
  }
}

pub inline fn Islands.timer(self, id: IslandId, rank: Size) -> Timer {
  bank = @banks[id / row_size]
  if bank.class == 0 {
    @long_timers[id].timer(rank)
  } else {
    @rows[bank.first_row + rank].timer(id % row_size)
  }
}

pub fn Islands.timers_of(self, id: IslandId, known: Atlas) -> List<Timer> {
  List.filled_by(known.shapes[@list[id].shape].pusher_count, rank => @timer(id, rank))
}

// Copies the timers of some of an island's pushers.
pub inline fn Islands.copy_timers(self, id: IslandId, pushers: PusherSet) -> Timers {
  var ranks = [u8(0); 64], count = 0
  each_bit(pushers, rank => {
    ranks[count] = u8(rank)
    count += 1
  })

  if @banks[id / row_size].class == 0 {
    return Timers.of(ranks[..count].map(rank => @timer(id, rank)))
  }

  :short(ShortClock.of(count, index => @timer(id, ranks[index])))
}

pub fn Islands.reorder_timers(edit self, id: IslandId, order: [u8]) {
  bank = @banks[id / row_size]
  if bank.class == 0 { return @long_timers[id].reorder(order) }
  timers = order.map(rank => @timer(id, rank))
  for rank, timer in timers { @rows[bank.first_row + rank].set(id % row_size, timer) }
}

inline fn enter(edit island: Island, edit bank: Bank, lane: Lane, entry: Entry) {
  island.shape = entry.shape
  island.first_pusher = entry.first_pusher
  island.first_link = entry.first_link
  bank.stuck[lane] = entry.stuck
  bank.movable[lane] = entry.movable
}
