// An island is a small structure that nothing else is near. It's just a shape in the atlas, a
// corner and some timers, so its tick is a matter of copying a remembered step into the report.
import ./atlas { Atlas, Entry, ShapeId, Slack, Step, StepId, is_spent, unknown_step }
import ./blocks { Timer }
import ./bounds { Point, ShortPoint, by_axis, narrow, position_at, widen }
import ./clocks { Lane, Row, ShortClock, Timers, lanes_in_both, row_size }
import ./masks { each_cell, has, only }
import ./report { Jam, Jammed, Movement, Push, Report }
import ./space { Position }
import ./territories { IslandId }
import ./workbench { Note, PusherSet, Spot, Verdict }

pub data Island {
  corner: ShortPoint = [0; 3],
  shape: ShapeId = 0,
  // These two are copied from its shape.
  first_note: u32 = 0,
  first_link: u32 = 0,
  // How far it is from the sides of its territory.
  slack: Slack = 0,
}

// The numbers of rows that a bank can have. Islands whose timers aren't short get one with none.
const bank_depths: [Int; 4] = [0, 2, 4, 8]

// Islands whose timers are run together. An island's id is 64 times its bank's index, plus its
// lane.
data Bank {
  stuck: [u8; row_size] = [0; row_size],
  movable: [u8; row_size] = [0; row_size],
  used: u64 = 0,
  first_row: Size,
  // An index into `bank_depths`.
  class: Size,
}

pub type Islands {
  pub list: List<Island>,
  // For each island, how many shapes and steps have had to be worked out for it lately.
  pub misses: List<u8>,
  banks: List<Bank>,
  rows: List<Row>,
  // For each class, the banks that have a free lane.
  open_banks: [List<Size>; 4],
  long_timers: Map<IslandId, List<Timer>>,
}

// What's left to do after the quick part of a tick.
pub data Errands {
  // Islands whose steps weren't looked up, with the movable pushers that fired.
  unfinished: List<(IslandId, PusherSet)> = [],
  // Islands that have outgrown their territories, or come apart.
  strays: List<IslandId> = [],
  // Islands whose timers have yet to follow their pushers into a new order.
  reordered: List<(IslandId, StepId)> = [],
}

pub fn Islands.new() -> Islands {
  Islands {
    list: [],
    misses: [],
    banks: [],
    rows: [],
    open_banks: [[], [], [], []],
    long_timers: Map(),
  }
}

pub fn Islands.add(edit self, entry: Entry, corner: Point, take timers: List<Timer>) -> IslandId {
  is_short = clocks.are_short(timers)
  class = if is_short { bank_depths.count(depth => depth < timers.size) } else { 0 }
  index = @open_banks[class].last() else { @add_bank(class) }
  edit bank = @banks[index]
  lane = (~bank.used).trailing_zeros()
  bank.used |= only(lane)
  if ~bank.used == 0 { @open_banks[class].pop() }

  id = u32(index * row_size + lane)
  if is_short {
    for rank, timer in timers { @rows[bank.first_row + rank].set(lane, timer) }
  } else {
    @long_timers[id] = timers
  }

  @list[id].corner = narrow(corner)
  @set_shape(id, entry)
  id
}

fn Islands.add_bank(edit self, class: Size) -> Size {
  @banks.push(Bank { first_row: @rows.size, class })
  @rows.grow_by(bank_depths[class], Row {})
  @list.grow_by(row_size, Island {})
  @misses.grow_by(row_size, 0)
  @open_banks[class].push(@banks.size - 1)
  @banks.size - 1
}

pub fn Islands.remove(edit self, id: IslandId) {
  edit bank = @banks[id / row_size]
  if ~bank.used == 0 { @open_banks[bank.class].push(id / row_size) }
  bank.used &= ~only(id % row_size)
  bank.stuck[id % row_size] = 0
  bank.movable[id % row_size] = 0
  if bank.class == 0 { @long_timers.swap_remove(id) }
}

pub inline fn Islands.set_shape(edit self, id: IslandId, entry: Entry) {
  enter(edit @list[id], edit @banks[id / row_size], id % row_size, entry)
}

pub inline fn Islands.change_shapes(edit self, change: fn(ShapeId) -> Entry) {
  for index in 0..@banks.size {
    each_cell(@banks[index].used, lane => {
      id = u32(index * row_size + lane)
      @set_shape(id, change(@list[id].shape))
    })
  }
}

pub inline fn Islands.each_id(self, visit: fn(IslandId)) {
  for index, bank in @banks {
    each_cell(bank.used, lane => visit(u32(index * row_size + lane)))
  }
}

pub inline fn Islands.timer(self, id: IslandId, rank: Size) -> Timer {
  bank = @banks[id / row_size]
  if bank.class == 0 {
    @long_timers[id][rank]
  } else {
    @rows[bank.first_row + rank].timer(id % row_size)
  }
}

pub fn Islands.timers_of(self, id: IslandId, known: Atlas) -> List<Timer> {
  List.filled_by(known.shapes[@list[id].shape].pusher_count, rank => @timer(id, rank))
}

// Copies the timers of some of an island's pushers.
pub inline fn Islands.copy_timers(self, id: IslandId, pushers: PusherSet) -> Timers {
  var ranks = [u8(0); 64], count = 0
  each_cell(pushers, rank => {
    ranks[count] = u8(rank)
    count += 1
  })

  if @banks[id / row_size].class == 0 {
    return Timers.of(ranks[..count].map(rank => @timer(id, rank)))
  }

  :short(ShortClock.of(count, index => @timer(id, ranks[index])))
}

pub fn Islands.reorder_timers(edit self, id: IslandId, order: [u8]) {
  bank = @banks[id / row_size]
  if bank.class == 0 { return atlas.reorder(edit @long_timers[id], order) }
  timers = order.map(rank => @timer(id, rank))
  for rank, timer in timers { @rows[bank.first_row + rank].set(id % row_size, timer) }
}

// Runs every timer, and reports the pushers that jam by themselves. It also takes each step that's
// in a table of links.
pub fn Islands.run(edit self, known: Atlas, edit report: Report, edit errands: Errands) {
  run_banks(edit @banks, edit @rows, edit @list, known, edit report, edit errands)
  for id, edit timers in @long_timers {
    due = clocks.advance_each(edit timers)
    if due == 0 { continue }
    island = @list[id]
    shape = known.shapes[island.shape]
    each_cell(due & shape.stuck, rank => {
      report.jams.push(jam_at(island.corner, known.notes[shape.first_note + rank]))
    })

    if due & shape.movable != 0 { errands.unfinished.push((id, due & shape.movable)) }
  }
}

simd fn run_banks(
  edit banks: [Bank],
  edit rows: [Row],
  edit list: [Island],
  known: Atlas,
  edit report: Report,
  edit errands: Errands,
) {
  for index in 0..banks.size {
    edit bank = banks[index]
    edit members = list.chunk(index, row_size)
    due = clocks.advance(edit rows[bank.first_row..bank.first_row + bank_depths[bank.class]])

    // Each round takes one pusher from every island that has any left, which is easier to predict
    // than a loop for each island.
    var stuck = copy bank.stuck
    loop {
      jammed = lanes_in_both(stuck, due)
      if jammed == 0 { break }
      each_cell(jammed, lane => {
        note = known.notes[members[lane].first_note + (stuck[lane] & due[lane]).trailing_zeros()]
        report.jams.push(jam_at(members[lane].corner, note))
      })

      for lane in 0..row_size {
        stuck[lane] = stuck[lane] & due[lane] & ((stuck[lane] & due[lane]) -% 1)
      }
    }

    each_cell(lanes_in_both(bank.movable, due), lane => {
      id = u32(index * row_size + lane)
      edit island = members[lane]
      fired = bank.movable[lane] & due[lane]
      step_id = known.links[island.first_link + fired]
      if step_id == unknown_step { return errands.unfinished.push((id, fired)) }
      step = known.steps[step_id]
      for note in known.notes[step.first_note..step.first_note + step.note_count] {
        report_push(edit report, island.corner, note)
      }

      move(edit island, step, known, edit report)
      enter(edit island, edit bank, lane, step.next)
      if step.reorders_pushers { errands.reordered.push((id, step_id)) }
      if is_spent(island.slack) { errands.strays.push(id) }
    })
  }
}

// Finishes one island's tick. The step is that of the leaders of the pushers that fired.
pub fn Islands.take_step(
  edit self,
  id: IslandId,
  fired: PusherSet,
  leaders: PusherSet,
  step_id: StepId,
  known: Atlas,
  edit report: Report,
) {
  edit island = @list[id]
  step = known.steps[step_id]
  each_cell(fired, rank => {
    earlier_leaders = leaders & (only(known.leader_of(island.shape, rank)) - 1)
    report_push(edit report, island.corner, Note {
      pusher: known.notes[island.first_note + rank].pusher,
      verdict: known.notes[step.first_note + earlier_leaders.count_ones()].verdict,
    })
  })

  move(edit island, step, known, edit report)
  @set_shape(id, step.next)
  if step.reorders_pushers { @reorder_timers(id, known.orders[step_id]) }
}

inline fn enter(edit island: Island, edit bank: Bank, lane: Lane, entry: Entry) {
  island.shape = entry.shape
  island.first_note = entry.first_note
  island.first_link = entry.first_link
  bank.stuck[lane] = entry.stuck
  bank.movable[lane] = entry.movable
}

inline fn move(edit island: Island, step: Step, known: Atlas, edit report: Report) {
  for tile in known.tiles[step.first_tile..step.first_tile + step.tile_count] {
    corner = position_from(island.corner, tile.corner)
    report.movements.push(Movement { corner, cells: tile.cells, direction: tile.direction })
  }

  island.corner = narrow(by_axis(axis => Int(island.corner[axis]) + step.shift[axis]))
  island.slack = island.slack +% step.slack_change
}

inline fn report_push(edit report: Report, corner: ShortPoint, note: Note) {
  if note.verdict is :pushes(direction, load) {
    report.pushes.push(Push { pusher: position_from(corner, note.pusher), direction, load })
  } else {
    report.jams.push(jam_at(corner, note))
  }
}

inline fn jam_at(corner: ShortPoint, note: Note) -> Jammed {
  reason: Jam = match note.verdict {
    :overloaded => :overloaded
    :pushes_itself => :pushes_itself
    :anchored(spot) => :anchored(position_from(corner, spot))
    :overpowered(spot) => :overpowered(position_from(corner, spot))
    :deadlocked(spot) => :deadlocked(position_from(corner, spot))
    :nothing | :movable(_) | :pushes(_, _) => panic("only a jam's note is passed here")
  }

  Jammed { pusher: position_from(corner, note.pusher), reason }
}

inline fn position_from(corner: ShortPoint, spot: Spot) -> Position {
  position_at(by_axis(axis => Int(corner[axis]) + spot[axis]))
}
