// The islands' share of a tick, which copies remembered steps into the report.
part of islands

// How many islands ahead to start fetching from the atlas.
const fetch_ahead = 8

data Firing { id: IslandId, step: StepId, fired: u8 }

// What's left to do in a tick.
pub data Errands {
  // Pushers that jam by themselves, as an island and the index of a stance.
  jams: List<(IslandId, u32)> = [],
  firings: List<Firing> = [],
  // Islands whose steps aren't in a table of links, with the movable pushers that fired.
  unfinished: List<(IslandId, PusherSet)> = [],
  // Islands that have outgrown their territories or come apart, or may be better on the mainland.
  strays: List<IslandId> = [],
  // Islands whose timers have yet to follow their pushers into a new order.
  reordered: List<(IslandId, StepId)> = [],
}

// Runs every timer, and reports the pushers that jam by themselves. It also takes each step that's
// in a table of links.
pub fn Islands.run(edit self, known: Atlas, edit report: Report, edit errands: Errands) {
  errands.jams.clear()
  errands.firings.clear()
  find_firings(@banks, edit @rows, @list, known, edit errands)
  report_jams(errands.jams, @list, known.stances, edit report.jams)
  report_steps(errands.firings, @list, known, edit report)
  take_steps(edit @banks, edit @list, known.steps, edit errands)
  for (id, _) in errands.unfinished { known.prefetch(@list[id].shape) }
  for id, edit timers in @long_timers {
    due = timers.fire()
    if due == 0 { continue }
    island = @list[id]
    shape = known.shapes[island.shape]
    each_bit(due & shape.stuck, rank => {
      report.jams.push(jam_at(island.corner, known.stances[shape.first_pusher + rank]))
    })

    if due & shape.movable != 0 { errands.unfinished.push((id, due & shape.movable)) }
  }
}

// This only lists the work, and starts to fetch what that will need from the atlas. Doing each item
// at once would wait for memory several times over.
simd fn find_firings(
  banks: [Bank],
  edit rows: [Row],
  list: [Island],
  known: Atlas,
  edit errands: Errands,
) {
  for index, bank in banks {
    members = list.chunk(index, row_size)
    first_id = u32(index * row_size)
    due = clocks.advance(edit rows[bank.first_row..bank.first_row + bank_depths[bank.class]])

    // Each round takes one pusher from every island that has any left, which is easier to predict
    // than a loop for each island.
    var stuck = copy bank.stuck
    loop {
      jammed = lanes_in_both(stuck, due)
      if jammed == 0 { break }
      for lane in 0..row_size { stuck[lane] &= due[lane] }
      each_bit(jammed, lane => {
        note = Int(members[lane].first_pusher) + stuck[lane].trailing_zeros()
        known.stances.prefetch(note)
        errands.jams.push((first_id | u32(lane), u32(note)))
      })

      for lane in 0..row_size { stuck[lane] &= stuck[lane] -% 1 }
    }

    each_bit(lanes_in_both(bank.movable, due), lane => {
      fired = bank.movable[lane] & due[lane]
      step = known.links[Int(members[lane].first_link) + fired]
      errands.firings.push(Firing { id: first_id | u32(lane), step, fired })
    })
  }
}

simd fn report_jams(
  jams: [(IslandId, u32)],
  list: [Island],
  notes: [Note],
  edit reported: List<Jammed>,
) {
  for (id, note) in jams { reported.push(jam_at(list[id].corner, notes[note])) }
}

simd fn report_steps(firings: [Firing], list: [Island], known: Atlas, edit report: Report) {
  for index, firing in firings {
    if firings.get(index + 2 * fetch_ahead) is some(later) { known.steps.prefetch(later.step) }
    if firings.get(index + fetch_ahead) is some(later) {
      known.notes.prefetch(known.steps[later.step].first_note)
      known.tiles.prefetch(known.steps[later.step].first_tile)
    }

    step = known.steps[firing.step]
    corner = list[firing.id].corner
    for note in known.notes[step.first_note..Int(step.first_note) + step.note_count] {
      report_push(edit report, corner, note)
    }

    report_moves(edit report, corner, step, known)
  }
}

simd fn take_steps(edit banks: [Bank], edit list: [Island], steps: [Step], edit errands: Errands) {
  for firing in errands.firings {
    Firing { id, step: step_id, fired } = firing
    if step_id == unknown_step {
      errands.unfinished.push((id, fired))
      continue
    }

    step = steps[step_id]
    edit island = list[id]
    move(edit island, step)
    enter(edit island, edit banks[id / row_size], id % row_size, step.next)
    if step.reorders_pushers { errands.reordered.push((id, step_id)) }
    if is_out_of_room(island.slack) { errands.strays.push(id) }
  }
}

// Finishes one island's tick. The step is that of the leaders of the pushers that fired.
pub fn Islands.take_step(
  edit self,
  id: IslandId,
  fired: PusherSet,
  leaders: PusherSet,
  step_id: StepId,
  known: Atlas,
  edit report: Report,
) {
  edit island = @list[id]
  step = known.steps[step_id]
  notes = known.notes[step.first_note..Int(step.first_note) + step.note_count]
  if fired == leaders {
    for note in notes { report_push(edit report, island.corner, note) }
  } else {
    each_bit(fired, rank => {
      earlier_leaders = leaders & (only(known.leader_of(island.shape, rank)) - 1)
      report_push(edit report, island.corner, Note {
        pusher: known.stances[island.first_pusher + rank].pusher,
        verdict: notes[earlier_leaders.count_ones()].verdict,
      })
    })
  }

  report_moves(edit report, island.corner, step, known)
  move(edit island, step)
  @set_shape(id, step.next)
  if step.reorders_pushers { @reorder_timers(id, known.orders[step_id]) }
}

inline fn report_moves(edit report: Report, corner: Corner, step: Step, known: Atlas) {
  for tile in known.tiles[step.first_tile..Int(step.first_tile) + step.tile_count] {
    at = position_from(corner, tile.corner)
    report.movements.push(Movement { corner: at, cells: tile.cells, direction: tile.direction })
  }
}

inline fn move(edit island: Island, step: Step) {
  claim island.slack == old island.slack +% step.slack_change
  claim every axis in 0..3 {
    island.corner.point()[axis] == (old island).corner.point()[axis] + step.shift[axis]
  }

  island.corner = Corner.of(by_axis(axis => island.corner.point()[axis] + step.shift[axis]))
  island.slack = island.slack +% step.slack_change
}

inline fn report_push(edit report: Report, corner: Corner, note: Note) {
  if note.verdict is :pushes(direction, load) {
    report.pushes.push(Push { pusher: position_from(corner, note.pusher), direction, load })
  } else {
    report.jams.push(jam_at(corner, note))
  }
}

inline fn jam_at(corner: Corner, note: Note) -> Jammed {
  reason: Jam = match note.verdict {
    :overloaded => :overloaded
    :pushes_itself => :pushes_itself
    :anchored(spot) => :anchored(position_from(corner, spot))
    :overpowered(spot) => :overpowered(position_from(corner, spot))
    :deadlocked(spot) => :deadlocked(position_from(corner, spot))
    :nothing | :movable(_, _) | :pushes(_, _) => panic("only a jam's note is passed here")
  }

  Jammed { pusher: position_from(corner, note.pusher), reason }
}

inline fn position_from(corner: Corner, spot: Spot) -> Position {
  Position(Int(corner.x) + spot[0], Int(corner.y) + spot[1], Int(corner.z) + spot[2])
}
