// Picks the part of an atlas that's still wanted, to keep it in place or to copy it.
import ./atlas { Atlas, StepId, unknown_step }
import ./shapes { ShapeId, max_linked_pushers }

// Some shapes, and all that their known steps lead to.
pub type Selection { shapes: Subset, steps: Subset }

// Some of the ids from 0 up to a count. Those that are kept are renumbered in the same order.
type Subset {
  is_kept: List<Bool>,
  new_ids: List<u32>,
  // The ranges of ids that are kept.
  runs: List<(u32, u32)>,
}

fn Subset.of(take is_kept: List<Bool>) -> Subset {
  var new_ids = List.filled(is_kept.size, u32(0)), runs = List<(u32, u32)>(), count = 0, start = 0
  for id, is_in in is_kept {
    new_ids[id] = u32(count)
    count += Int(is_in)
    if is_in { continue }
    if start < id { runs.push((u32(start), u32(id))) }
    start = id + 1
  }

  if start < is_kept.size { runs.push((u32(start), u32(is_kept.size))) }
  Subset { is_kept, new_ids, runs }
}

// `is_root` has an item for each shape.
pub fn Selection.of(source: Atlas, take is_root: List<Bool>) -> Selection {
  var has_shape = is_root
  var has_step = List.filled(source.steps.size, false)
  var waiting = List<ShapeId>()
  var wide_links = source.wide_links.map(((id, _), step) => (id, step))
  wide_links.sort_by_int(link => link.0)
  for id in reverse 0..has_shape.size {
    if has_shape[id] { waiting.push(u32(id)) }
  }

  has_step[unknown_step] = true
  while waiting.pop() is some(id) {
    each_step(source, wide_links, id, step => {
      has_step[step] = true
      next = source.steps[step].next.shape
      if not replace(edit has_shape[next], true) { waiting.push(next) }
    })
  }

  Selection { shapes: Subset.of(has_shape), steps: Subset.of(has_step) }
}

// `wide_links` are sorted by shape.
inline fn each_step(
  source: Atlas,
  wide_links: [(ShapeId, StepId)],
  id: ShapeId,
  visit: fn(StepId),
) {
  shape = source.shapes[id]
  if not shape.has_steps { return }
  for step in source.links[shape.first_link..shape.first_link + shape.link_count()] {
    if step != unknown_step { visit(step) }
  }

  if shape.pusher_count <= max_linked_pushers { return }
  for (owner, step) in wide_links[wide_links.partition_point(link => link.0 < id)..] {
    if owner != id { break }
    visit(step)
  }
}

pub inline fn Selection.new_id(self, id: ShapeId) -> ShapeId { @shapes.new_ids[id] }

// Drops the rest of the atlas. This needs no second copy, and the lists keep their room.
pub fn Selection.prune(self, edit known: Atlas) {
  @shapes.squeeze(edit known.parts, id => known.shapes[id].first_part)
  @shapes.squeeze(edit known.strengths, id => known.shapes[id].first_pusher)
  @shapes.squeeze(edit known.stances, id => known.shapes[id].first_pusher)
  @shapes.squeeze(edit known.loads, id => known.shapes[id].first_load)
  @shapes.squeeze(edit known.links, id => known.shapes[id].first_link)
  @shapes.squeeze(edit known.shapes, id => id)
  @steps.squeeze(edit known.notes, id => known.steps[id].first_note)
  @steps.squeeze(edit known.tiles, id => known.steps[id].first_tile)
  @steps.squeeze(edit known.steps, id => id)
  @renumber(edit known)
}

pub fn Selection.excerpt(self, source: Atlas) -> Atlas {
  var copied = Atlas {
    parts: @shapes.gather(source.parts, id => source.shapes[id].first_part),
    strengths: @shapes.gather(source.strengths, id => source.shapes[id].first_pusher),
    stances: @shapes.gather(source.stances, id => source.shapes[id].first_pusher),
    loads: @shapes.gather(source.loads, id => source.shapes[id].first_load),
    links: @shapes.gather(source.links, id => source.shapes[id].first_link),
    shapes: @shapes.gather(source.shapes, id => id),
    notes: @steps.gather(source.notes, id => source.steps[id].first_note),
    tiles: @steps.gather(source.tiles, id => source.steps[id].first_tile),
    steps: @steps.gather(source.steps, id => id),
    wide_links: source.wide_links,
    orders: source.orders,
  }

  @renumber(edit copied)
  copied
}

// Mends every id and index, in an atlas whose lists have just what's kept.
fn Selection.renumber(self, edit known: Atlas) {
  var part = 0, pusher = 0, load = 0, link = 0
  for edit shape in known.shapes {
    (shape.first_part, shape.first_pusher) = (u32(part), u32(pusher))
    (shape.first_load, shape.first_link) = (u32(load), u32(link))
    part += shape.part_count
    pusher += shape.pusher_count
    load += shape.movable.count_ones() * shape.load_size()
    link += shape.link_count()
  }

  var note = 0, tile = 0
  for id in unknown_step + 1..known.steps.size {
    next = known.entry_of(@new_id(known.steps[id].next.shape))
    edit step = known.steps[id]
    (step.next, step.first_note, step.first_tile) = (next, u32(note), u32(tile))
    note += step.note_count
    tile += step.tile_count
  }

  for edit step in known.links { step = @steps.new_ids[step] }
  for ((id, due), step) in replace(edit known.wide_links, Map()).into_list() {
    if @steps.is_kept[step] { known.wide_links[(@new_id(id), due)] = @steps.new_ids[step] }
  }

  for (step, order) in take replace(edit known.orders, Map()).into_list() {
    if @steps.is_kept[step] { known.orders[@steps.new_ids[step]] = order }
  }

  known.by_hash.rebuild(known.shapes)
}

// Visits the ranges of a list that belong to the kept ids, given where each id's items start.
inline fn Subset.each_range(self, size: Size, start_of: fn(Int) -> Int, visit: fn(Int, Int)) {
  for (start, end) in @runs {
    visit(start_of(start), if end == @is_kept.size { size } else { start_of(end) })
  }
}

inline fn Subset.squeeze<T: Plain>(self, edit items: List<T>, start_of: fn(Int) -> Int) {
  var size = 0
  @each_range(items.size, start_of, (start, end) => {
    if start != size { items.copy_items(start, size, end - start) }
    size += end - start
  })

  items.truncate(size)
}

// It leaves room for a little more, so that the first addition needn't copy the list.
inline fn Subset.gather<T: Plain>(self, items: [T], start_of: fn(Int) -> Int) -> List<T> {
  var kept = List<T>(), size = 0
  @each_range(items.size, start_of, (start, end) => { size += end - start })
  kept.reserve_exact(size + size / 4)
  @each_range(items.size, start_of, (start, end) => kept.extend(items[start..end]))
  kept
}
