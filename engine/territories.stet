// Records the box of space that each island has to itself, and finds the boxes near a place.
import ./bounds { Bounds, Point, ShortPoint, by_axis, narrow, widen }
import ./masks

pub type IslandId = u32

// Space is indexed in sectors that are 32 cells wide.
const sector_shift = 5
const sector_width = 1 << sector_shift

// The number of buckets is doubled when they hold more entries than this, on average.
const entries_per_bucket = 8

const mainland_words = 1024

data Plot { low: ShortPoint = [0; 3], high: ShortPoint = [0; 3] }

inline fn Plot.bounds(self) -> Bounds { Bounds { low: widen(@low), high: widen(@high) } }

// For each axis, ten bits, of which the low eight say which eighths of a sector a box reaches into.
// Boxes can only overlap there if their footprints meet on every axis.
type Footprint = u32

// A territory has one of these for each sector that it reaches into.
data Entry { id: IslandId, footprint: Footprint }

pub type Territories {
  plots: List<Plot>,
  // Sectors that have the same hash share a bucket, since each find is checked against its plot.
  buckets: List<List<Entry>>,
  entry_count: Size,
  // A bit for each hash of a sector, which is set if any of its cells may be in or next to a block
  // of the mainland. It's empty if none is.
  mainland: List<u64>,
}

pub fn Territories.new() -> Territories {
  Territories { plots: [], buckets: [[]], entry_count: 0, mainland: [] }
}

// After a release, this is still the last territory that the island had.
pub inline fn Territories.of(self, id: IslandId) -> Bounds { @plots[id].bounds() }

pub fn Territories.assign(edit self, id: IslandId, bounds: Bounds) {
  if @entry_count > entries_per_bucket * @buckets.size { @add_buckets() }
  @plots.grow_to(id + 1, Plot {})
  @plots[id] = Plot { low: narrow(bounds.low), high: narrow(bounds.high) }
  @add_entries(id)
}

inline fn Territories.add_entries(edit self, id: IslandId) {
  bounds = @of(id)
  bounds.each_cube(sector_shift, sector => {
    @buckets[@bucket_of(sector)].push(Entry { id, footprint: footprint_of(bounds, sector) })
    @entry_count += 1
  })
}

fn Territories.add_buckets(edit self) {
  var is_assigned = List.filled(@plots.size, false)
  for bucket in @buckets {
    for entry in bucket { is_assigned[entry.id] = true }
  }

  @buckets = List.filled(2 * @buckets.size, [])
  @entry_count = 0
  for id in 0..is_assigned.size {
    if is_assigned[id] { @add_entries(u32(id)) }
  }
}

pub fn Territories.release(edit self, id: IslandId) {
  @of(id).each_cube(sector_shift, sector => {
    edit bucket = @buckets[@bucket_of(sector)]
    bucket.swap_remove(bucket.find_where(entry => entry.id == id) else panic("it was assigned"))
    @entry_count -= 1
  })
}

// Takes the old id and the new one of every island that has a territory.
pub fn Territories.renumber(edit self, changes: [(IslandId, IslandId)]) {
  var new_ids = List.filled(@plots.size, u32(0))
  before = @plots.take()
  @plots.reserve_exact(before.size)
  for (old_id, id) in changes {
    new_ids[old_id] = id
    @plots.grow_to(id + 1, Plot {})
    @plots[id] = before[old_id]
  }

  for edit bucket in @buckets {
    for edit entry in bucket { entry.id = new_ids[entry.id] }
  }
}

pub fn Territories.owner_of(self, at: Point) -> IslandId? {
  cell = Bounds.of_cell(at)
  sector = by_axis(axis => at[axis] >> sector_shift)
  footprint = footprint_of(cell, sector)
  for entry in @buckets[@bucket_of(sector)] {
    if entry.footprint & footprint == footprint and @of(entry.id).holds(cell) { return entry.id }
  }

  none
}

// Starts to fetch what a survey of this box will read.
pub inline fn Territories.prefetch(self, bounds: Bounds) {
  bounds.each_cube(sector_shift, sector => @buckets[@bucket_of(sector)].prefetch(0))
}

// Lists the islands whose territories overlap a box.
pub fn Territories.survey(self, bounds: Bounds, edit found: List<IslandId>) {
  found.clear()
  if @entry_count == 0 { return }
  bounds.each_cube(sector_shift, sector => {
    footprint = footprint_of(bounds, sector)
    for entry in @buckets[@bucket_of(sector)] {
      if meet(entry.footprint, footprint) and @of(entry.id).overlaps(bounds) {
        found.push_unique(entry.id)
      }
    }
  })
}

pub inline fn Territories.add_mainland(edit self, bounds: Bounds) {
  if @mainland.is_empty() { @mainland.grow_to(mainland_words, 0) }
  bounds.each_cube(sector_shift, sector => {
    bit = hash_of(sector, 64 * mainland_words)
    @mainland[bit >> 6] |= masks.only(bit & 63)
  })
}

pub fn Territories.may_have_mainland(self, bounds: Bounds) -> Bool {
  if @mainland.is_empty() { return false }
  var is_found = false
  bounds.each_cube(sector_shift, sector => {
    bit = hash_of(sector, 64 * mainland_words)
    is_found = is_found or masks.has(@mainland[bit >> 6], bit & 63)
  })

  is_found
}

pub fn Territories.forget_mainland(edit self) { @mainland.clear() }

inline fn Territories.bucket_of(self, sector: Point) -> Size { hash_of(sector, @buckets.size) }

// Returns a number below `count`. The factors are arbitrary odd numbers.
inline fn hash_of(sector: Point, count: Size) -> Size {
  hash = u64.wrap(sector[0]) *% 0x9e37_79b9_7f4a_7c15
    +% u64.wrap(sector[1]) *% 0xc2b2_ae3d_27d4_eb4f
    +% u64.wrap(sector[2]) *% 0x1656_67b1_9e37_79f9
  Int(hash.mul_high(u64(count)))
}

inline fn footprint_of(bounds: Bounds, sector: Point) -> Footprint {
  [x, y, z] = by_axis(axis => {
    first = max(bounds.low[axis] - sector[axis] * sector_width, 0) >> 2
    last = min(bounds.high[axis] - sector[axis] * sector_width, sector_width - 1) >> 2
    (2 << last) - (1 << first)
  })

  u32(x + (y << 10) + (z << 20))
}

// Adding 255 to an axis's bits carries into the ninth if any is set.
inline fn meet(a: Footprint, b: Footprint) -> Bool {
  ((a & b) +% 0x0ff3_fcff) & 0x1004_0100 == 0x1004_0100
}
