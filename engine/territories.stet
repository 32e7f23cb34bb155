// Records the box of space that each island has to itself, and finds the boxes near a place.
import ./bounds { Bounds, Point, ShortPoint, by_axis, narrow, widen }
import ./masks

pub type IslandId = u32

// Space is indexed in sectors that are 32 cells wide.
const sector_shift = 5
const sector_width = 1 << sector_shift

// The number of buckets is doubled when they hold more entries than this, on average.
const entries_per_bucket = 8

const mainland_words = 1024

data Plot { low: ShortPoint = [0; 3], high: ShortPoint = [0; 3] }

inline fn Plot.bounds(self) -> Bounds { Bounds { low: widen(@low), high: widen(@high) } }

// For each axis, ten bits, of which the low eight say which eighths of a sector a box reaches into.
// Boxes can only overlap there if their footprints meet on every axis.
type Footprint = u32

// A territory has one of these for each sector that it reaches into.
data Entry { id: IslandId, footprint: Footprint }

pub type Territories {
  plots: List<Plot>,
  // Sectors that have the same hash share a bucket, since each find is checked against its plot.
  buckets: List<List<Entry>>,
  entry_count: Size,
  // A bit for each hash of a sector, which is set if any of its cells may be in or next to a block
  // of the mainland. It's empty if none is.
  mainland: List<u64>,
  // The same, for just the marks that were made since the last `age_mainland`.
  fresh_marks: List<u64>,
}

pub fn Territories.new() -> Territories {
  Territories { plots: [], buckets: [[]], entry_count: 0, mainland: [], fresh_marks: [] }
}

// After a release, this is still the last territory that the island had.
pub inline fn Territories.of(self, id: IslandId) -> Bounds { @plots[id].bounds() }

pub fn Territories.assign(edit self, id: IslandId, bounds: Bounds) {
  if @entry_count > entries_per_bucket * @buckets.size { @add_buckets() }
  @plots.grow_to(id + 1, Plot {})
  @plots[id] = Plot { low: narrow(bounds.low), high: narrow(bounds.high) }
  @add_entries(id)
}

inline fn Territories.add_entries(edit self, id: IslandId) {
  bounds = @of(id)
  bounds.each_cube(sector_shift, sector => {
    @buckets[@bucket_of(sector)].push(Entry { id, footprint: footprint_of(bounds, sector) })
    @entry_count += 1
  })
}

fn Territories.add_buckets(edit self) {
  var is_assigned = List.filled(@plots.size, false)
  for bucket in @buckets {
    for entry in bucket { is_assigned[entry.id] = true }
  }

  @buckets = List.filled(2 * @buckets.size, [])
  @entry_count = 0
  for id in 0..is_assigned.size {
    if is_assigned[id] { @add_entries(u32(id)) }
  }
}

pub fn Territories.release(edit self, id: IslandId) {
  @of(id).each_cube(sector_shift, sector => {
    edit bucket = @buckets[@bucket_of(sector)]
    bucket.swap_remove(bucket.find_where(entry => entry.id == id) else panic("it was assigned"))
    @entry_count -= 1
  })
}

// Takes the old id and the new one of every island that has a territory.
pub fn Territories.renumber(edit self, changes: [(IslandId, IslandId)]) {
  var new_ids = List.filled(@plots.size, u32(0))
  before = @plots.take()
  @plots.reserve_exact(before.size)
  for (old_id, id) in changes {
    new_ids[old_id] = id
    @plots.grow_to(id + 1, Plot {})
    @plots[id] = before[old_id]
  }

  for edit bucket in @buckets {
    for edit entry in bucket { entry.id = new_ids[entry.id] }
  }
}

pub fn Territories.owner_of(self, at: Point) -> IslandId? {
  cell = Bounds.of_cell(at)
  sector = by_axis(axis => at[axis] >> sector_shift)
  footprint = footprint_of(cell, sector)
  for entry in @buckets[@bucket_of(sector)] {
    if entry.footprint & footprint == footprint and @of(entry.id).holds(cell) { return entry.id }
  }

  none
}

// Starts to fetch what a survey of this box will read.
pub inline fn Territories.prefetch(self, bounds: Bounds) {
  bounds.each_cube(sector_shift, sector => @buckets[@bucket_of(sector)].prefetch(0))
}

// Lists the islands whose territories overlap a box, in order.
pub fn Territories.survey(self, bounds: Bounds, edit found: List<IslandId>) {
  found.clear()
  if @entry_count == 0 { return }
  bounds.each_cube(sector_shift, sector => {
    footprint = footprint_of(bounds, sector)
    for entry in @buckets[@bucket_of(sector)] {
      if meet(entry.footprint, footprint) and @of(entry.id).overlaps(bounds) {
        found.push(entry.id)
      }
    }
  })

  // A territory is met once in each sector, and a large box can have thousands.
  found.sort()
  found.dedup()
}

pub inline fn Territories.add_mainland(edit self, bounds: Bounds) {
  if @fresh_marks.is_empty() {
    @mainland.grow_to(mainland_words, 0)
    @fresh_marks.grow_to(mainland_words, 0)
  }

  bounds.each_cube(sector_shift, sector => {
    bit = hash_of(sector, 64 * mainland_words)
    @mainland[bit >> 6] |= masks.only(bit & 63)
    @fresh_marks[bit >> 6] |= masks.only(bit & 63)
  })
}

pub fn Territories.may_have_mainland(self, bounds: Bounds) -> Bool {
  if @mainland.is_empty() { return false }
  var is_found = false
  bounds.each_cube(sector_shift, sector => {
    bit = hash_of(sector, 64 * mainland_words)
    is_found = is_found or masks.has(@mainland[bit >> 6], bit & 63)
  })

  is_found
}

// Forgets the marks that haven't been made again since the last call.
pub fn Territories.age_mainland(edit self) { @mainland = @fresh_marks.take() }

// Forgets every mark, however fresh.
pub fn Territories.forget_mainland(edit self) { (@mainland, @fresh_marks) = ([], []) }

inline fn Territories.bucket_of(self, sector: Point) -> Size { hash_of(sector, @buckets.size) }

// Returns a number below `count`. The factors are arbitrary odd numbers.
inline fn hash_of(sector: Point, count: Size) -> Size {
  hash = u64.wrap(sector[0]) *% 0x9e37_79b9_7f4a_7c15
    +% u64.wrap(sector[1]) *% 0xc2b2_ae3d_27d4_eb4f
    +% u64.wrap(sector[2]) *% 0x1656_67b1_9e37_79f9
  Int(hash.mul_high(u64(count)))
}

inline fn footprint_of(bounds: Bounds, sector: Point) -> Footprint {
  [x, y, z] = by_axis(axis => eighths_of(bounds, sector, axis))
  u32(x + (y << 10) + (z << 20))
}

inline fn eighths_of(bounds: Bounds, sector: Point, axis: Int) -> Int {
  first = max(bounds.low[axis] - sector[axis] * sector_width, 0) >> 2
  last = min(bounds.high[axis] - sector[axis] * sector_width, sector_width - 1) >> 2
  (2 << last) - (1 << first)
}

// Adding 255 to an axis's bits carries into the ninth if any is set.
inline fn meet(a: Footprint, b: Footprint) -> Bool {
  ((a & b) +% 0x0ff3_fcff) & 0x1004_0100 == 0x1004_0100
}

// The quick test in a survey never misses two boxes that share a cell.
pub proof fn footprints_meet(a: Bounds, b: Bounds, at: Point) {
  require a.holds(Bounds.of_cell(at)), b.holds(Bounds.of_cell(at))
  require is_near_the_world(a), is_near_the_world(b)

  spec sector = [at[0] >> sector_shift, at[1] >> sector_shift, at[2] >> sector_shift]
  claim meet(footprint_of(a, sector), footprint_of(b, sector))

  eighths_meet(a, b, at, sector, 0)
  eighths_meet(a, b, at, sector, 1)
  eighths_meet(a, b, at, sector, 2)
  fields_meet(
    [u8(eighths_of(a, sector, 0)), u8(eighths_of(a, sector, 1)), u8(eighths_of(a, sector, 2))],
    [u8(eighths_of(b, sector, 0)), u8(eighths_of(b, sector, 1)), u8(eighths_of(b, sector, 2))],
  )
}

spec fn is_near_the_world(bounds: Bounds) -> Bool {
  every axis in 0..3 {
    -(1 << 32) <= bounds.low[axis] and bounds.high[axis] <= 1 << 32
  }
}

proof fn eighths_meet(a: Bounds, b: Bounds, at: Point, sector: Point, axis: Int) {
  require 0 <= axis < 3, sector[axis] == at[axis] >> sector_shift
  require a.low[axis] <= at[axis] <= a.high[axis], b.low[axis] <= at[axis] <= b.high[axis]
  require is_near_the_world(a), is_near_the_world(b)

  spec (ours, theirs) = (eighths_of(a, sector, axis), eighths_of(b, sector, axis))
  claim 0 <= ours < 256 and 0 <= theirs < 256 and u8(ours) & u8(theirs) != 0

  spec start = sector[axis] * sector_width
  runs_meet(
    max(a.low[axis] - start, 0) >> 2,
    min(a.high[axis] - start, sector_width - 1) >> 2,
    max(b.low[axis] - start, 0) >> 2,
    min(b.high[axis] - start, sector_width - 1) >> 2,
  )
}

proof fn runs_meet(first: Int, last: Int, other_first: Int, other_last: Int) {
  require 0 <= first <= last < 8, 0 <= other_first <= other_last < 8
  require first <= other_last, other_first <= last

  claim u8((2 << last) - (1 << first)) & u8((2 << other_last) - (1 << other_first)) != 0
}

proof fn fields_meet(a: [u8; 3], b: [u8; 3]) {
  require every axis in 0..3 { a[axis] & b[axis] != 0 }

  claim meet(
    u32(Int(a[0]) + (Int(a[1]) << 10) + (Int(a[2]) << 20)),
    u32(Int(b[0]) + (Int(b[1]) << 10) + (Int(b[2]) << 20)),
  )
}
