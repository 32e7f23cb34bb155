// Records the box of space that each island has to itself, and finds the boxes near a place.
import ./bounds { Bounds, Point, ShortPoint, by_axis, narrow, widen }

pub type IslandId = u32

// Space is indexed in sectors that are 32 cells wide.
const sector_shift = 5

data Plot { low: ShortPoint = [0; 3], high: ShortPoint = [0; 3] }

inline fn Plot.bounds(self) -> Bounds { Bounds { low: widen(@low), high: widen(@high) } }

data Sector {
  // The islands whose territories reach into it.
  residents: List<IslandId> = [],
  // Whether a block of the mainland may be in it, or next to it.
  has_mainland: Bool = false,
}

pub type Territories { plots: List<Plot>, sectors: Map<ShortPoint, Sector> }

pub fn Territories.new() -> Territories { Territories { plots: [], sectors: Map() } }

// After a release, this is still the last territory that the island had.
pub inline fn Territories.of(self, id: IslandId) -> Bounds { @plots[id].bounds() }

pub fn Territories.assign(edit self, id: IslandId, bounds: Bounds) {
  @plots.grow_to(id + 1, Plot {})
  @plots[id] = Plot { low: narrow(bounds.low), high: narrow(bounds.high) }
  bounds.each_cube(
    sector_shift,
    at => @sectors.get_or_insert(narrow(at), Sector {}).residents.push(id),
  )
}

pub fn Territories.release(edit self, id: IslandId) {
  @of(id).each_cube(sector_shift, at => {
    edit sector = @sectors[narrow(at)]
    sector.residents.swap_remove(sector.residents.find(id) else panic("it was assigned"))
    if sector.residents.is_empty() and not sector.has_mainland { @sectors.swap_remove(narrow(at)) }
  })
}

// Takes the old id and the new one of every island that has a territory.
pub fn Territories.renumber(edit self, changes: [(IslandId, IslandId)]) {
  var new_ids = List.filled(@plots.size, u32(0))
  before = @plots.take()
  for (old_id, id) in changes {
    new_ids[old_id] = id
    @plots.grow_to(id + 1, Plot {})
    @plots[id] = before[old_id]
  }

  for _, edit sector in @sectors {
    for edit id in sector.residents { id = new_ids[id] }
  }
}

pub fn Territories.owner_of(self, at: Point) -> IslandId? {
  sector = try @sectors.get(narrow(by_axis(axis => at[axis] >> sector_shift)))
  try sector.residents.first_where(id => @of(id).holds(Bounds.of_cell(at)))
}

// Lists the islands whose territories overlap a box. Returns whether the mainland may do so too.
pub fn Territories.survey(self, bounds: Bounds, edit found: List<IslandId>) -> Bool {
  var has_mainland = false
  found.clear()
  bounds.each_cube(sector_shift, at => {
    sector = @sectors.get(narrow(at)) else return
    has_mainland = has_mainland or sector.has_mainland
    add_overlapping(@plots, sector.residents, bounds, edit found)
  })

  has_mainland
}

// Notes that the mainland reaches into a box, and lists the islands whose territories overlap it.
pub fn Territories.add_mainland(edit self, bounds: Bounds, edit found: List<IslandId>) {
  found.clear()
  bounds.each_cube(sector_shift, at => {
    edit sector = @sectors.get_or_insert(narrow(at), Sector {})
    sector.has_mainland = true
    add_overlapping(@plots, sector.residents, bounds, edit found)
  })
}

pub fn Territories.forget_mainland(edit self) {
  @sectors.retain((_, sector) => not sector.residents.is_empty())
  for _, edit sector in @sectors { sector.has_mainland = false }
}

inline fn add_overlapping(
  plots: [Plot],
  ids: [IslandId],
  bounds: Bounds,
  edit found: List<IslandId>,
) {
  for id in ids {
    if plots[id].bounds().overlaps(bounds) { found.push_unique(id) }
  }
}
