// A specimen is a copy of one contraption. It's only a few words, since all those that are taken
// from a world at one time share a copy of its atlas.
import ./atlas { Atlas }
import ./blocks { Block, Count, Timer }
import ./bounds { ShortPoint, widen }
import ./clocks { Timers }
import ./clusters { Cluster }
import ./fates { Fate }
import ./forecasts { forecast }
import ./grid { Grid }
import ./shapes { ShapeId }
import ./space { Position }

pub data Specimen { known: Frozen<Atlas>, shape: ShapeId, corner: ShortPoint, timers: Timers }

pub fn Specimen.block_count(self) -> Size { @known.shapes[@shape].part_count }

pub fn Specimen.get(self, at: Position) -> Block? {
  @known.get(@shape, widen(@corner), at, rank => @timers.at(rank))
}

pub fn Specimen.to_cluster(self) -> Cluster {
  timers = List.filled_by(@known.shapes[@shape].pusher_count, rank => @timers.at(rank))
  @known.cluster_of(@shape, widen(@corner), timers)
}

pub fn Specimen.to_grid(self) -> Grid {
  var plain = Grid {}
  @to_cluster().each_block(each => plain.put(each))
  plain
}

pub fn Specimen.fate(self, max_ticks: Count) -> Fate {
  // A block moves one cell in a tick at most, so the edge of the world can't matter for this long.
  horizon = min(max_ticks, @known.shapes[@shape].bounds_at(widen(@corner)).room_to_edge())
  found = match @timers {
    :short(clock) => forecast(@known.value, @shape, clock, horizon)
    :long(clock) => forecast(@known.value, @shape, clock.value, horizon)
  }

  if found is some(fate) and (horizon == max_ticks or fate is not :unknown) { return fate }
  fates.find_fate(@to_grid(), max_ticks)
}
