import ../tests/scenes { crawler, drawn, grid_of, shifted }

// Everything that a tick can add to. The tags have an entry for each brick.
fn Watch.entry_count(self) -> Size {
  @grid.bricks.size
    + @stops.size
    + @work.attempts.pieces.size
    + @web.lumps.size
    + @web.links.size
    + @web.unfinished.size
    + @web.path.size
    + @web.seeds.size
}

test "a long watch keeps no more than a short one, as machines crawl, shuttle and jam" {
  others = drawn([">o.<", "", ">o.o<", "", ">#A", ">#A", "", ">#", "##"])
  var watch = Watch.new(grid_of(crawler() + shifted(others, 0, 2, 0)))
  counts = List.filled_by(5000, _ => {
    watch.tick()
    watch.entry_count()
  })

  expect counts.max() == counts[..200].max()
}
