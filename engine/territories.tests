type Near = Int where -70 <= it <= 70

data Area { at: [Near; 3], radius: u8 }

fn Area.bounds(self) -> Bounds {
  Bounds.of_cell(by_axis(axis => @at[axis])).grown(@radius % 40)
}

test "a survey finds what comparing every territory does" (areas: List<(Area, Bool)>, query: Area) {
  var territories = Territories.new(), expected = List<IslandId>(), found = List<IslandId>()
  for id, (area, _) in areas { territories.assign(u32(id), area.bounds()) }
  for id, (area, is_kept) in areas {
    if not is_kept { territories.release(u32(id)) }
    if is_kept and area.bounds().overlaps(query.bounds()) { expected.push(u32(id)) }
  }

  territories.survey(query.bounds(), edit found)
  expect not territories.may_have_mainland(query.bounds()) and found.sorted() == expected
  center = Bounds.of_cell(by_axis(axis => query.at[axis]))
  expect (territories.owner_of(center.low) is not none)
    == expected.any(id => territories.of(id).holds(center))
}

test "the mainland is remembered until it's forgotten, and released territories aren't" (
  area: Area,
) {
  var territories = Territories.new()
  territories.assign(3, area.bounds())
  territories.add_mainland(area.bounds())
  territories.release(3)
  expect territories.may_have_mainland(Bounds.of_cell(area.bounds().high))
  territories.age_mainland()
  expect territories.may_have_mainland(Bounds.of_cell(area.bounds().high))
  territories.age_mainland()
  expect not territories.may_have_mainland(area.bounds())
  territories.add_mainland(area.bounds())
  territories.forget_mainland()
  expect not territories.may_have_mainland(area.bounds())
  territories.age_mainland()
  expect not territories.may_have_mainland(area.bounds())
  expect territories.buckets.all(bucket => bucket.is_empty())
}
