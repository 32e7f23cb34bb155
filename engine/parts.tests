import ./bounds { by_axis, position_at }
import ./masks { cell_of }

test "a part's cell is that of its position" (at: [u8; 3], block: Block) {
  point = by_axis(axis => at[axis])
  part = part_of(point, block)
  expect point_in(part) == point and cell_in(part) == cell_of(position_at(point))
}

type Layer = Int where 0 <= it < 80

test "a gap is found just when a run of layers is empty" (others: List<Layer>, thickness: u8) {
  axis = each(0..3)
  layers = Set.of([0] + others).keys().sorted()
  least = 1 + thickness % 8
  all = layers.map(layer => part_of(by_axis(other => layer * Int(other == axis)), :sticky))
  widths = by_axis(other => bounds_of(all).width(other))
  above = layers.first_where(
    layer => layer > 0 and layers.all(other => not (layer - least <= other < layer))
  )
  expect find_gap(all, widths, least) == above.map(layer => Gap { axis, above: layer })
}
