// What's known about one shape of a small structure. Its blocks and steps are in an atlas's lists.
import ./bounds { Bounds, Point, by_axis }
import ./workbench { PusherSet }

pub type ShapeId = u32

// A shape with up to this many pushers has a table of links, with one for each set of them.
pub const max_linked_pushers = 8

pub data Shape {
  first_part: u32,
  first_pusher: u32,
  first_load: u32,
  first_link: u32,
  // The pushers that would jam even if they were alone, and those that would move something.
  stuck: PusherSet,
  movable: PusherSet,
  hash: u32,
  part_count: u16,
  pusher_count: u8,
  widths: [u8; 3],
  // Some of its pushers share a leader. See `Atlas.leaders_of`.
  has_teams: Bool,
  // It fits in a cluster, and has no parting gap.
  is_whole: Bool,
  has_steps: Bool = false,
}

pub inline fn Shape.bounds_at(self, corner: Point) -> Bounds {
  Bounds { low: corner, high: by_axis(axis => corner[axis] + @widths[axis] - 1) }
}

pub fn Shape.all_pushers(self) -> PusherSet {
  if @pusher_count == 0 { 0 } else { u64.max_value() >> (64 - @pusher_count) }
}

pub inline fn Shape.load_size(self) -> Size { (@part_count + 63) / 64 }

pub fn Shape.link_count(self) -> Size {
  if @movable == 0 or @pusher_count > max_linked_pushers { 0 } else { Int(@movable) + 1 }
}
