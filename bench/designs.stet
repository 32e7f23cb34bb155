// Pieces that the levels are built from.
import pushers { Block, Count, Period, Placed, Position, Pusher }

pub fn block_at(x: Int, y: Int, z: Int, block: Block) -> Placed {
  Placed { at: Position(x, y, z), block }
}

// The order in which a crawler's blocks are listed. A level keeps its own, because the order of
// placing affects its times.
pub type Order = pushers_first | frame_first

// The one in README.md.
pub fn crawler(
  x: Int,
  y: Int,
  z: Int,
  shots: Count? = none,
  period: Period = 1,
  order: Order = :pushers_first,
) -> List<Placed> {
  pusher = Pusher { facing: :east, period, shots }
  crawler_with(x, y, z, pusher, pusher, order)
}

// The same, with pushers that may differ.
pub fn crawler_with(
  x: Int,
  y: Int,
  z: Int,
  rear: Pusher,
  front: Pusher,
  order: Order,
) -> List<Placed> {
  pushers: List<Placed> = [block_at(x, y, z, :pusher(rear)), block_at(x + 1, y, z, :pusher(front))]
  cells = [(0, 1), (0, 2), (1, 2), (2, 2), (3, 2), (3, 1), (3, 0)]
  frame = cells.map(((dx, dz)) => block_at(x + dx, y, z + dz, :sticky))
  match order {
    :pushers_first => pushers + frame
    :frame_first => frame + pushers
  }
}

pub fn shuttle(x: Int, z: Int, period: Period) -> List<Placed> {
  [
    block_at(x, 0, z, :pusher(Pusher { facing: :east, period })),
    block_at(x + 1, 0, z, :slippery),
    block_at(x + 3, 0, z, :pusher(Pusher { facing: :west, period })),
  ]
}

pub fn floor(x: Int, z: Int, length: Size, width: Size) -> List<Placed> {
  List.filled_by(length * width, i => block_at(x + i / width, -1, z + i % width, :slippery))
}

pub fn large_floor() -> List<Placed> { floor(0, 0, 920, 500) }
