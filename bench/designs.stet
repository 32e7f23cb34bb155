// Pieces that the levels are built from.
import pushers { Block, Count, Period, Placed, Position, Pusher }

pub fn block_at(x: Int, y: Int, z: Int, block: Block) -> Placed {
  Placed { at: Position(x, y, z), block }
}

// The one in README.md.
pub fn crawler(x: Int, y: Int, z: Int, shots: Count? = none) -> List<Placed> {
  frame = [(0, 1), (0, 2), (1, 2), (2, 2), (3, 2), (3, 1), (3, 0)]
  [0, 1].map(dx => block_at(x + dx, y, z, :pusher(Pusher { facing: :east, shots })))
    + frame.map(((dx, dz)) => block_at(x + dx, y, z + dz, :sticky))
}

pub fn shuttle(x: Int, z: Int, period: Period) -> List<Placed> {
  [
    block_at(x, 0, z, :pusher(Pusher { facing: :east, period })),
    block_at(x + 1, 0, z, :slippery),
    block_at(x + 3, 0, z, :pusher(Pusher { facing: :west, period })),
  ]
}

pub fn floor(x: Int, z: Int, length: Size, width: Size) -> List<Placed> {
  List.filled_by(length * width, i => block_at(x + i / width, -1, z + i % width, :slippery))
}

pub fn large_floor() -> List<Placed> { floor(0, 0, 920, 500) }
