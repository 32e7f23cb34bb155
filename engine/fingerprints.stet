// A hash of a grid's state that's the same wherever in the world the blocks are. It's kept up to
// date from what each tick moved, so blocks that stand still cost nothing.
//
// Each block adds a number for its kind, times the weight of its cell. Moving everything multiplies
// every weight by one factor, which is cancelled by counting from the blocks' mean position.
import ./blocks { Pusher }
import ./bounds { Point, by_axis, point_of }
import ./carrying { Cargo }
import ./grid { Grid, Mounted }
import ./masks { Mask, each_cell, position_of }
import ./matter { Matter }
import ./space { Direction }

pub type Fingerprinter {
  // This leaves out the pushers' settings, which change on every tick.
  matter_sum: u64,
  // The sum of the blocks' positions.
  pub readonly position_sum: Point,
}

pub fn Fingerprinter.of(grid: Grid) -> Fingerprinter {
  var matter_sum: u64 = 0, position_sum: Point = [0; 3]
  for brick in grid.bricks {
    matter_sum = matter_sum +% sum_of(brick.matter) *% weight_of(point_of(brick.corner))
    each_cell(brick.matter.solid, cell => {
      at = point_of(position_of(brick.corner, cell))
      position_sum = by_axis(axis => position_sum[axis] + at[axis])
    })
  }

  Fingerprinter { matter_sum, position_sum }
}

// Catches up with the tick that the grid has just run. A brick that the cargo left may have been
// freed, but it hasn't been used again, so it still has its corner.
pub fn Fingerprinter.follow(edit self, grid: Grid, cargo: [Cargo]) {
  for Cargo { matter, brick, direction } in cargo {
    before = sum_of(matter) *% weight_of(point_of(grid.bricks[brick].corner))
    @matter_sum = @matter_sum -% before +% before *% step_weights[Int(direction)]
    step = [direction.dx, direction.dy, direction.dz]
    @position_sum = by_axis(axis => @position_sum[axis] + step[axis] * matter.solid.count_ones())
  }
}

// The grid has to be the one that it has followed, and to have a block.
pub fn Fingerprinter.read(self, grid: Grid) -> u64 {
  var sum = @matter_sum
  for Mounted { pusher, brick, cell } in grid.pushers {
    weight = weight_of(point_of(grid.bricks[brick].corner)) *% cell_weights[cell]
    sum = sum +% hash_of(pusher) *% weight
  }

  sum *% weight_of(by_axis(axis => -@position_sum[axis].floor_div(grid.block_count)))
}

// The factors here and in `weight_of` are arbitrary odd numbers.
inline fn sum_of(matter: Matter) -> u64 {
  weigh(matter.solid)
    +% weigh(matter.sticky) *% 0xbf58_476d_1ce4_e5b9
    +% weigh(matter.anchors()) *% 0x94d0_49bb_1331_11eb
}

inline fn weigh(cells: Mask) -> u64 {
  var sum: u64 = 0
  each_cell(cells, cell => { sum = sum +% cell_weights[cell] })
  sum
}

// The weight of a sum of two points is the product of their weights. It's a power of `base`, whose
// exponent may wrap because an odd number to the power of 2^64 is 1.
inline fn weight_of(at: Point) -> u64 {
  exponent = u64.wrap(at[0]) *% 0x9e37_79b9_7f4a_7c15
    +% u64.wrap(at[1]) *% 0xc2b2_ae3d_27d4_eb4f
    +% u64.wrap(at[2]) *% 0x1656_67b1_9e37_79f9
  var weight: u64 = 1
  for place in 0..8 {
    weight = weight *% powers[place][(exponent >> (8 * place)) & 0xff]
  }

  weight
}

// It's 5 modulo 8, so that its powers take as long as any to come round.
const base: u64 = 0x5851_f42d_4c95_7f2d

// For each byte of an exponent, the factor that each of its values gives.
const powers: [[u64; 256]; 8] = table_of_powers()

fn table_of_powers() -> [[u64; 256]; 8] {
  var rows = [[u64(1); 256]; 8], factor = base
  for edit row in rows {
    for digit in 1..256 { row[digit] = row[digit - 1] *% factor }
    factor = row[255] *% factor
  }

  rows
}

const cell_weights: List<u64> = List.filled_by(64, n => weight_of([n / 16, n / 4 % 4, n % 4]))
const step_weights: List<u64> = Direction.all.map(way => weight_of([way.dx, way.dy, way.dz]))

inline fn hash_of(pusher: Pusher) -> u64 {
  Pusher { facing, period, delay, strength, shots } = pusher
  hash = mix(mix(mix(mix(0, 1 + Int(facing)), period), delay), strength)
  if shots is some(left) { mix(hash, left) } else { hash }
}

// The factor is 2^64 over the golden ratio.
inline fn mix(hash: u64, n: Int) -> u64 {
  factor = u64(0x9e37_79b9_7f4a_7c15)
  key = hash ^ u64.wrap(n)
  (key *% factor) ^ key.mul_high(factor)
}
