// Finds a shape by its hash. Unlike a Map it holds no keys, so a shape's blocks are only kept once.
import ./blocks { Count }
import ./parts { Part }
import ./shapes { Shape, ShapeId }

const no_shape: ShapeId = u32.max_value()

data Slot { hash: u32 = 0, shape: ShapeId = no_shape }

// An open hash table, whose size is a power of two and which is at most half full.
pub type ShapeIndex { slots: List<Slot> }

pub fn ShapeIndex.new() -> ShapeIndex { ShapeIndex { slots: [Slot {}, Slot {}] } }

// Shapes can share a hash, so `is_wanted` is asked about each that has this one.
pub inline fn ShapeIndex.find(self, hash: u32, is_wanted: fn(ShapeId) -> Bool) -> ShapeId? {
  var index = @wrapped(hash)
  while @slots[index].shape != no_shape {
    slot = @slots[index]
    if slot.hash == hash and is_wanted(slot.shape) { return slot.shape }
    index = @wrapped(index + 1)
  }

  none
}

// Adds the last of a list of shapes. It has to have the others already.
pub inline fn ShapeIndex.add_last(edit self, all: [Shape]) {
  if 2 * all.size > @slots.size { return @rebuild(all) }
  @insert(Slot { hash: all[all.size - 1].hash, shape: u32(all.size - 1) })
}

// Forgets what it had, and adds every shape.
pub fn ShapeIndex.rebuild(edit self, all: [Shape]) {
  @slots.fill(Slot {})
  @slots.grow_to(2 << all.size.bit_width(), Slot {})
  for id, shape in all { @insert(Slot { hash: shape.hash, shape: u32(id) }) }
}

inline fn ShapeIndex.insert(edit self, slot: Slot) {
  var index = @wrapped(slot.hash)
  while @slots[index].shape != no_shape { index = @wrapped(index + 1) }
  @slots[index] = slot
}

inline fn ShapeIndex.wrapped(self, n: Int) -> Int { n & (@slots.size - 1) }

// The factor is 2^64 over the golden ratio.
pub fn hash_of(all: [Part], strengths: [Count]) -> u32 {
  factor = u64(0x9e37_79b9_7f4a_7c15)
  var hash: u64 = 0
  for part in all { hash = (hash.rotate_left(23) ^ u64(part)) *% factor }
  for strength in strengths { hash = (hash.rotate_left(23) ^ u64(strength)) *% factor }
  u32(hash >> 32)
}
