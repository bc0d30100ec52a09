// Bit sets that are all the same size, side by side in one list, for vector instructions to work
// on.
//
// A set is named by the position of its first slab. Each operation is told the `width` of a set in
// slabs, so that a caller who passes a literal gets code with no loop.
import ./bits

pub type Slab = [u64; 8]

pub const slab_bits = 512

pub inline fn both(a: Slab, b: Slab) -> Slab {
  var out = [u64(0); 8]
  for k in 0..8 { out[k] = a[k] & b[k] }
  out
}

pub inline fn either(a: Slab, b: Slab) -> Slab {
  var out = [u64(0); 8]
  for k in 0..8 { out[k] = a[k] | b[k] }
  out
}

pub inline fn without(a: Slab, b: Slab) -> Slab {
  var out = [u64(0); 8]
  for k in 0..8 { out[k] = a[k] & ~b[k] }
  out
}

pub inline fn is_empty(slab: Slab) -> Bool {
  var found: u64 = 0
  for k in 0..8 { found |= slab[k] }
  found == 0
}

// The sum wraps only so that it stays in a vector.
pub inline fn size_of(slab: Slab) -> Int {
  var total: u64 = 0
  for k in 0..8 { total +%= u64(slab[k].count_ones()) }
  Int.wrap(total)
}

// Returns a bit for each word that isn't zero.
pub inline fn used_words(slab: Slab) -> u32 {
  var found: u32 = 0
  for k in 0..8 {
    found |= if slab[k] != 0 { u32(1) << k } else { 0 }
  }

  found
}

pub data Sets { slabs: List<Slab> = [] }

// Adds empty sets with this many slabs in all, and returns the first.
pub fn Sets.grow(edit self, count: Size) -> Int {
  @slabs.grow_by(count, [0; 8])
  @slabs.size - count
}

pub inline fn Sets.has(self, set: Int, i: Int) -> Bool {
  (@slabs[set + (i >> 9)][(i >> 6) & 7] >> (i & 63)) & 1 == 1
}

pub inline fn Sets.add(edit self, set: Int, i: Int) {
  @slabs[set + (i >> 9)][(i >> 6) & 7] |= u64(1) << (i & 63)
}

pub inline fn Sets.remove(edit self, set: Int, i: Int) {
  @slabs[set + (i >> 9)][(i >> 6) & 7] &= ~(u64(1) << (i & 63))
}

pub inline fn Sets.clear(edit self, set: Int, width: Int) {
  for i in 0..width { @slabs[set + i] = [0; 8] }
}

pub inline fn Sets.assign(edit self, set: Int, other: Int, width: Int) {
  for i in 0..width { @slabs[set + i] = @slabs[other + i] }
}

pub inline fn Sets.add_all(edit self, set: Int, other: Int, width: Int) {
  for i in 0..width { @slabs[set + i] = either(@slabs[set + i], @slabs[other + i]) }
}

pub inline fn Sets.keep_only(edit self, set: Int, other: Int, width: Int) {
  for i in 0..width { @slabs[set + i] = both(@slabs[set + i], @slabs[other + i]) }
}

pub inline fn Sets.remove_all(edit self, set: Int, others: Sets, other: Int, width: Int) {
  for i in 0..width {
    @slabs[set + i] = without(@slabs[set + i], others.slabs[other + i])
  }
}

// Adds the members that `a` and `b` have in common.
pub inline fn Sets.add_common(edit self, set: Int, a: Int, b: Int, width: Int) {
  for i in 0..width {
    @slabs[set + i] = either(@slabs[set + i], both(@slabs[a + i], @slabs[b + i]))
  }
}

// Does a set have a member in common with one of `others`, which may be these same sets?
pub inline fn Sets.meets(self, set: Int, others: Sets, other: Int, width: Int) -> Bool {
  var common = [u64(0); 8]
  for i in 0..width {
    common = either(common, both(@slabs[set + i], others.slabs[other + i]))
  }

  used_words(common) != 0
}

// The sums wrap only so that they stay in vectors. They can't be more than a set has bits.
pub inline fn Sets.count_common(self, a: Int, b: Int, width: Int) -> Int {
  var counts = [u64(0); 8], total: u64 = 0
  for i in 0..width {
    common = both(@slabs[a + i], @slabs[b + i])
    for k in 0..8 { counts[k] +%= u64(common[k].count_ones()) }
  }

  for k in 0..8 { total +%= counts[k] }
  Int.wrap(total)
}

pub inline fn Sets.first_common(self, a: Int, b: Int, width: Int) -> Int? {
  for i in 0..width {
    used = used_words(both(@slabs[a + i], @slabs[b + i]))
    if used == 0 { continue }
    k = used.trailing_zeros() & 7
    return slab_bits * i + 64 * k + (@slabs[a + i][k] & @slabs[b + i][k]).trailing_zeros()
  }

  none
}

// Visits the members in common, in order.
pub inline fn Sets.each_common(self, a: Int, b: Int, width: Int, visit: fn(Int)) {
  for i in 0..width {
    var used = used_words(both(@slabs[a + i], @slabs[b + i]))
    while used != 0 {
      k = used.trailing_zeros() & 7
      used &= used - 1
      bits.each_bit(8 * i + k, @slabs[a + i][k] & @slabs[b + i][k], visit)
    }
  }
}
