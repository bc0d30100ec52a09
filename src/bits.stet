// Rows of bits of any length, and sparse patterns that are laid over them.

// A bit set. Bit i is in word i / 64.
pub data Bits { words: List<u64> }

pub fn Bits.new(size: Size) -> Bits { Bits { words: List.filled(size.ceil_div(64), u64(0)) } }

pub inline fn Bits.has(self, i: Int) -> Bool { (@words[i >> 6] >> (i & 63)) & 1 == 1 }

pub inline fn Bits.add(edit self, i: Int) { @words[i >> 6] |= u64(1) << (i & 63) }

pub inline fn Bits.remove(edit self, i: Int) { @words[i >> 6] &= ~(u64(1) << (i & 63)) }

pub fn Bits.members(self) -> List<Int> {
  var found = List<Int>()
  for index, word in @words { each_bit(index, word, i => found.push(i)) }
  found
}

// Calls visit with the position of each set bit of the word at an index.
pub inline fn each_bit(index: Int, word: u64, visit: fn(Int)) {
  var left = word
  while left != 0 {
    visit(64 * index + left.trailing_zeros())
    left &= left - 1
  }
}

// Up to 64 bits of a mask, which start at an offset from its origin.
data Chunk { offset: Int, bits: u64 }

// A pattern that can be shifted to any bit. Most pieces in a small tray take just one chunk. The
// Bits that it's used on need a spare word at the end.
pub type Mask { chunks: List<Chunk> }

pub fn Mask.of(offsets: [Int]) -> Mask {
  var chunks = List<Chunk>()
  for offset in offsets.sorted() {
    if edit chunks.last() is some(chunk) and offset - chunk.offset < 64 {
      chunk.bits |= u64(1) << (offset - chunk.offset)
    } else {
      chunks.push(Chunk { offset, bits: 1 })
    }
  }

  Mask { chunks }
}

// The shift-and-intersect test: does the mask, shifted to this origin, meet a set bit?
pub inline fn Bits.meets(self, mask: Mask, origin: Int) -> Bool {
  var common: u64 = 0
  for chunk in mask.chunks {
    at = origin + chunk.offset
    (low, high) = shift_across(chunk.bits, at & 63)
    common |= (@words[at >> 6] & low) | (@words[(at >> 6) + 1] & high)
  }

  common != 0
}

// Sets the bits under the mask.
pub inline fn Bits.add_all(edit self, mask: Mask, origin: Int) {
  for chunk in mask.chunks {
    at = origin + chunk.offset
    (low, high) = shift_across(chunk.bits, at & 63)
    @words[at >> 6] |= low
    @words[(at >> 6) + 1] |= high
  }
}

// Flips the bits under the mask, which puts a piece down or picks it up again.
pub inline fn Bits.toggle(edit self, mask: Mask, origin: Int) {
  for chunk in mask.chunks {
    at = origin + chunk.offset
    (low, high) = shift_across(chunk.bits, at & 63)
    @words[at >> 6] ^= low
    @words[(at >> 6) + 1] ^= high
  }
}

// Shifts a word left, and returns the bits that stay in it and those that spill into the next.
inline fn shift_across(bits: u64, count: Int) -> (u64, u64) {
  require 0 <= count < 64

  (bits <<% count, (bits >> 1) >> (63 - count))
}

pub data Word { index: Int, bits: u64 }

// A pattern that's only ever moved by whole words, so it needs no shifts. It lists just the words
// that have a bit set, and an index may be negative.
pub data Stencil { words: List<Word> }

// Adds an offset, which has to be past all the others.
pub inline fn Stencil.push(edit self, offset: Int) {
  bit = u64(1) << (offset & 63)
  if edit @words.last() is some(word) and word.index == offset >> 6 {
    word.bits |= bit
  } else {
    @words.push(Word { index: offset >> 6, bits: bit })
  }
}

// Returns a stencil of the set's members, with `shift` added to each.
pub fn Bits.stencil(self, shift: Int) -> Stencil {
  var words = List<Word>(), carried: u64 = 0
  for i in 0..=@words.size {
    (low, high) = shift_across(@words.get(i) else 0, shift & 63)
    if low | carried != 0 {
      words.push(Word { index: i + (shift >> 6), bits: low | carried })
    }

    carried = high
  }

  Stencil { words }
}
