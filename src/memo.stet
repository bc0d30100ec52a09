// Remembers layouts that can't be finished within some budget, by their fingerprints. It's only a
// cache, so it may forget any of them.

// Two different layouts share these 96 bits by chance alone.
pub data Fingerprint { tag: u64, check: u32 }

// Sums products of the words that it's given, each offset by a random salt. This is the NH hash,
// for which two inputs have the same sum for only one set of salts in 2^64, at the very worst.
pub data Digest { low: u64 = 0, high: u64 = 0 }

pub inline fn Digest.add(edit self, a: u64, b: u64) {
  @low +%= a *% b
  @high +%= a.mul_high(b)
}

// Adds another digest, in such a way that the order of several doesn't matter.
pub inline fn Digest.absorb(edit self, other: Digest) {
  @low +%= fold(other.low ^ 0x243f_6a88_85a3_08d3, other.high ^ 0x1319_8a2e_0370_7344)
  @high +%= fold(other.low ^ 0xa409_3822_299f_31d0, other.high ^ 0x082e_fa98_ec4e_6c89)
}

pub inline fn Digest.fingerprint(self) -> Fingerprint {
  var mixed = Digest {}
  mixed.absorb(self)
  Fingerprint { tag: mixed.low, check: u32.wrap(mixed.high) }
}

inline fn fold(a: u64, b: u64) -> u64 { (a *% b) ^ a.mul_high(b) }

// An entry that's not in use has a budget of 0.
data Entry { tag: u64 = 0, check: u32 = 0, budget: u32 = 0 }

// This is the size of a cache line.
type Bucket = [Entry; 4]

// It stops growing at 128 MB.
const default_max_buckets = 1 << 21

// It may always grow to 2 MB.
const least_max_buckets = 1 << 15

pub type Memo { buckets: List<Bucket>, count: Int = 0, max_buckets: Int }

pub fn Memo.new(max_buckets: Int = default_max_buckets) -> Memo {
  Memo { buckets: [[Entry {}; 4]], max_buckets }
}

pub fn Memo.stop_growing(edit self) { @max_buckets = max(@buckets.size, least_max_buckets) }

inline fn Memo.index(self, tag: u64) -> Int { Int(tag.mul_high(u64(@buckets.size))) }

// Returns a budget that's known to be too small, which is 0 if nothing is known.
pub inline fn Memo.failed_budget(self, key: Fingerprint) -> Int {
  var budget: u32 = 0
  for entry in @buckets[@index(key.tag)] {
    if (entry.tag == key.tag) & (entry.check == key.check) { budget = entry.budget }
  }

  budget
}

pub fn Memo.record(edit self, key: Fingerprint, budget: u32) {
  @reserve(1)
  @put(Entry { tag: key.tag, check: key.check, budget })
}

// A full bucket loses its smallest budget, which took the least work to find.
inline fn Memo.put(edit self, entry: Entry) {
  edit bucket = @buckets[@index(entry.tag)]
  var weakest = 0
  for i in 0..4 {
    if bucket[i].tag == entry.tag and bucket[i].check == entry.check {
      bucket[i].budget = max(bucket[i].budget, entry.budget)
      return
    }

    if bucket[i].budget < bucket[weakest].budget { weakest = i }
  }

  @count += Int(bucket[weakest].budget == 0)
  bucket[weakest] = entry
}

inline fn Memo.reserve(edit self, extra: Int) {
  while @count + extra > 3 * @buckets.size and @buckets.size < @max_buckets { @double() }
}

// Each bucket's entries go to two that are side by side, so working backward moves them in place.
fn Memo.double(edit self) {
  size = @buckets.size
  @buckets.grow_by(size, [Entry {}; 4])
  @count = 0
  for i in reverse 0..size {
    for entry in replace(edit @buckets[i], [Entry {}; 4]) {
      if entry.budget > 0 { @put(entry) }
    }
  }
}

// Moves all that another memo knows into this one.
pub fn Memo.drain(edit self, edit other: Memo) {
  if other.count == 0 { return }

  @reserve(other.count)
  for bucket in other.buckets {
    for entry in bucket { @buckets.prefetch(@index(entry.tag)) }
  }

  for edit bucket in other.buckets {
    for entry in replace(edit bucket, [Entry {}; 4]) {
      if entry.budget > 0 { @put(entry) }
    }
  }

  other.count = 0
}
