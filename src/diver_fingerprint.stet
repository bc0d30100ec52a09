// How a diver recognizes a layout that's as good as one that it has tried.
part of diver

// There's a salt for each word of the allowed and safe sets, and of a need's two.
const salts: List<Slab> = random_slabs(7 * max_slabs)

fn random_slabs(count: Size) -> List<Slab> {
  var found = List.filled(count, [u64(0); 8])
  for i, edit slab in found {
    for k in 0..8 { slab[k] = salt_of(-1 - 8 * i - k) }
  }

  found
}

// This is SplitMix64.
inline fn salt_of(number: Int) -> u64 {
  var mixed = (u64.wrap(number) +% 0x1234_5678) *% 0x9e37_79b9_7f4a_7c15
  mixed = (mixed ^ (mixed >> 30)) *% 0xbf58_476d_1ce4_e5b9
  mixed = (mixed ^ (mixed >> 27)) *% 0x94d0_49bb_1331_11eb
  mixed ^ (mixed >> 31)
}

inline fn digest_slab(edit digest: Digest, slab: Slab, salt: Slab) {
  for k in 0..4 {
    digest.add(slab[2 * k] +% salt[2 * k], slab[2 * k + 1] +% salt[2 * k + 1])
  }
}

// Sums up all that the search from a layout depends on. That's its effect on the spots that are
// still allowed, so layouts that differ only behind their outline have the same fingerprint.
inline fn Diver.fingerprint(
  self,
  rules: Rules,
  tally: Tally,
  start: Int,
  allowed: Int,
  width: Int,
) -> Fingerprint {
  var whole = Digest {}, gaps = 0
  for direction in 0..4 {
    is_reached = (tally.walls >> direction) & 1 == 1
    gaps = 64 * gaps + if is_reached { 0 } else { 1 + gap_to_edge(tally.covers, direction) }
  }

  // The salts of these single words are far from those of the slabs.
  whole.add(u64(gaps) +% salt_of(-1 << 20), tally.scarce +% salt_of(-2 << 20))
  if rules.quota is not none and tally.is_joined {
    spent = (((tally.cost >> piece_shift) << 40) + (tally.spent.upright << 20)) + tally.spent.level
    whole.add(tally.lines +% salt_of(-3 << 20), tally.covers +% salt_of(-4 << 20))
    whole.add(u64(spent) +% salt_of(-5 << 20), salt_of(-6 << 20))
  }

  for i in 0..width {
    open = @sets.slabs[allowed + i]
    if width > max_tabled_width and slabs.is_empty(open) { continue }
    digest_slab(edit whole, open, salts[7 * i])
    for direction in 0..4 {
      safe = @sets.slabs[allowed + (safe_sets + direction) * width + i]
      digest_slab(edit whole, slabs.both(safe, open), salts[7 * i + 1 + direction])
    }
  }

  for need in @needs[start..] {
    var part = Digest { low: u64(need.direction) }
    for i in 0..width {
      open = @sets.slabs[allowed + i]
      safe = @sets.slabs[allowed + (safe_sets + need.direction) * width + i]
      leaning = slabs.without(@sets.slabs[need.dependents(width) + i], safe)
      ways = @sets.slabs[need.ways + i]
      if width > 1 and slabs.is_empty(slabs.both(slabs.either(ways, leaning), open)) { continue }
      digest_slab(edit part, slabs.both(ways, open), salts[7 * i + 5])
      digest_slab(edit part, slabs.both(leaning, open), salts[7 * i + 6])
    }

    whole.absorb(part)
  }

  whole.fingerprint()
}
