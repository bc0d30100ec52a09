fn key_of(number: u8) -> Fingerprint { Digest { low: u64(number), high: 1 }.fingerprint() }

test "a memo never reports more than was recorded" (records: List<(u8, u16)>, is_tiny: Bool) {
  var shared = Memo.new(if is_tiny { 2 } else { 1024 }), own = Memo.new(), most = Map<u8, Int>()
  for i, (number, budget) in records {
    own.record(key_of(number), u32(budget) + 1)
    most[number] = max(most.get(number) else 0, Int(budget) + 1)
    expect own.failed_budget(key_of(number)) > Int(budget)
    if i % 5 == 4 { shared.drain(edit own) }
  }

  shared.drain(edit own)
  for number in 0..=255 {
    expect shared.failed_budget(key_of(u8(number))) <= (most.get(u8(number)) else 0)
    expect own.failed_budget(key_of(u8(number))) == 0
  }
}

test "a memo keeps nearly everything as it grows" {
  var memo = Memo.new()
  for number in 0..=255 { memo.record(key_of(u8(number)), 7) }
  expect List.filled_by(256, i => memo.failed_budget(key_of(u8(i)))).count(it => it == 7) > 220
}
