// There are 16 banks, and each stays busy for 8 cycles.

// Reserves a row whose elements could all enter at `earliest`, and returns when they do.
fn Banks.entries_of(edit self, indexes: [Int], active: u64, earliest: Int) -> List<Int> {
  var access = IndexedAccess { base: 0, indexes: [0; 64], active }, entries = [earliest; 64]
  access.indexes[..indexes.size].copy_from(indexes)
  @reserve_each(access, indexes.size, edit entries)
  copy entries[..indexes.size]
}

fn alone(indexes: List<Int>, active: u64) -> List<Int> {
  var banks = Banks.new(16, 8)
  banks.entries_of(indexes, active, 0)
}

test alone {
  [3, 2, 1, 0], 0b1111   => [0, 1, 2, 3]
  [0, 16, 1, 2], 0b1111  => [0, 8, 9, 10]
  [5, 5, 5], 0b111       => [0, 8, 16]
  [0, 1, 16, 17], 0b1111 => [0, 1, 8, 9]
  [0, 0, -1, 0], 0b1001  => [0, 1, 2, 8]
  [0, 0], 0b10           => [0, 1]
}

test "indexed and strided rows wait for each other's banks" {
  var banks = Banks.new(16, 8)
  row = Access { base: 0, stride: 1 }
  expect banks.reserve(row, 4, Span { first: 0, last: 3 }) == Span { first: 0, last: 3 }
  expect banks.entries_of([3, 2, 1, 0], 0b1111, 4) == [11, 12, 13, 14]
  expect banks.reserve(row, 4, Span { first: 15, last: 18 }) == Span { first: 22, last: 25 }
}
