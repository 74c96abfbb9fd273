// Work on whole rows. `active` has a bit for each element that's within the length and not masked
// off, with element 0 in the lowest. No other element is changed, and no other can fault.

import masks { bitmask_x16 }

pub const max_length = 64

pub type Length = Int where 0 <= it <= max_length
pub type Element = Int where 0 <= it < max_length
pub type Row = [Int; max_length]

pub const indexes: Row = row_of(element => element)

pub const all_elements = u64.max_value()

pub inline fn has(bits: u64, element: Element) -> Bool { (bits >> element) & 1 == 1 }

pub inline fn first_elements(length: Length) -> u64 {
  claim every element in 0..max_length { has(result, element) == (element < length) }

  if length == max_length { all_elements } else { (u64(1) << length) - 1 }
}

// Loops of eight are unrolled, so the row stays in the host's registers.
pub inline fn row_of(value_at: fn(Element) -> Int) -> Row {
  var row = [0; max_length]
  for group in 0..8 {
    for i in 0..8 { row[8 * group + i] = value_at(8 * group + i) }
  }

  row
}

// For words, this compiles to half the instructions that bitmask_x64 does.
pub inline fn bits_of(is_on: fn(Element) -> Bool) -> u64 {
  u64(bitmask_x16(i => is_on(i)))
    | u64(bitmask_x16(i => is_on(16 + i))) << 16
    | u64(bitmask_x16(i => is_on(32 + i))) << 32
    | u64(bitmask_x16(i => is_on(48 + i))) << 48
}

pub inline fn merge(edit to: Row, from: Row, active: u64) {
  claim every element in 0..max_length {
    to[element] == if has(active, element) { from[element] } else { (old to)[element] }
  }

  if active == all_elements {
    to = from
    return
  }

  for element in 0..max_length {
    to[element] = if has(active, element) { from[element] } else { to[element] }
  }
}

pub inline fn merge_bits(edit to: u64, from: u64, active: u64) {
  claim every element in 0..max_length {
    has(to, element) == has(if has(active, element) { from } else { old to }, element)
  }

  to = (to & ~active) | (from & active)
}

// Element i of the result is row[i + places], or 0 if that isn't within the length.
pub fn slid(row: Row, places: Int, length: Length) -> Row {
  claim never panics
  claim every element in 0..length {
    result[element] == if 0 <= element + places < length { row[element + places] } else { 0 }
  }

  var moved = [0; max_length]
  if 0 <= places < length {
    moved[..length - places].copy_from(row[places..length])
  } else if -length < places < 0 {
    moved[-places..length].copy_from(row[..length + places])
  }

  moved
}

pub inline fn sum(row: Row, active: u64) -> Int {
  var total = 0
  for element in 0..max_length {
    total = total +% if has(active, element) { row[element] } else { 0 }
  }

  total
}
