// Moves a row between a register and memory, where element i is at base + i * stride.

import ./fault { Trap }
import ./rows { Element, Row, has, max_length }

pub inline fn load(edit row: Row, memory: [Int], base: Int, stride: Int, active: u64) fails Trap {
  claim fails == reaches_outside(memory.size, base, stride, active)
  claim if fails { row == old row }
  claim every element in 0..max_length {
    has(active, element) or row[element] == (old row)[element]
  }

  claim if succeeds {
    every element in 0..max_length {
      if has(active, element) { row[element] == memory[base + element * stride] }
    }
  }

  check_addresses(memory.size, base, stride, active)
  each_active(active, element => {
    prove has(active, element)
    row[element] = memory[checked_address(base, stride, element)]
  })
}

// If elements share an address, the last of them is what stays there.
pub inline fn store(row: Row, edit memory: [Int], base: Int, stride: Int, active: u64) fails Trap {
  claim fails == reaches_outside(memory.size, base, stride, active)
  claim if fails { memory == old memory }
  claim only_active_changed(old memory, memory, base, stride, active)

  check_addresses(memory.size, base, stride, active)
  each_active(active, element => {
    prove has(active, element)
    memory[checked_address(base, stride, element)] = row[element]
  })
}

// A block is a full row's words, side by side, which can be moved all at once.
pub inline fn load_block(edit row: Row, memory: [Int], base: Int, active: u64) {
  require 0 <= base <= memory.size - max_length
  claim every element in 0..max_length {
    row[element] == if has(active, element) { memory[base + element] } else { (old row)[element] }
  }

  words = memory[base..base + max_length]
  rows.merge(edit row, rows.row_of(element => words[element]), active)
}

pub inline fn store_block(row: Row, edit memory: [Int], base: Int, active: u64) {
  require 0 <= base <= memory.size - max_length
  claim every address, word in memory {
    is_stored = base <= address < base + max_length and has(active, address - base)
    word == if is_stored { row[address - base] } else { (old memory)[address] }
  }

  edit words = memory[base..base + max_length]
  if active == rows.all_elements {
    for element in 0..max_length { words[element] = row[element] }
    return
  }

  for element in 0..max_length {
    words[element] = if has(active, element) { row[element] } else { words[element] }
  }
}

// Whether the active elements are the first few, as they are without a mask.
inline fn is_prefix(active: u64) -> Bool { active & (active +% 1) == 0 }

inline fn each_active(active: u64, visit: fn(Element)) {
  if is_prefix(active) {
    for element in 0..active.bit_width() { visit(element) }
    return
  }

  var rest = active
  while rest != 0 {
    decreases rest

    visit(rest.trailing_zeros())
    rest &= rest - 1
  }
}

// An address that was checked to be in memory comes out right, even if the product wraps.
inline fn checked_address(base: Int, stride: Int, element: Element) -> Int {
  claim if 0 <= base + element * stride <= Int.max_value() { result == base + element * stride }

  base +% element *% stride
}

// Addresses rise or fall steadily, so the first and last active elements vouch for the others.
inline fn check_addresses(memory_size: Size, base: Int, stride: Int, active: u64) fails Trap {
  claim fails == reaches_outside(memory_size, base, stride, active)

  if active == 0 { return }
  first = address_of(base, stride, active.trailing_zeros())
  last = address_of(base, stride, active.bit_width() - 1)
  if 0 <= first < memory_size and 0 <= last < memory_size { return }

  for element in 0..max_length {
    address = address_of(base, stride, element)
    if has(active, element) and not (0 <= address < memory_size) {
      fail Trap { cause: :bad_address(address), element }
    }
  }
}

// An address is exact, so a huge stride can't wrap around into memory.
inline fn address_of(base: Int, stride: Int, element: Element) -> i128 {
  i128(base) + i128(element) * i128(stride)
}

pub spec fn reaches_outside(memory_size: Int, base: Int, stride: Int, active: u64) -> Bool {
  any element in 0..max_length {
    has(active, element) and not (0 <= base + element * stride < memory_size)
  }
}

spec fn only_active_changed(
  before: [Int],
  after: [Int],
  base: Int,
  stride: Int,
  active: u64,
) -> Bool {
  after.size == before.size and every address, word in after {
    word == before[address] or reaches(address, base, stride, active)
  }
}

pub spec fn reaches(address: Int, base: Int, stride: Int, active: u64) -> Bool {
  any element in 0..max_length { has(active, element) and address == base + element * stride }
}

pub proof fn reaches_its_own(base: Int, stride: Int, active: u64, element: Element) {
  require has(active, element)
  claim reaches(base + element * stride, base, stride, active)
}
