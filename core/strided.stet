// Moves a row between a register and memory, where element i is at base + i * stride.

import ./fault { Trap }
import ./rows { Element, Row, has, max_length }

pub inline fn load(edit row: Row, memory: [Int], base: Int, stride: Int, active: u64) fails Trap {
  if is_whole_block(memory.size, base, stride) {
    words = memory[base..base + max_length]
    for element in 0..max_length {
      row[element] = if has(active, element) { words[element] } else { row[element] }
    }

    return
  }

  check_addresses(memory.size, base, stride, active)
  each_address(base, stride, active, (element, address) => { row[element] = memory[address] })
}

// If elements share an address, the last of them is what stays there.
pub inline fn store(row: Row, edit memory: [Int], base: Int, stride: Int, active: u64) fails Trap {
  if is_whole_block(memory.size, base, stride) {
    edit words = memory[base..base + max_length]
    for element in 0..max_length {
      words[element] = if has(active, element) { row[element] } else { words[element] }
    }

    return
  }

  check_addresses(memory.size, base, stride, active)
  each_address(base, stride, active, (element, address) => { memory[address] = row[element] })
}

// Whether a full row's words are side by side in memory, so that they can be moved all at once.
inline fn is_whole_block(memory_size: Size, base: Int, stride: Int) -> Bool {
  stride == 1 and 0 <= base <= memory_size - max_length
}

// Whether the active elements are the first few, as they are without a mask.
inline fn is_prefix(active: u64) -> Bool { active & (active +% 1) == 0 }

inline fn each_address(base: Int, stride: Int, active: u64, visit: fn(Element, Int)) {
  if is_prefix(active) {
    var address = base
    for element in 0..active.bit_width() {
      visit(element, address)
      address = address +% stride  // Only the one after the last can wrap.
    }

    return
  }

  var rest = active
  while rest != 0 {
    decreases rest

    element = rest.trailing_zeros()

    // The exact address was checked to be in memory, so it survives a product that wraps.
    visit(element, base +% element *% stride)
    rest &= rest - 1
  }
}

// Addresses rise or fall steadily, so the first and last active elements vouch for the others.
inline fn check_addresses(memory_size: Size, base: Int, stride: Int, active: u64) fails Trap {
  if active == 0 { return }
  first = address_of(base, stride, active.trailing_zeros())
  last = address_of(base, stride, active.bit_width() - 1)
  if 0 <= first < memory_size and 0 <= last < memory_size { return }

  for element in 0..max_length {
    address = address_of(base, stride, element)
    if has(active, element) and not (0 <= address < memory_size) {
      fail Trap { cause: :bad_address(address), element }
    }
  }
}

// An address is exact, so a huge stride can't wrap around into memory.
inline fn address_of(base: Int, stride: Int, element: Element) -> i128 {
  i128(base) + i128(element) * i128(stride)
}
