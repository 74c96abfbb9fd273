// Where a gather or a scatter reaches. Element i is at base + indexes[i], if it's in play.

import ./design { Setting }
import ./fault { Trap }
import ./rows { Element, Row, has, max_length }

// It has its own copy of the indexes, since a gather may overwrite their register.
pub data IndexedAccess { base: Int, indexes: Row, active: u64 }

// Fails with the lowest element in play that's outside memory.
pub fn IndexedAccess.check(self, memory_size: Size) fails Trap {
  claim never panics
  claim fails == not @is_inside(memory_size)

  for element in 0..max_length {
    address = i128(@base) + @indexes[element]  // This is exact, so it can't wrap into memory.
    if has(@active, element) and not (0 <= address < memory_size) {
      fail Trap { cause: :bad_address(address), element }
    }
  }
}

// Returns the address of an element in play, once the access has been checked.
pub inline fn IndexedAccess.address(self, element: Element) -> Int {
  proved require has(@active, element) and @is_inside(Int.max_value())

  @base + @indexes[element]
}

// The claims about gathers and scatters are written in these terms.

pub spec fn IndexedAccess.is_inside(self, memory_size: Int) -> Bool {
  every element in 0..max_length {
    not has(@active, element) or 0 <= @base + @indexes[element] < memory_size
  }
}

// Whether an element is in play, and at this address.
pub spec fn IndexedAccess.reaches(self, element: Element, address: Int) -> Bool {
  has(@active, element) and address == @base + @indexes[element]
}

pub spec fn IndexedAccess.bank(self, element: Int, banks: Setting) -> Int {
  (@base + (@indexes.get(element) else 0)).floor_mod(banks)
}
