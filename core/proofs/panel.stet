// The arithmetic behind the claims in panel.stet.

part of panel

// Whether the two sides have the same words, as far as a copy has got: above the band that begins
// at `top`, in that band's earlier lanes, and in this lane before `next`.
spec fn Layout.agrees(self, words: [Int], memory: [Int], top: Int, lane: Int, next: Int) -> Bool {
  every address in 0..memory.size {
    is_in_band = address < top + band * @stride
    is_done = @lane_of(address) < lane or (@lane_of(address) == lane and address < next)
    if @holds(address) and (address < top or (is_in_band and is_done)) {
      0 <= @index(address) < words.size and words[@index(address)] == memory[address]
    }
  }
}

spec fn Layout.leaves_the_rest(self, before: [Int], after: [Int]) -> Bool {
  before.size == after.size
    and every address in 0..after.size { @holds(address) or after[address] == before[address] }
}

pub proof fn has_own_index(layout: Layout, address: Int) {
  require layout.is_sound(), layout.holds(address)
  claim 0 <= layout.index(address) < layout.lanes * layout.pitch
  claim every other in layout.start..layout.end {
    if layout.index(other) == layout.index(address) { other == address }
  }
}

proof fn has_a_place(layout: Layout, address: Int) {
  require layout.is_sound(), layout.start <= address < layout.end
  claim 0 <= (address - layout.start).floor_div(layout.stride) < layout.pitch
}

proof fn lane_begins(layout: Layout, position: Int, lane: Int) {
  require 0 <= lane < layout.stride, position >= 0

  spec top = layout.start + position * layout.stride
  claim layout.lane_of(top + lane) == lane
  claim layout.index(top + lane) == lane * layout.pitch + position
  claim every address in top..top + lane { layout.lane_of(address) != lane }
}

proof fn one_step(layout: Layout, address: Int) {
  claim layout.lane_of(address + layout.stride) == layout.lane_of(address)
  claim layout.index(address + layout.stride) == layout.index(address) + 1
  claim every other in address + 1..address + layout.stride {
    layout.lane_of(other) != layout.lane_of(address)
  }
}

proof fn steps_along(layout: Layout, address: Int, steps: Int) {
  claim layout.lane_of(address + steps * layout.stride) == layout.lane_of(address)
  claim layout.index(address + steps * layout.stride) == layout.index(address) + steps
}
