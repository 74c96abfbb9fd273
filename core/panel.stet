// A copy of part of memory, rearranged so that words which are one stride apart lie side by side.
//
// For a given stride, a word's *lane* is its address modulo the stride, and its *position* is the
// quotient. A load or a store with that stride stays in one lane.

part proofs/panel

import ./rows { Length, Row, has, max_length }
import ./strided

// The words in some lanes and at some positions. Both ranges include their ends.
pub data Area {
  stride: Size,
  first_lane: Size,
  last_lane: Size,
  first_position: Size,
  last_position: Size,
} where first_lane <= last_lane < stride and first_position <= last_position

pub fn Area.of(base: Size, stride: Size, length: Length) -> Area {
  require stride > 0, length > 0
  proved require base <= Size.max_items()
  claim never panics
  claim result.stride == stride and result.last_position * stride <= base + (length - 1) * stride

  (lane, position) = (base % stride, base / stride)
  Area {
    stride,
    first_lane: lane,
    last_lane: lane,
    first_position: position,
    last_position: position + length - 1,
  }
}

// Grows to cover another area of the same stride.
pub fn Area.include(edit self, other: Area) {
  require other.stride == @stride
  claim @stride == old @stride and @last_position == max(old @last_position, other.last_position)

  @first_lane = min(@first_lane, other.first_lane)
  @last_lane = max(@last_lane, other.last_lane)
  @first_position = min(@first_position, other.first_position)
  @last_position = max(@last_position, other.last_position)
}

// How many words it has.
pub fn Area.size(self) -> Size {
  proved require @fits(Size.max_items())
  claim never panics
  claim result <= 4 * Size.max_items()

  prove (@last_lane - @first_lane + 1) * (@last_position - @first_position + 1)
    <= @stride * (@last_position + 1)
  @lanes() * @positions()
}

pub fn Area.lanes(self) -> Size { @last_lane - @first_lane + 1 }
pub fn Area.positions(self) -> Size { @last_position - @first_position + 1 }

// Where a panel keeps the words from `start` up to `end` that are in its lanes.
pub data Layout {
  stride: Size where it > 0 = 1,
  start: Size = 0,
  end: Size = 0,
  lanes: Size = 0,
  pitch: Size = 0,  // From the index of one lane to that of the next.
}

// While a panel holds a word, memory's own copy may be stale.
pub type Panel { pub readonly layout: Layout, pub readonly words: List<Int> }
  // Each word has an index of its own, from which a full row can be moved.
  claim @layout.is_sound()
  claim @layout.lanes == 0 or @words.size == @layout.lanes * @layout.pitch + max_length

pub fn Panel.empty() -> Panel {
  claim result.layout == Layout {}

  Panel { layout: Layout {}, words: [] }
}

pub fn Panel.of(area: Area, memory: [Int]) -> Panel {
  proved require area.fits(memory.size)
  claim never panics
  claim result.layout.end <= memory.size
  claim every address in 0..memory.size { result.over(memory, address) == memory[address] }

  // An odd number of cache lines keeps the lanes aligned, and spreads them over the host's cache.
  positions = area.positions()
  pitch = if positions < max_length { positions } else { (positions + 8).round_up(16) - 8 }
  layout = Layout {
    stride: area.stride,
    start: area.first_position * area.stride + area.first_lane,
    end: min(area.last_position * area.stride + area.last_lane + 1, memory.size),
    lanes: area.lanes(),
    pitch,
  }

  var words = List.filled(layout.lanes * pitch + max_length, 0)
  layout.fill(edit words, memory)
  Panel { layout, words }
}

pub fn Panel.write_to(self, edit memory: [Int]) {
  require @layout.end <= memory.size
  claim never panics
  claim every address in 0..memory.size { memory[address] == @over(old memory, address) }

  @layout.drain(@words, edit memory)
}

pub inline fn Panel.set_word(edit self, index: Int, word: Int) { @words[index] = word }

pub inline fn Panel.store_block(edit self, row: Row, index: Int, active: u64) {
  proved require 0 <= index <= @words.size - max_length
  claim never panics
  claim @layout == old @layout and @words.size == old @words.size
  claim every at, word in @words {
    is_stored = index <= at < index + max_length and has(active, at - index)
    word == if is_stored { row[at - index] } else { (old @words)[at] }
  }

  strided.store_block(row, edit @words, index, active)
}

// Copying goes this many positions at a time, so that both sides stay in the host's cache.
const band = 64

inline fn Layout.fill(self, edit words: [Int], memory: [Int]) {
  proved require @is_sound() and @end <= memory.size and @lanes * @pitch <= words.size
  claim never panics
  claim @agrees(words, memory, @end, 0, 0)

  var top: Int = @start, position = 0
  while top < @end {
    invariant top == @start + position * @stride and position >= 0
    decreases @end - top

    bottom = min(top + band * @stride, @end)
    for lane in 0..@lanes {
      invariant @agrees(words, memory, top, lane, top)

      var index = lane * @pitch + position, address = top + lane
      proof lane_begins(self, position, lane)
      while address < bottom {
        invariant address >= top and @lane_of(address) == lane and @index(address) == index
        invariant @agrees(words, memory, top, lane, address)
        decreases bottom - address

        proof one_step(self, address)
        proof has_own_index(self, address)
        words[index] = memory[address]
        (index, address) = (index + 1, address + @stride)
      }
    }

    (top, position) = (top + band * @stride, position + band)
  }
}

inline fn Layout.drain(self, words: [Int], edit memory: [Int]) {
  proved require @is_sound() and @end <= memory.size and @lanes * @pitch <= words.size
  claim never panics
  claim @agrees(words, memory, @end, 0, 0)
  claim @leaves_the_rest(old memory, memory)

  var top: Int = @start, position = 0
  while top < @end {
    invariant top == @start + position * @stride and position >= 0
    decreases @end - top

    bottom = min(top + band * @stride, @end)
    for lane in 0..@lanes {
      invariant @agrees(words, memory, top, lane, top) and @leaves_the_rest(old memory, memory)

      var index = lane * @pitch + position, address = top + lane
      proof lane_begins(self, position, lane)
      while address < bottom {
        invariant address >= top and @lane_of(address) == lane and @index(address) == index
        invariant @agrees(words, memory, top, lane, address)
        decreases bottom - address

        proof one_step(self, address)
        proof has_own_index(self, address)
        memory[address] = words[index]
        (index, address) = (index + 1, address + @stride)
      }
    }

    (top, position) = (top + band * @stride, position + band)
  }
}

// Returns where a word is in the panel, if it's there.
pub inline fn Layout.index_of(self, address: Int) -> Int? {
  proved require @is_sound()
  claim never panics
  claim if result is some(index) { 0 <= index < @lanes * @pitch }
  claim (result is not none) == @holds(address)
  claim if result is some(index) { index == @index(address) }

  if address < @start or address >= @end { return none }
  proof has_a_place(self, address)
  offset = address - @start
  position = offset / @stride
  lane = offset - position * @stride
  if lane < @lanes { lane * @pitch + position } else { none }
}

// Returns where a row with the panel's stride begins, if all of it is there.
pub inline fn Layout.index_of_row(self, base: Int, length: Length) -> Int? {
  proved require @is_sound()
  claim never panics
  claim if result is some(index) { 0 <= index < @lanes * @pitch }
  claim if result is some(index) {
    @holds(base) and index == @index(base) and every element in 0..length {
      @holds(base + element * @stride) and @index(base + element * @stride) == index + element
    }
  }

  index = try @index_of(base)
  prove every element in 0..length {
    @lane_of(base + element * @stride) == @lane_of(base)
      and @index(base + element * @stride) == index + element
  } by {
    steps_along(self, base, element)
  }

  if base + (length - 1) * @stride < @end { index } else { none }
}

// Whether these addresses, and all between them, are plainly outside the panel.
pub inline fn Layout.is_clear_of(self, low: Int, high: Int) -> Bool { high < @start or low >= @end }

// Returns true if a row has a word in the panel, and perhaps if it only comes close.
pub fn Layout.may_meet(self, base: Int, stride: Int, length: Length) -> Bool {
  claim result or every element in 0..length { not @holds(base + element * stride) }

  if @lanes == 0 or length == 0 { return false }
  last = i128(base) + i128(length - 1) * stride
  if max(i128(base), last) < @start or min(i128(base), last) >= @end { return false }
  prove every element in 0..length {
    if stride % @stride == 0 {
      @lane_of(base + element * stride) == (base.floor_mod(@stride) - @start).floor_mod(@stride)
    }
  }

  stride % @stride != 0 or (base.floor_mod(@stride) - @start).floor_mod(@stride) < @lanes
}

// The claims above are written in these terms.

// The word at an address, when this panel lies over that memory.
pub spec fn Panel.over(self, memory: [Int], address: Int) -> Int {
  (if @layout.holds(address) { @words.get(@layout.index(address)) } else { memory.get(address) })
    else 0
}

pub spec fn Area.fits(self, memory_size: Int) -> Bool {
  @stride <= memory_size + 1 and @last_position * @stride <= memory_size
}

pub spec fn Layout.is_sound(self) -> Bool {
  @lanes <= @stride and @end - @start <= @pitch * @stride and @lanes * @pitch <= 1 << 56
}

pub spec fn Layout.holds(self, address: Int) -> Bool {
  @start <= address < @end and @lane_of(address) < @lanes
}

pub spec fn Layout.lane_of(self, address: Int) -> Int {
  opaque

  claim 0 <= result < @stride

  (address - @start).floor_mod(@stride)
}

pub spec fn Layout.index(self, address: Int) -> Int {
  opaque

  @lane_of(address) * @pitch + (address - @start).floor_div(@stride)
}
