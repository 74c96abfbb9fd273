// A copy of part of memory, rearranged so that words which are one stride apart lie side by side.
//
// For a given stride, a word's *lane* is its address modulo the stride, and its *position* is the
// quotient. A load or a store with that stride stays in one lane.

import ./rows { Length, Row, max_length }
import ./strided

// The words in some lanes and at some positions. Both ranges include their ends.
pub data Area {
  stride: Size,
  first_lane: Size,
  last_lane: Size,
  first_position: Size,
  last_position: Size,
} where first_lane <= last_lane < stride and first_position <= last_position

pub fn Area.of(base: Size, stride: Size, length: Length) -> Area {
  require stride > 0, length > 0

  (lane, position) = (base % stride, base / stride)
  Area {
    stride,
    first_lane: lane,
    last_lane: lane,
    first_position: position,
    last_position: position + length - 1,
  }
}

// Grows to cover another area of the same stride.
pub fn Area.include(edit self, other: Area) {
  require other.stride == @stride

  @first_lane = min(@first_lane, other.first_lane)
  @last_lane = max(@last_lane, other.last_lane)
  @first_position = min(@first_position, other.first_position)
  @last_position = max(@last_position, other.last_position)
}

pub fn Area.lanes(self) -> Size { @last_lane - @first_lane + 1 }
pub fn Area.positions(self) -> Size { @last_position - @first_position + 1 }

// Where a panel keeps the words from `start` up to `end` that are in its lanes.
pub data Layout {
  stride: Size where it > 0 = 1,
  start: Size = 0,
  end: Size = 0,
  lanes: Size = 0,
  pitch: Size = 0,  // From the index of one lane to that of the next.
}

// While a panel holds a word, memory's own copy may be stale.
pub type Panel { pub readonly layout: Layout, pub readonly words: List<Int> }
  // Each word has an index of its own, from which a full row can be moved.
  claim @layout.lanes <= @layout.stride
  claim @layout.end - @layout.start <= @layout.pitch * @layout.stride
  claim @layout.lanes == 0 or @words.size == @layout.lanes * @layout.pitch + max_length

pub fn Panel.empty() -> Panel { Panel { layout: Layout {}, words: [] } }

pub fn Panel.of(area: Area, memory: [Int]) -> Panel {
  claim result.layout.end <= memory.size

  // An odd number of cache lines keeps the lanes aligned, and spreads them over the host's cache.
  positions = area.positions()
  pitch = if positions < max_length { positions } else { (positions + 8).round_up(16) - 8 }
  layout = Layout {
    stride: area.stride,
    start: area.first_position * area.stride + area.first_lane,
    end: min(area.last_position * area.stride + area.last_lane + 1, memory.size),
    lanes: area.lanes(),
    pitch,
  }

  var words = List.filled(layout.lanes * pitch + max_length, 0)
  layout.each_word((index, address) => words[index] = memory[address])
  Panel { layout, words }
}

pub fn Panel.write_to(self, edit memory: [Int]) {
  @layout.each_word((index, address) => memory[address] = @words[index])
}

pub inline fn Panel.set_word(edit self, index: Int, word: Int) { @words[index] = word }

pub inline fn Panel.store_block(edit self, row: Row, index: Int, active: u64) {
  strided.store_block(row, edit @words, index, active)
}

// Goes a few positions at a time, so that both sides stay in the host's cache.
inline fn Layout.each_word(self, visit: fn(Int, Int)) {
  positions = (@end - @start).ceil_div(@stride)
  for first in 0..positions by 64 {
    for lane in 0..@lanes {
      var index = lane * @pitch + first, address = @start + first * @stride + lane
      end = min(address + 64 * @stride, @end)
      while address < end {
        visit(index, address)
        (index, address) = (index + 1, address + @stride)
      }
    }
  }
}

// Returns where a word is in the panel, if it's there.
pub inline fn Layout.index_of(self, address: Int) -> Int? {
  if address < @start or address >= @end { return none }
  offset = address - @start
  position = offset / @stride
  lane = offset - position * @stride
  if lane < @lanes { lane * @pitch + position } else { none }
}

// Returns where a row with the panel's stride begins, if all of it is there.
pub inline fn Layout.index_of_row(self, base: Int, length: Length) -> Int? {
  index = try @index_of(base)
  if base + (length - 1) * @stride < @end { index } else { none }
}

// Whether these addresses, and all between them, are plainly outside the panel.
pub inline fn Layout.is_clear_of(self, low: Int, high: Int) -> Bool { high < @start or low >= @end }

// Returns true if a row has a word in the panel, and perhaps if it only comes close.
pub fn Layout.may_meet(self, base: Int, stride: Int, length: Length) -> Bool {
  if @lanes == 0 or length == 0 { return false }
  last = i128(base) + i128(length - 1) * stride
  if max(i128(base), last) < @start or min(i128(base), last) >= @end { return false }
  stride % @stride != 0 or (base.floor_mod(@stride) - @start).floor_mod(@stride) < @lanes
}
