// A run's view of memory. A strided row is slow on the host for much the same reasons as it is on
// the processor, so an area that keeps being used with one stride is moved into a panel. That
// changes no timing, since banks go by the program's own addresses.

import ./fault { Trap }
import ./indexed { IndexedAccess }
import ./panel { Area, Layout, Panel }
import ./rows { Length, Row, has, max_length }
import ./strided
import ./tuning { Tuning }

// Where one register was last loaded from, which suggests where its next loads will be.
pub data Stream { last: Int = 0 }

// A loop usually moves a register's loads along by the same distance each time. A lap is often over
// before the host could fetch a row, so it's asked for the row that's a few loads away. The exact
// number only affects speed.
const loads_ahead = 3

const words_per_line = 8  // One of the host's cache lines has 64 bytes.

// The guess may wrap or miss the words altogether, which does no harm.
inline fn Stream.prefetch(edit self, words: [Int], index: Int) {
  step = index -% replace(edit @last, index)
  ahead = index +% loads_ahead *% step
  for line in 0..max_length / words_per_line { words.prefetch(ahead +% words_per_line * line) }
}

// Where a row is on the host. If its words lie side by side, this has the index of the first, from
// which a full row can be moved.
type Place = in_words(Int) | in_panel(Int) | apart

pub type Memory {
  words: List<Int>,
  panel: Panel = Panel.empty(),

  // The area of the stride that's most in use outside the panel, and how many elements it has
  // moved, less those of other strides.
  watched: Area = Area.of(0, 1, 1),
  uses: Int = 0,

  // Each panel needs twice the uses of the one before, in case they keep being given up.
  panels_made: Size = 0,
  tuning: Tuning,
}
  claim @panel.layout.end <= @words.size and @watched.fits(@words.size)
  claim @uses >= 0 and @panels_made < 64

pub fn Memory.new(take words: List<Int>, tuning: Tuning) -> Memory {
  claim result.is_list(old words)

  Memory { words, tuning }
}

pub fn Memory.into_words(take self) -> List<Int> {
  claim (old self).is_list(result)

  @give_up_panel()
  take @words
}

pub inline fn Memory.size(self) -> Size { @words.size }

pub inline fn Memory.word(self, address: Int) -> Int {
  require 0 <= address < @words.size
  claim never panics
  claim result == @at(address)

  if @panel.layout.index_of(address) is some(index) { @panel.words[index] } else { @words[address] }
}

pub inline fn Memory.set_word(edit self, address: Int, word: Int) {
  require 0 <= address < @words.size
  claim never panics
  claim @size() == (old self).size()
  claim every other in 0..@size() {
    @at(other) == if other == address { word } else { (old self).at(other) }
  }

  if @panel.layout.index_of(address) is some(index) {
    proof panel.has_own_index(@panel.layout, address)
    @panel.set_word(index, word)
  } else {
    @words[address] = word
  }
}

pub inline fn Memory.load(
  edit self,
  edit row: Row,
  edit stream: Stream,
  base: Int,
  stride: Int,
  length: Length,
  active: u64,
) fails Trap {
  proved require is_within(active, length)
  claim never panics
  claim fails == strided.reaches_outside(@size(), base, stride, active)
  claim @has_words_of(old self)
  claim if fails { row == old row }
  claim every element in 0..max_length {
    has(active, element) or row[element] == (old row)[element]
  }

  claim if succeeds { (old self).has_row(row, base, stride, active) }

  match @place_of(base, stride, length) {
    :in_words(index) => {
      stream.prefetch(@words, index)
      strided.load_block(edit row, @words, index, active)
    }
    :in_panel(index) => {
      stream.prefetch(@panel.words, index)
      strided.load_block(edit row, @panel.words, index, active)
    }
    :apart => @load_apart(edit row, base, stride, length, active)
  }
}

pub inline fn Memory.store(edit self, row: Row, base: Int, stride: Int, length: Length, active: u64)
    fails Trap {
  proved require is_within(active, length)
  claim never panics
  claim fails == strided.reaches_outside(@size(), base, stride, active)
  claim @size() == (old self).size()
  claim if fails { @has_words_of(old self) }
  claim @differs_only_in_row(old self, base, stride, active)

  match @place_of(base, stride, length) {
    :in_words(index) => strided.store_block(row, edit @words, index, active)
    :in_panel(index) => {
      prove every address in 0..@size() {
        element = @panel.layout.index(address) - index
        if @panel.layout.holds(address) and 0 <= element < max_length and has(active, element) {
          strided.reaches(address, base, stride, active)
        }
      } by {
        element = @panel.layout.index(address) - index
        panel.has_own_index(@panel.layout, address)
        prove element < length
        prove address == base + element * stride
        strided.reaches_its_own(base, stride, active, element)
      }

      @panel.store_block(row, index, active)
    }
    :apart => @store_apart(row, base, stride, length, active)
  }
}

// Indexes follow no stride, so these two go a word at a time, and leave any panel where it is.
pub fn Memory.gather(self, edit row: Row, access: IndexedAccess) fails Trap {
  claim never panics
  claim fails == not access.is_inside(@size())
  claim every element in 0..max_length {
    row[element]
      == if succeeds and has(access.active, element) {
        @at(access.base + access.indexes[element])
      } else {
        (old row)[element]
      }
  }

  access.check(@size())
  for element in 0..max_length {
    if has(access.active, element) { row[element] = @word(access.address(element)) }
  }
}

// If elements share an address, the last of them is what stays there.
pub fn Memory.scatter(edit self, row: Row, access: IndexedAccess) fails Trap {
  claim never panics
  claim fails == not access.is_inside(@size())
  claim @size() == (old self).size()
  claim if fails { @has_words_of(old self) }
  claim every address in 0..@size() {
    @at(address) == (old self).at(address)
      or any element in 0..max_length { access.reaches(element, address) }
  }

  access.check(@size())
  for element in 0..max_length {
    if has(access.active, element) { @set_word(access.address(element), row[element]) }
  }
}

// Returns a full row's words, if they're side by side on the host.
pub inline fn Memory.block(self, edit stream: Stream, base: Int, stride: Int) -> [Int]? {
  from self
  claim never panics
  claim if result is some(block) {
    block.size == max_length
      and not strided.reaches_outside(@size(), base, stride, rows.all_elements)
      and every element in 0..max_length { block[element] == @at(base + element * stride) }
  }

  match @place_of(base, stride, max_length) {
    :in_words(index) => {
      stream.prefetch(@words, index)
      @words[index..index + max_length]
    }
    :in_panel(index) => {
      stream.prefetch(@panel.words, index)
      @panel.words[index..index + max_length]
    }
    :apart => none
  }
}

inline fn Memory.place_of(self, base: Int, stride: Int, length: Length) -> Place {
  layout = @panel.layout
  if stride == 1 {
    if 0 <= base <= @words.size - max_length and layout.is_clear_of(base, base + max_length - 1) {
      return :in_words(base)
    }
  } else if stride == layout.stride and layout.index_of_row(base, length) is some(index) {
    return :in_panel(index)
  }

  :apart
}

simd fn Memory.load_apart(
  edit self,
  edit row: Row,
  base: Int,
  stride: Int,
  length: Length,
  active: u64,
) fails Trap {
  proved require is_within(active, length)
  claim never panics
  claim fails == strided.reaches_outside(@size(), base, stride, active)
  claim @has_words_of(old self)
  claim if fails { row == old row }
  claim every element in 0..max_length {
    has(active, element) or row[element] == (old row)[element]
  }

  claim if succeeds { (old self).has_row(row, base, stride, active) }

  if @panel.layout.may_meet(base, stride, length) { @give_up_panel() }
  strided.load(edit row, @words, base, stride, active)
  @watch(base, stride, length)
}

simd fn Memory.store_apart(edit self, row: Row, base: Int, stride: Int, length: Length, active: u64)
    fails Trap {
  proved require is_within(active, length)
  claim never panics
  claim fails == strided.reaches_outside(@size(), base, stride, active)
  claim @size() == (old self).size()
  claim if fails { @has_words_of(old self) }
  claim @differs_only_in_row(old self, base, stride, active)

  if @panel.layout.may_meet(base, stride, length) { @give_up_panel() }
  strided.store(row, edit @words, base, stride, active)
  @watch(base, stride, length)
}

fn Memory.watch(edit self, base: Int, stride: Int, length: Length) {
  claim never panics
  claim @has_words_of(old self)

  size = @words.size
  is_inside = 0 <= base < size and 1 < stride < size and base + (length - 1) * stride < size
  if not is_inside or length == 0 { return }

  if stride == @watched.stride {
    @watched.include(Area.of(base, stride, length))
    @uses = @uses.saturating_add(length)  // It only has to pass a threshold.
  } else if @uses >= length {
    @uses -= length
    return
  } else {
    (@watched, @uses) = (Area.of(base, stride, length), length)
  }

  price = @tuning.uses_per_word * @watched.size() + @tuning.uses_per_panel
  prove @panels_made < 63 or @uses >> @panels_made == 0
  if @uses >> @panels_made <= price { return }
  @give_up_panel()
  @panel = Panel.of(@watched, @words)
  @uses = 0
  @panels_made += 1
}

fn Memory.give_up_panel(edit self) {
  claim @has_words_of(old self) and @panel.layout == Layout {}

  @panel.write_to(edit @words)
  @panel = Panel.empty()
}

// The claims above are written in these terms.

// The word that a program finds at an address.
pub spec fn Memory.at(self, address: Int) -> Int { @panel.over(@words, address) }

pub spec fn Memory.is_list(self, words: [Int]) -> Bool {
  @size() == words.size and every address in 0..words.size { @at(address) == words[address] }
}

pub spec fn Memory.has_words_of(self, other: Memory) -> Bool {
  @size() == other.size() and every address in 0..@size() { @at(address) == other.at(address) }
}

pub spec fn Memory.has_row(self, row: Row, base: Int, stride: Int, active: u64) -> Bool {
  every element in 0..max_length {
    if has(active, element) { row[element] == @at(base + element * stride) }
  }
}

pub spec fn Memory.differs_only_in_row(
  self,
  other: Memory,
  base: Int,
  stride: Int,
  active: u64,
) -> Bool {
  every address in 0..@size() {
    @at(address) == other.at(address) or strided.reaches(address, base, stride, active)
  }
}

pub spec fn is_within(active: u64, length: Length) -> Bool {
  every element in length..max_length { not has(active, element) }
}
