// Fits each load or store around the memory banks. A word's bank is its address modulo their count.
//
// A strided access comes back to a bank after a fixed number of elements, which sets its pace. It
// can only collide with another access where the two meet, so only the few elements at each end
// are looked at.

import ./design { Setting }
import ./rows { Length }
import ./span { Span }

pub data Access { base: Int, stride: Int }

pub type Banks {
  count: Setting,
  busy_cycles: Setting,
  last_access: Int,

  // When each bank can take another access. One that's free by the cycle after last_access isn't
  // kept up to date, since nothing can come sooner than that.
  free_at: List<Int>,
} where free_at.size == count

pub fn Banks.new(count: Setting, busy_cycles: Setting) -> Banks {
  Banks { count, busy_cycles, last_access: -1, free_at: List.filled(count, 0) }
}

// Delays and stretches a span until none of its elements finds its bank busy, and takes those
// banks.
pub inline fn Banks.reserve(edit self, access: Access, length: Length, earliest: Span) -> Span {
  require @last_access < earliest.first
  claim result.first >= earliest.first and result.last >= earliest.last

  if length == 0 { return earliest }
  bank = access.base.floor_mod(@count)
  step = access.stride.floor_mod(@count)
  fastest = Span { first: 0, last: @shortest_duration(step, length) }
  first = @first_clear_cycle(bank, step, length, fastest, earliest.first)
  span = Span { first, last: max(first + fastest.last, earliest.last) }
  @occupy(bank, step, length, span)
  span
}

// Returns the fewest cycles from the first element to the last, if none is to collide with another.
inline fn Banks.shortest_duration(self, step: Int, length: Length) -> Int {
  var distance = 0
  for period in 1..min(length, @busy_cycles) {
    distance = @after(distance, step)
    if distance == 0 { return ((length - 1) * @busy_cycles).ceil_div(period) }
  }

  length - 1
}

// Returns the first start, from `earliest` on, at which no element meets an earlier access.
inline fn Banks.first_clear_cycle(
  self,
  first_bank: Int,
  step: Int,
  length: Length,
  pace: Span,
  earliest: Int,
) -> Int {
  all_free = @last_access + @busy_cycles
  var start = earliest, bank = first_bank
  for element in 0..length {
    offset = pace.at(element, length)
    if start + offset >= all_free { break }
    start = max(start, @free_at[bank] - offset)
    bank = @after(bank, step)
  }

  start
}

// Marks the banks that are still busy when the span ends.
inline fn Banks.occupy(edit self, first_bank: Int, step: Int, length: Length, span: Span) {
  var bank = (first_bank + (length - 1) * step) % @count
  for element in reverse 0..length {
    free_at = span.at(element, length) + @busy_cycles
    if free_at <= span.last + 1 { break }
    @free_at[bank] = free_at
    bank = @after(bank, @count - step)
  }

  @last_access = span.last
}

// Returns the bank that's `step` further round.
inline fn Banks.after(self, bank: Int, step: Int) -> Int {
  if bank + step >= @count { bank + step - @count } else { bank + step }
}
