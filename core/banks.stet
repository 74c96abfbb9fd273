// Fits each load or store around the memory banks. A word's bank is its address modulo their count.
//
// A strided access comes back to a bank after a fixed number of elements, which sets its pace. It
// can only collide with another access where the two meet, so only the few elements at each end
// are looked at. A gather or a scatter has no such pattern, and goes an element at a time.

part proofs/banks

import ./design { Setting }
import ./indexed { IndexedAccess }
import ./rows { Length, Row, has }
import ./span { Span, cycle }

// No bank is asked about a cycle after this, and none can hold a row up for longer than that.
pub const latest_cycle = 3 << 55
pub const most_delay = 64 * 65_536

pub data Access { base: Int, stride: Int }

pub type Banks {
  pub readonly count: Setting,
  pub readonly busy_cycles: Setting,
  pub readonly last_access: Int,

  // When each bank can take another access. One that's free by the cycle after last_access isn't
  // kept up to date, since nothing can come sooner than that.
  free_at: List<Int>,
} where free_at.size == count
  claim @last_access >= -1
  claim every time in @free_at { 0 <= time <= @last_access + @busy_cycles }

// The banks that a row visits: `first`, and then every `step`th one, going round.
data Walk { first: Int, step: Int, count: Setting } where 0 <= first < count and 0 <= step < count

pub fn Banks.new(count: Setting, busy_cycles: Setting) -> Banks {
  Banks { count, busy_cycles, last_access: -1, free_at: List.filled(count, 0) }
}

// Counts cycles from `now`, before which no access will come.
pub fn Banks.rewind(edit self, now: Int) {
  proved require now >= 0 and @last_access < Int.max_value()
  claim never panics
  claim @last_access == max(old @last_access - now, -1)
  claim every bank in 0..@count { @free_from(bank) == max((old self).free_from(bank) - now, 0) }

  @last_access = max(@last_access - now, -1)
  for edit time in @free_at { time = max(time - now, @last_access + 1) }
}

// Delays and stretches a span until none of its elements finds its bank busy, and takes those
// banks.
pub inline fn Banks.reserve(edit self, access: Access, length: Length, earliest: Span) -> Span {
  require @last_access < earliest.first
  proved require earliest.last < latest_cycle
  claim never panics
  claim result.last <= earliest.last + most_delay
  claim result.first >= earliest.first and result.last >= earliest.last

  // Each element finds its bank free, and leaves it busy for the full time.
  claim every element in 0..length {
    (old self).free_from(@bank_of(access, element))
      <= cycle(result.first, result.last, element, length)
  }

  claim every element in 0..length {
    @free_from(@bank_of(access, element))
      >= cycle(result.first, result.last, element, length) + @busy_cycles
  }

  // The elements don't collide with each other.
  claim every later in 0..length {
    every element in 0..later {
      if @bank_of(access, element) == @bank_of(access, later) {
        cycle(result.first, result.last, later, length)
          >= cycle(result.first, result.last, element, length) + @busy_cycles
      }
    }
  }

  // No bank is let off early.
  claim every bank in 0..@count { @free_from(bank) >= (old self).free_from(bank) }
  claim @count == old @count and @busy_cycles == old @busy_cycles
  claim @last_access <= result.last

  if length == 0 { return earliest }
  walk = @walk_of(access)
  fastest = Span { first: 0, last: shortest_duration(walk, length, @busy_cycles) }
  first = @first_clear_cycle(walk, length, fastest, earliest.first)
  span = Span { first, last: max(first + fastest.last, earliest.last) }

  proof walk_follows_addresses(walk, access, length)
  proof revisits_are_spaced(walk, length, span, fastest.last, @busy_cycles)
  @occupy(walk, length, span)
  span
}

// Puts off each element until it's behind the one before and its bank is free, and takes that bank.
// An element that's out of play keeps its turn, but has no bank.
pub fn Banks.reserve_each(edit self, access: IndexedAccess, length: Length, edit entries: Row) {
  proved require length > 0 and access.is_inside(Int.max_value())
  proved require every element in 0..length { entries[element] <= entries[length - 1] }
  proved require @last_access < entries[length - 1] < latest_cycle
  claim never panics
  claim @last_access == entries[length - 1] <= (old entries)[length - 1] + most_delay
  claim @count == old @count and @busy_cycles == old @busy_cycles
  claim every element in 0..length { entries[element] >= (old entries)[element] }
  claim (old self).has_reserved(self, access, entries, length)

  for element in 0..length {
    invariant @last_access == if element == 0 { old @last_access } else { entries[element - 1] }
    invariant @last_access <= (old entries)[length - 1] + element * 65_536

    // The elements so far hold their banks, so `free_at` keeps this one clear of them too.
    invariant (old self).has_reserved(self, access, entries, element)

    var entry = max(entries[element], @last_access + 1)
    if has(access.active, element) {
      bank = access.address(element) % @count
      entry = max(entry, @free_at[bank])
      @free_at[bank] = entry + @busy_cycles
    }

    @last_access = entry
    entries[element] = entry
  }
}

inline fn Banks.walk_of(self, access: Access) -> Walk {
  Walk { first: reduced(access.base, @count), step: reduced(access.stride, @count), count: @count }
}

// Most addresses have been reduced to their banks already, and need no division.
inline fn reduced(address: Int, count: Setting) -> Int {
  claim result == address.floor_mod(count)

  if 0 <= address < count { address } else { address.floor_mod(count) }
}

// Returns the fewest cycles from the first element to the last, if none is to collide with another.
inline fn shortest_duration(walk: Walk, length: Length, busy_cycles: Setting) -> Int {
  require length > 0
  claim never panics
  claim length - 1 <= result <= (length - 1) * busy_cycles
  claim every period in 1..length {
    if walk.bank(period) == walk.first { result * period >= (length - 1) * busy_cycles }
  }

  var bank = walk.first
  for period in 1..min(length, busy_cycles) {
    invariant bank == walk.bank(period - 1)
    invariant every shorter in 1..period { walk.bank(shorter) != walk.first }

    proof one_step(walk, period - 1)
    bank = walk.after(bank)
    if bank == walk.first { return ((length - 1) * busy_cycles).ceil_div(period) }
  }

  length - 1
}

// Returns the first start, from `earliest` on, at which no element meets an earlier access.
inline fn Banks.first_clear_cycle(
  self,
  walk: Walk,
  length: Length,
  pace: Span,
  earliest: Int,
) -> Int {
  require walk.count == @count, pace.first == 0, @last_access < earliest
  proved require earliest < latest_cycle and pace.last <= most_delay
  claim never panics
  claim earliest <= result <= earliest + @busy_cycles
  claim every element in 0..length {
    result + cycle(pace.first, pace.last, element, length) >= @free_from(walk.bank(element))
  }

  all_free = @last_access + @busy_cycles
  var start = earliest, bank = walk.first
  for element in 0..length {
    invariant earliest <= start <= earliest + @busy_cycles and bank == walk.bank(element)

    // A later start can't undo what the elements before this one needed.
    invariant every done in 0..element {
      start + cycle(pace.first, pace.last, done, length) >= @free_from(walk.bank(done))
    }

    offset = pace.at(element, length)
    if start + offset >= all_free { break }
    start = max(start, @free_at[bank] - offset)
    proof one_step(walk, element)
    bank = walk.after(bank)
  }

  start
}

// Marks the banks that are still busy when the span ends.
inline fn Banks.occupy(edit self, walk: Walk, length: Length, span: Span) {
  require walk.count == @count, length > 0, @last_access <= span.last
  proved require 0 <= span.first and span.last <= latest_cycle + most_delay
  claim never panics
  claim @last_access == span.last
  claim every element in 0..length {
    @free_from(walk.bank(element)) >= cycle(span.first, span.last, element, length) + @busy_cycles
  }

  claim every bank in 0..@count { @free_from(bank) >= (old self).free_from(bank) }

  @last_access = span.last
  var bank = (walk.first + (length - 1) * walk.step) % walk.count
  for element in reverse 0..length {
    invariant element == 0 or bank == walk.bank(element - 1)

    free_at = span.at(element, length) + @busy_cycles
    if free_at <= span.last + 1 { break }
    @free_at[bank] = max(@free_at[bank], free_at)
    bank = walk.before(bank)
  }
}

inline fn Walk.after(self, bank: Int) -> Int {
  if bank + @step >= @count { bank + @step - @count } else { bank + @step }
}

inline fn Walk.before(self, bank: Int) -> Int {
  if bank < @step { bank - @step + @count } else { bank - @step }
}

// The claims above are written in these terms.

spec fn Banks.bank_of(self, access: Access, element: Int) -> Int {
  (access.base + element * access.stride).floor_mod(@count)
}

// The first few elements enter in order. Each that's in play finds its bank free, and leaves it
// busy for the full time. No bank is let off early.
pub spec fn Banks.has_reserved(
  self,
  after: Banks,
  access: IndexedAccess,
  entries: Row,
  length: Length,
) -> Bool {
  (every bank in 0..@count { after.free_from(bank) >= @free_from(bank) })
    and every element in 0..length {
      (bank, entry) = (access.bank(element, @count), entries[element])
      (every earlier in 0..element { entry - entries[earlier] >= element - earlier })
        and (not has(access.active, element)
          or (@free_from(bank) <= entry
            and after.free_from(bank) >= entry + @busy_cycles
            and every earlier in 0..element {
              if has(access.active, earlier) and access.bank(earlier, @count) == bank {
                entry >= entries[earlier] + @busy_cycles
              }
            }))
    }
}

// The first cycle at which a bank may be given another access.
pub spec fn Banks.free_from(self, bank: Int) -> Int {
  max(@free_at.get(bank) else 0, @last_access + 1)
}

spec fn Walk.bank(self, element: Int) -> Int {
  claim 0 <= result < @count

  (@first + element * @step).floor_mod(@count)
}
