// When a row's elements pass some point, such as the entrance to a unit.
//
// They're spread evenly from the first one's cycle to the last one's, so those two numbers stand
// for them all. If neither end of one span is earlier than another's, then no element between is
// either, which is why chaining needs no loop over elements or cycles.

import ./rows { Element, Length }

pub data Span { first: Int, last: Int } where first <= last

// Returns the cycle of one element, in a row of the given length.
pub inline fn Span.at(self, element: Element, length: Length) -> Int {
  require element < length
  claim result == cycle(@first, @last, element, length)
  claim @first <= result <= @last

  // Most rows go at full speed, and need no division.
  if element == 0 or @last - @first == length - 1 { return @first + element }
  @first + (@last - @first) * element / (length - 1)
}

// Counts cycles from `now`. A span that's over by then is forgotten. Any other keeps its first
// cycle, even if that's past, since the cycles of its later elements depend on it.
pub inline fn Span.rewound(self, now: Int) -> Span {
  proved require now >= 0 and @is_done_by(Int.max_value())

  if @last <= now {
    Span { first: 0, last: 0 }
  } else {
    Span { first: @first - now, last: @last - now }
  }
}

// A row that another has to stay some places behind. The other's element i waits for element
// i + places of this one, if that's within the length.
pub data Lead { span: Span, places: Element } where places > 0

// A gather's or a scatter's elements wait one by one. Any other row's are spread evenly.
pub type Spacing = even | one_by_one

// Returns the earliest span, from this one on, that stays behind the lead.
pub inline fn Lead.hold_back(self, span: Span, length: Length, spacing: Spacing) -> Span {
  proved require @places < length and @span.is_done_by(Int.max_value())
  claim result.first >= span.first and result.last >= span.last

  match spacing {
    // The start is put off, so that the row is never slowed.
    :even => {
      first = max(span.first, @earliest_start(length))
      Span { first, last: max(first + length - 1, span.last) }
    }
    // When the lead ends, the row still has an element to go for each of the lead's places.
    :one_by_one => Span { first: span.first, last: max(span.last, @span.last + @places) }
  }
}

// Returns the earliest start from which a row could take one element a cycle, and stay behind this
// lead. The lead's pace is even, so the first or the last element that waits is what settles that.
fn Lead.earliest_start(self, length: Length) -> Int {
  spec first = @span.first
  spec last = @span.last

  proved require @places < length and @span.is_done_by(Int.max_value())
  claim never panics
  claim result <= last
  claim every element in @places..length {
    result + (element - @places) >= cycle(first, last, element, length)
  } by {
    keeps_its_pace(last - first, @places, element, length)
    keeps_its_pace(last - first, element, length - 1, length)
  }

  // A cycle sooner, one of those two would be early.
  claim result == cycle(first, last, @places, length) or result + (length - 1 - @places) == last

  max(@span.at(@places, length), @span.last - (length - 1 - @places))
}

// Whether it ends from 0 to this cycle, and is short enough for `at` not to overflow.
pub spec fn Span.is_done_by(self, finish: Int) -> Bool {
  0 <= @last <= finish and @last - @first <= 1 << 57
}

pub spec fn cycle(first: Int, last: Int, element: Int, length: Int) -> Int {
  if length <= 1 { first } else { first + (last - first) * element / (length - 1) }
}

// A span whose ends are both behind another's is behind it all along. The two spans have these
// durations, and the follower starts `lead` cycles later.
pub proof fn spread_stays_behind(leader: Int, follower: Int, lead: Int, length: Int) {
  require leader >= 0, follower >= 0, lead >= 0, lead + follower >= leader
  claim every element in 0..length {
    lead + cycle(0, follower, element, length) >= cycle(0, leader, element, length)
  }
}

// Any part of a span takes at least a cycle an element if the whole does, and otherwise at most
// that.
proof fn keeps_its_pace(duration: Int, from: Int, to: Int, length: Int) {
  spec taken = cycle(0, duration, to, length) - cycle(0, duration, from, length)

  require duration >= 0, 0 <= from <= to, length > 1

  claim if duration >= length - 1 { taken >= to - from } else { taken <= to - from }
}
