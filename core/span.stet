// When a row's elements pass some point, such as the entrance to a unit.
//
// They're spread evenly from the first one's cycle to the last one's, so those two numbers stand
// for them all. If neither end of one span is earlier than another's, then no element between is
// either, which is why chaining needs no loop over elements or cycles. Only a slide, which pairs
// each element with another, calls for one.

import ./rows { Element, Length }

pub data Span { first: Int, last: Int } where first <= last

// Returns the cycle of one element, in a row of the given length.
pub inline fn Span.at(self, element: Element, length: Length) -> Int {
  require element < length
  claim result == cycle(@first, @last, element, length)
  claim @first <= result <= @last

  // Most rows go at full speed, and need no division.
  if element == 0 or @last - @first == length - 1 { return @first + element }
  @first + (@last - @first) * element / (length - 1)
}

// Counts cycles from `now`. A span that's over by then is forgotten. Any other keeps its first
// cycle, even if that's past, since the cycles of its later elements depend on it.
pub inline fn Span.rewound(self, now: Int) -> Span {
  proved require now >= 0 and @is_done_by(Int.max_value())

  if @last <= now {
    Span { first: 0, last: 0 }
  } else {
    Span { first: @first - now, last: @last - now }
  }
}

// A row that another has to stay some places behind. The other's element i waits for element
// i + places of this one, if that's within the length.
pub data Lead { span: Span, places: Element } where places > 0

// Returns the earliest span that's behind a lead, and no earlier than this one at either end. Its
// start is settled first. Rounding can make any element the one that settles its end.
pub fn Span.behind(self, lead: Lead, length: Length) -> Span {
  require lead.places < length

  first = max(@first, lead.span.at(lead.places, length))
  var duration = max(@last - first, length - 1)
  for element in 1..length - lead.places {
    wait = lead.span.at(element + lead.places, length) - first
    if wait > 0 and wait * (length - 1) > duration * element {
      duration = (wait * (length - 1)).ceil_div(element)
    }
  }

  Span { first, last: first + duration }
}

// Whether it ends from 0 to this cycle, and is short enough for `at` not to overflow.
pub spec fn Span.is_done_by(self, finish: Int) -> Bool {
  0 <= @last <= finish and @last - @first <= 1 << 57
}

pub spec fn cycle(first: Int, last: Int, element: Int, length: Int) -> Int {
  if length <= 1 { first } else { first + (last - first) * element / (length - 1) }
}

// A span whose ends are both at least `gap` behind another's is that far behind all along.
pub proof fn stays_behind(leader: Span, follower: Span, gap: Int, length: Length) {
  require follower.first >= leader.first + gap, follower.last >= leader.last + gap
  claim every element in 0..length {
    cycle(follower.first, follower.last, element, length)
      >= cycle(leader.first, leader.last, element, length) + gap
  }

  lead = follower.first - leader.first - gap
  spread_stays_behind(leader.last - leader.first, follower.last - follower.first, lead, length)
}

// The same, for spans of these durations, where the follower starts `lead` cycles later.
pub proof fn spread_stays_behind(leader: Int, follower: Int, lead: Int, length: Int) {
  require leader >= 0, follower >= 0, lead >= 0, lead + follower >= leader
  claim every element in 0..length {
    lead + cycle(0, follower, element, length) >= cycle(0, leader, element, length)
  }
}
