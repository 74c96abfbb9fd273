// When a row's elements pass some point, such as the entrance to a unit.
//
// They're spread evenly from the first one's cycle to the last one's, so those two numbers stand
// for them all. If neither end of one span is earlier than another's, then no element between is
// either, which is why chaining needs no loop over elements or cycles. Only a slide, which pairs
// each element with another, calls for one.

import ./rows { Element, Length }

pub data Span { first: Int, last: Int } where first <= last

// Returns the cycle of one element, in a row of the given length.
pub inline fn Span.at(self, element: Element, length: Length) -> Int {
  require element < length
  claim result == cycle(@first, @last, element, length)
  claim @first <= result <= @last

  // Most rows go at full speed, and need no division.
  if element == 0 or @last - @first == length - 1 { return @first + element }
  @first + (@last - @first) * element / (length - 1)
}

// Counts cycles from `now`. A span that's over by then is forgotten. Any other keeps its first
// cycle, even if that's past, since the cycles of its later elements depend on it.
pub inline fn Span.rewound(self, now: Int) -> Span {
  proved require now >= 0 and @is_done_by(Int.max_value())

  if @last <= now {
    Span { first: 0, last: 0 }
  } else {
    Span { first: @first - now, last: @last - now }
  }
}

// A row that another has to stay some places behind. The other's element i waits for element
// i + places of this one, if that's within the length.
pub data Lead { span: Span, places: Element } where places > 0

// Returns the cycle that an element behind this lead waits for.
fn Lead.due(self, element: Element, length: Length) -> Int {
  proved require element + @places < length and @span.is_done_by(Int.max_value())
  claim never panics

  @span.at(element + @places, length)
}

// Returns the earliest span that's behind a lead, and no earlier than this one at either end. Its
// start is settled first. Rounding can make any element the one that settles its end.
pub fn Span.behind(self, lead: Lead, length: Length) -> Span {
  proved require lead.places < length and @keeps_pace(length) and lead.span.keeps_pace(length)
  proved require 0 <= @first and @last <= 1 << 60 and lead.span.is_done_by(1 << 60)
  claim never panics
  claim @first <= result.first <= max(@first, lead.span.last) and result.last >= @last
  claim result.last - result.first >= length - 1 and result.keeps_pace(length)
  claim result.is_behind(lead, length)

  first = max(@first, lead.due(0, length))
  var duration = max(@last - first, length - 1)
  for element in 1..length - lead.places {
    invariant max(@last - first, length - 1) <= duration <= (length - 1) * slowest_pace
    invariant every done in 0..element {
      first + cycle(0, duration, done, length)
        >= cycle(lead.span.first, lead.span.last, done + lead.places, length)
    }

    spec shorter = duration
    wait = lead.due(element, length) - first
    proof steps_keep_pace(lead.span, lead.places, element, length)
    duration = stretched(duration, element, wait, length)
    proof spread_stays_behind(shorter, duration, 0, length)
  }

  Span { first, last: first + duration }
}

// Lengthens a row's duration just enough for an element to enter `wait` cycles after its start.
inline fn stretched(duration: Int, element: Element, wait: Int, length: Length) -> Int {
  proved require 0 < element < length and wait <= element * slowest_pace
  proved require 0 <= duration <= (length - 1) * slowest_pace
  claim never panics
  claim duration <= result <= (length - 1) * slowest_pace
  claim cycle(0, result, element, length) >= wait

  if wait <= 0 or wait * (length - 1) <= duration * element { return duration }
  (wait * (length - 1)).ceil_div(element)
}

// Whether it ends from 0 to this cycle, and is short enough for `at` not to overflow.
pub spec fn Span.is_done_by(self, finish: Int) -> Bool {
  0 <= @last <= finish and @last - @first <= 1 << 57
}

// No bank is busy for longer than this, and nothing else spreads a row out.
const slowest_pace = 65_536

pub spec fn Span.keeps_pace(self, length: Int) -> Bool {
  @last - @first <= max(length - 1, 0) * slowest_pace
}

pub spec fn Span.is_behind(self, lead: Lead, length: Int) -> Bool {
  every element in 0..length - lead.places {
    cycle(@first, @last, element, length)
      >= cycle(lead.span.first, lead.span.last, element + lead.places, length)
  }
}

pub spec fn cycle(first: Int, last: Int, element: Int, length: Int) -> Int {
  if length <= 1 { first } else { first + (last - first) * element / (length - 1) }
}

// A span whose ends are both at least `gap` behind another's is that far behind all along.
pub proof fn stays_behind(leader: Span, follower: Span, gap: Int, length: Length) {
  require follower.first >= leader.first + gap, follower.last >= leader.last + gap
  claim every element in 0..length {
    cycle(follower.first, follower.last, element, length)
      >= cycle(leader.first, leader.last, element, length) + gap
  }

  lead = follower.first - leader.first - gap
  spread_stays_behind(leader.last - leader.first, follower.last - follower.first, lead, length)
}

// The same, for spans of these durations, where the follower starts `lead` cycles later.
pub proof fn spread_stays_behind(leader: Int, follower: Int, lead: Int, length: Int) {
  require leader >= 0, follower >= 0, lead >= 0, lead + follower >= leader
  claim every element in 0..length {
    lead + cycle(0, follower, element, length) >= cycle(0, leader, element, length)
  }
}

proof fn steps_keep_pace(span: Span, from: Int, steps: Int, length: Int) {
  require span.keeps_pace(length), from >= 0, steps >= 0, length > 1
  claim cycle(span.first, span.last, from + steps, length)
    <= cycle(span.first, span.last, from, length) + steps * slowest_pace
}
