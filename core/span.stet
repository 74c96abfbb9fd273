// When a row's elements pass some point, such as the entrance to a unit.
//
// They're spread evenly from the first one's cycle to the last one's, so those two numbers stand
// for them all. If neither end of one span is earlier than another's, then no element between is
// either, which is why chaining needs no loop over elements or cycles.

import ./rows { Element, Length }

pub data Span { first: Int, last: Int }

// Returns the cycle of one element, in a row of the given length.
pub inline fn Span.at(self, element: Element, length: Length) -> Int {
  require element < length, @first <= @last

  // Most rows go at full speed, and need no division.
  if element == 0 or @last - @first == length - 1 { return @first + element }
  @first + (@last - @first) * element / (length - 1)
}
