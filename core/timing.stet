// What a trace tells its caller about each instruction.

import ./design { Unit }
import ./rows { Element, Length, Row }
import ./span { Span, cycle }

// When one instruction ran.
pub data Timing {
  instruction: Int,  // Its number in the program.
  unit: Unit,
  length: Length,  // This is 1 for a scalar instruction.
  start: Int,      // The cycle at which its first element enters the unit.
  end: Int,        // The cycle at which its last element does.
  latency: Int,
  is_chained: Bool,
  bank_delay: Int,  // How much later it ends because of busy banks.

  // How long after the start each element of a gather or a scatter enters. Others are spread
  // evenly.
  offsets: Frozen<Row>? = none,
}

// Other packages can't print a record that holds a Frozen unless it has this.
Timing is Shown {
  fn text(self) -> Text {
    offsets = if @offsets is some(row) { ", offsets: {row[..@length]}" } else { "" }
    "Timing \{ instruction: {@instruction}, unit: {@unit}, length: {@length}, start: {@start}, "
      + "end: {@end}, latency: {@latency}, is_chained: {@is_chained}, "
      + "bank_delay: {@bank_delay}{offsets} }"
  }
}

// Returns the cycle at which an element enters the unit. Its result is ready `latency` later.
pub fn Timing.cycle_of(self, element: Element) -> Int {
  require element < @length, @start <= @end
  claim result == @entry(element)

  if @offsets is some(offsets) { return @start + offsets[element] }
  Span { first: @start, last: @end }.at(element, @length)
}

// Returns the cycle at which the instruction's last result is ready.
pub fn Timing.finish(self) -> Int { @end + @latency }

// The cycle that the claims about timings give an element.
pub spec fn Timing.entry(self, element: Int) -> Int {
  offsets = @offsets else return cycle(@start, @end, element, @length)
  @start + (offsets.get(element) else 0)
}
