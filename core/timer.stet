// Gives each instruction its cycles, by asking the scoreboard and then the banks.

import ./banks { Banks }
import ./design { Design, Unit }
import ./machine { Outcome }
import ./needs { Needs }
import ./rows { Element, Length }
import ./scoreboard { Scoreboard }
import ./span { Span }

// When one instruction ran.
pub data Timing {
  instruction: Int,  // Its number in the program.
  unit: Unit,
  length: Length,  // This is 1 for a scalar instruction.
  start: Int,      // The cycle at which its first element enters the unit.
  end: Int,        // The cycle at which its last element does.
  latency: Int,
  is_chained: Bool,
  bank_delay: Int,  // How much later it ends because of busy banks.
}

// Returns the cycle at which an element enters the unit. Its result is ready `latency` later.
pub fn Timing.cycle_of(self, element: Element) -> Int {
  require element < @length, @start <= @end

  Span { first: @start, last: @end }.at(element, @length)
}

// Returns the cycle at which the instruction's last result is ready.
pub fn Timing.finish(self) -> Int { @end + @latency }

pub type Timer { scoreboard: Scoreboard, banks: Banks }

pub fn Timer.new(design: Design) -> Timer {
  Timer {
    scoreboard: Scoreboard.new(design),
    banks: Banks.new(design.banks, design.bank_busy_cycles),
  }
}

// Times an instruction that has just been carried out.
pub inline fn Timer.time(
  edit self,
  instruction: Int,
  needs: Needs,
  outcome: Outcome,
  vector_length: Length,
) -> Timing {
  unit = needs.unit
  if unit is :scalar {
    if outcome is :changed_length { @scoreboard.drain() }
    start = @scoreboard.book_scalar(needs)
    return Timing {
      instruction,
      unit,
      length: 1,
      start,
      end: start,
      latency: 1,
      is_chained: false,
      bank_delay: 0,
    }
  }

  length: Length = if needs.is_vector { vector_length } else { 1 }
  booking = @scoreboard.earliest(needs, length)
  var span = booking.span
  if outcome is :accessed(access) { span = @banks.reserve(access, length, span) }
  @scoreboard.book(needs, span)

  Timing {
    instruction,
    unit,
    length,
    start: span.first,
    end: span.last,
    latency: @scoreboard.design.latency(unit),
    is_chained: span.first < booking.registers_ready,
    bank_delay: span.last - booking.span.last,
  }
}
