// Gives each instruction its cycles, by asking the scoreboard and then the banks.

import ./banks { Access, Banks }
import ./design { Design, Unit }
import ./needs { Needs, Slot, slot_count }
import ./rows { Element, Length }
import ./scoreboard { Scoreboard }
import ./span { Span, cycle, stays_behind }
import ./stretch { Notation, Reader, Stretch }

// When one instruction ran.
pub data Timing {
  instruction: Int,  // Its number in the program.
  unit: Unit,
  length: Length,  // This is 1 for a scalar instruction.
  start: Int,      // The cycle at which its first element enters the unit.
  end: Int,        // The cycle at which its last element does.
  latency: Int,
  is_chained: Bool,
  bank_delay: Int,  // How much later it ends because of busy banks.
}

// Returns the cycle at which an element enters the unit. Its result is ready `latency` later.
pub fn Timing.cycle_of(self, element: Element) -> Int {
  require element < @length, @start <= @end
  claim result == @entry(element)

  Span { first: @start, last: @end }.at(element, @length)
}

// Returns the cycle at which the instruction's last result is ready.
pub fn Timing.finish(self) -> Int { @end + @latency }

// What an instruction did that its timing depends on.
type Outcome = done | changed_length | accessed(Access)

pub type Timer {
  scoreboard: Scoreboard,
  banks: Banks,
  length: Length,
  pub readonly finish: Int = 0,  // When every result so far is ready.
}

pub fn Timer.new(design: Design, length: Length) -> Timer {
  Timer {
    scoreboard: Scoreboard.new(design),
    banks: Banks.new(design.banks, design.bank_busy_cycles),
    length,
  }
}

// Counts cycles from the next start, and returns how far that moved them. What's already past can't
// hold anything up, so it's forgotten, and timers that differed only in that become equal.
pub fn Timer.rewind(edit self) -> Int {
  now = @scoreboard.rewind()
  @banks.rewind(now)
  @finish -= now
  now
}

// Times each instruction of a stretch. `all_needs` has those of the whole program.
pub inline fn Timer.time_stretch(
  edit self,
  all_needs: [Needs],
  stretch: Stretch,
  notation: Notation,
  visit: fn(Timing),
) {
  var reader = Reader.new(stretch, notation)
  var at = stretch.first
  for _ in 0..stretch.count {
    needs = all_needs[at]
    var outcome: Outcome = :done
    if needs.unit is :memory {
      outcome = :accessed(reader.access(needs.fixed_stride))
    } else if needs.sets_length {
      length = reader.length()
      if replace(edit @length, length) != length { outcome = :changed_length }
    }

    timing = @time(at, needs, outcome, @length)
    @finish = max(@finish, timing.finish())
    visit(timing)
    at = if at + 1 == stretch.first + stretch.lap { stretch.first } else { at + 1 }
  }
}

// Times an instruction that has just been carried out.
inline fn Timer.time(
  edit self,
  instruction: Int,
  needs: Needs,
  outcome: Outcome,
  vector_length: Length,
) -> Timing {
  // No element enters before that element of each of its registers has been produced.
  claim every slot in needs.registers {
    every element in 0..result.length {
      result.entry(element) >= (old self).produced(slot, element, result.length)
    }
  }

  // Its own results don't count as produced until they've left the unit, and nor does anything
  // else.
  claim every slot in 0..slot_count {
    if needs.destination is :scalar(written) | :row(written) and slot == written {
      every element in 0..result.length {
        @produced(slot, element, result.length) >= result.entry(element) + result.latency
      }
    } else {
      @scoreboard.ready[slot] == (old self).scoreboard.ready[slot]
    }
  }

  unit = needs.unit
  if unit is :scalar {
    if outcome is :changed_length { @scoreboard.drain() }
    start = @scoreboard.book_scalar(needs)
    return Timing {
      instruction,
      unit,
      length: 1,
      start,
      end: start,
      latency: 1,
      is_chained: false,
      bank_delay: 0,
    }
  }

  length: Length = if needs.is_vector { vector_length } else { 1 }
  booking = @scoreboard.earliest(needs, length)
  var span = booking.span
  if outcome is :accessed(access) { span = @banks.reserve(access, length, span) }
  prove every slot in needs.registers {
    every element in 0..length {
      cycle(span.first, span.last, element, length) >= @produced(slot, element, length)
    }
  } by {
    stays_behind(@scoreboard.ready[slot], span, 0, length)
  }

  @scoreboard.book(needs, span)

  Timing {
    instruction,
    unit,
    length,
    start: span.first,
    end: span.last,
    latency: @scoreboard.design.latency(unit),
    is_chained: span.first < booking.registers_ready,
    bank_delay: span.last - booking.span.last,
  }
}

// The claims above are written in these terms.

spec fn Timing.entry(self, element: Int) -> Int { cycle(@start, @end, element, @length) }

spec fn Timer.produced(self, slot: Slot, element: Int, length: Int) -> Int {
  cycle(@scoreboard.ready[slot].first, @scoreboard.ready[slot].last, element, length)
}
