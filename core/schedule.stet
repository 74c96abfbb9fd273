// What it means for a run's timings to be safe. Nothing here is compiled, and nothing here knows
// how the timings were found: it only asks whether real hardware could have kept to them.

import ./design { Design }
import ./needs { Needs }
import ./span { cycle }

// One instruction that ran. Element i of a load or a store is in the bank of base + i * stride.
pub spec data Event {
  needs: Needs,
  base: Int,
  stride: Int,
  length: Int,
  start: Int,
  end: Int,
  latency: Int,
}

pub spec fn Event.entry(self, element: Int) -> Int { cycle(@start, @end, element, @length) }

pub spec fn Event.finish(self) -> Int { @end + @latency }

pub spec fn Event.bank(self, element: Int, design: Design) -> Int {
  (@base + element * @stride).floor_mod(design.banks)
}

pub spec fn Event.later(self, cycles: Int) -> Event {
  Event { ..self, start: @start + cycles, end: @end + cycles }
}

// It has its unit's latency, has a cycle for each element, and doesn't collide with itself.
pub spec fn Event.is_sound(self, design: Design) -> Bool {
  opaque

  @latency == design.latency(@needs.unit)
    and @end - @start >= max(@length - 1, 0)
    and (@needs.unit is not :memory or every second in 0..@length {
      every first in 0..second { @leaves_bank_free(first, self, second, design) }
    })
}

// All that an instruction owes to any that ran before it.
pub spec fn Event.follows(self, earlier: Event, design: Design) -> Bool {
  opaque

  @start > earlier.start
    and (@needs.unit != earlier.needs.unit or @start > earlier.end)
    and @waits_for_result(earlier, design)
    and @waits_for_reader(earlier)
    and @waits_for_banks(earlier, design)
}

// No element enters its unit before that element of a register that it names has been produced.
pub spec fn Event.waits_for_result(self, earlier: Event, design: Design) -> Bool {
  match earlier.needs.destination {
    :nothing => true
    :row(slot) if design.chaining => not @needs.names(slot)
      or every element in 0..min(@length, earlier.length) {
        @entry(element) >= earlier.entry(element) + earlier.latency
      }
    :row(slot) | :scalar(slot) => not @needs.names(slot) or @start >= earlier.finish()
  }
}

// No element is overwritten before it's been read.
pub spec fn Event.waits_for_reader(self, earlier: Event) -> Bool {
  :row(slot) = @needs.destination else return true
  not earlier.needs.names(slot) or every element in 0..min(@length, earlier.length) {
    @entry(element) >= earlier.entry(element)
  }
}

pub spec fn Event.waits_for_banks(self, earlier: Event, design: Design) -> Bool {
  @needs.unit is not :memory
    or earlier.needs.unit is not :memory
    or every first in 0..earlier.length {
      every second in 0..@length { earlier.leaves_bank_free(first, self, second, design) }
    }
}

// Two accesses are to different banks, or the second comes once the first is over.
pub spec fn Event.leaves_bank_free(
  self,
  first: Int,
  next: Event,
  second: Int,
  design: Design,
) -> Bool {
  @bank(first, design) != next.bank(second, design)
    or next.entry(second) >= @entry(first) + design.bank_busy_cycles
}

// None of this depends on where cycles are counted from.

pub proof fn sound_at_any_time(event: Event, design: Design, cycles: Int) {
  require event.is_sound(design)
  claim event.later(cycles).is_sound(design)
}

pub proof fn follows_at_any_time(event: Event, earlier: Event, design: Design, cycles: Int) {
  require event.follows(earlier, design)
  claim event.later(cycles).follows(earlier.later(cycles), design)
}
