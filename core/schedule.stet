// What it means for a run's timings to be safe. Nothing here is compiled, and nothing here knows
// how the timings were found: it only asks whether real hardware could have kept to them.

import ./design { Design }
import ./indexed { IndexedAccess }
import ./needs { Needs, Slide }
import ./rows { Row, has, max_length }
import ./span { cycle }

// One instruction that ran. Element i of a load or a store is in the bank of base + i * stride,
// unless it's a gather or a scatter, which has `indexed`.
pub spec data Event {
  needs: Needs,
  base: Int,
  stride: Int,
  indexed: IndexedAccess?,
  length: Int,
  start: Int,
  end: Int,
  latency: Int,
  offsets: Row?,  // From the start to each element's entry, unless they're spread evenly.
}

pub spec fn Event.entry(self, element: Int) -> Int {
  offsets = @offsets else return cycle(@start, @end, element, @length)
  @start + (offsets.get(element) else 0)
}

pub spec fn Event.finish(self) -> Int { @end + @latency }

pub spec fn Event.bank(self, element: Int, design: Design) -> Int {
  if @indexed is some(access) { return access.bank(element, design.banks) }
  (@base + element * @stride).floor_mod(design.banks)
}

pub spec fn Event.uses_bank(self, element: Int) -> Bool {
  access = @indexed else return true
  0 <= element < max_length and has(access.active, element)
}

pub spec fn Event.later(self, cycles: Int) -> Event {
  Event { ..self, start: @start + cycles, end: @end + cycles }
}

// It has its unit's latency, has a cycle for each element, and doesn't collide with itself.
pub spec fn Event.is_sound(self, design: Design) -> Bool {
  opaque

  @latency == design.latency(@needs.unit)
    and @end - @start >= max(@length - 1, 0)
    and @is_in_order()
    and (@needs.unit is not :memory or every second in 0..@length {
      every first in 0..second { @leaves_bank_free(first, self, second, design) }
    })
}

// Elements that aren't spread evenly still enter one after another, from the start to the end.
pub spec fn Event.is_in_order(self) -> Bool {
  @offsets is none or every element in 0..@length {
    @start <= @entry(element) <= @end - (@length - 1 - element)
      and (element == 0 or @entry(element) > @entry(element - 1))
  }
}

// All that an instruction owes to any that ran before it.
pub spec fn Event.follows(self, earlier: Event, design: Design) -> Bool {
  opaque

  @start > earlier.start
    and (@needs.unit != earlier.needs.unit or @start > earlier.end)
    and @waits_for_registers(earlier, design)
    and @waits_for_banks(earlier, design)
}

pub spec fn Event.waits_for_registers(self, earlier: Event, design: Design) -> Bool {
  @waits_for_result(earlier, design)
    and @waits_for_reader(earlier)
    and @waits_to_slide(earlier)
    and @waits_for_slide(earlier)
}

// No element enters its unit before that element of a register that it names has been produced.
pub spec fn Event.waits_for_result(self, earlier: Event, design: Design) -> Bool {
  match earlier.needs.destination {
    :nothing => true
    :row(slot) if design.chaining => not @needs.names(slot)
      or every element in 0..min(@length, earlier.length) {
        @entry(element) >= earlier.entry(element) + earlier.latency
      }
    :row(slot) | :scalar(slot) => not @needs.names(slot) or @start >= earlier.finish()
  }
}

// No element is overwritten before it's been read.
pub spec fn Event.waits_for_reader(self, earlier: Event) -> Bool {
  :row(slot) = @needs.destination else return true
  not earlier.needs.names(slot) or every element in 0..min(@length, earlier.length) {
    @entry(element) >= earlier.entry(element)
  }
}

// A slide's element i also doesn't enter before element i + places of its source has been produced.
pub spec fn Event.waits_to_slide(self, earlier: Event) -> Bool {
  Slide { source, places } = @needs.slide
  places == 0
    or earlier.needs.destination != :row(source)
    or @is_after(earlier, places, earlier.latency)
}

// Element j of a slide's source isn't overwritten before the slide's element j - places has read
// it. A slide onto its own register has read it by its own turn j, and kept it if need be.
pub spec fn Event.waits_for_slide(self, earlier: Event) -> Bool {
  Slide { source, places } = earlier.needs.slide
  is_kept = places < 0 and earlier.needs.destination == :row(source)
  places == 0 or is_kept or @needs.destination != :row(source) or @is_after(earlier, -places, 0)
}

// Each element i enters at least `gap` after the earlier one's element i + places, if it has one.
pub spec fn Event.is_after(self, earlier: Event, places: Int, gap: Int) -> Bool {
  every element in 0..@length {
    not (0 <= element + places < earlier.length)
      or @entry(element) >= earlier.entry(element + places) + gap
  }
}

pub spec fn Event.waits_for_banks(self, earlier: Event, design: Design) -> Bool {
  @needs.unit is not :memory
    or earlier.needs.unit is not :memory
    or every first in 0..earlier.length {
      every second in 0..@length { earlier.leaves_bank_free(first, self, second, design) }
    }
}

// Two elements don't use the same bank, or the second comes once the first is over.
pub spec fn Event.leaves_bank_free(
  self,
  first: Int,
  next: Event,
  second: Int,
  design: Design,
) -> Bool {
  not (@uses_bank(first) and next.uses_bank(second))
    or @bank(first, design) != next.bank(second, design)
    or next.entry(second) >= @entry(first) + design.bank_busy_cycles
}

// None of this depends on where cycles are counted from.

pub proof fn sound_at_any_time(event: Event, design: Design, cycles: Int) {
  require event.is_sound(design)
  claim event.later(cycles).is_sound(design)
}

pub proof fn follows_at_any_time(event: Event, earlier: Event, design: Design, cycles: Int) {
  require event.follows(earlier, design)
  claim event.later(cycles).follows(earlier.later(cycles), design)
}
