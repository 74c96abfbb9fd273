// Gives each instruction its cycles, by asking the scoreboard and then the banks.

part proofs/timer

import ./banks { Access, Banks, latest_cycle, most_delay }
import ./design { Design, Unit }
import ./indexed { IndexedAccess }
import ./needs { Needs, Slide }
import ./rows { Length, Row, max_length }
import ./schedule { Event }
import ./scoreboard { Booking, Occupant, Scoreboard }
import ./span { Span, cycle, spread_stays_behind }
import ./stretch { Notation, Reader, Step, Stretch, read_step }
import ./timing { Timing }
import ./tuning { max_cycles }

// No instruction puts off the run's finish by more than this.
const most_cycles = 2 * most_delay

pub type Timer {
  scoreboard: Scoreboard,
  banks: Banks,
  pub readonly length: Length,
  pub readonly finish: Int = 0,  // When every result so far is ready.
}
  claim @scoreboard.is_done_by(@finish)
  claim @banks.count == @scoreboard.design.banks
  claim @banks.busy_cycles == @scoreboard.design.bank_busy_cycles
  claim @banks.last_access < max(@scoreboard.next_start, @scoreboard.unit_free[Int(Unit.memory)])
  claim every unit, occupant in @scoreboard.occupants {
    unit == Int(Unit.memory) or occupant.span.first <= @scoreboard.next_start
  }

pub fn Timer.new(design: Design, length: Length) -> Timer {
  claim result.design() == design and result.length == length and result.finish == 0

  Timer {
    scoreboard: Scoreboard.new(design),
    banks: Banks.new(design.banks, design.bank_busy_cycles),
    length,
  }
}

// Counts cycles from the next start, and returns how far that moved them. What's already past can't
// hold anything up, so it's forgotten, and timers that differed only in that become equal.
pub fn Timer.rewind(edit self) -> Int {
  claim never panics
  claim (old self).rewinds_to(self, result)

  now = @scoreboard.rewind()
  @banks.rewind(now)
  @finish -= now
  now
}

// A stretch's totals, and its timings if the run is traced.
pub data Timed { chained: Int = 0, bank_delay: Int = 0, timings: List<Timing> = [] }

// Times each instruction of a stretch. `all_needs` has those of the whole program.
pub inline fn Timer.time_stretch(
  edit self,
  all_needs: [Needs],
  stretch: Stretch,
  notation: Notation,
  is_traced: Bool,
) -> Timed {
  spec steps = stretch.steps(all_needs, notation, old @length)

  proved require @can_time(all_needs, stretch, notation)
  claim never panics
  claim (old self).gives_stretch(Setup { all_needs, notation, is_traced }, stretch, result, self)

  var reader = Reader.new(stretch, notation), timed = Timed {}
  if is_traced { timed.timings.reserve(stretch.count) }
  var at = stretch.first
  for n in 0..Int(stretch.count) {
    spec last = stretch.step(all_needs, notation, old @length, n - 1)

    invariant at == stretch.after(last.at) and @length == last.length
    invariant reader.unread == stretch.notes.bit_width() - 1 - last.noted
    invariant @design() == (old self).design()
      and (old self).is_modest(self, timed, n)
      and last.noted >= 0
    invariant if is_traced { (old self).leads_to(self, steps[..n], timed.timings, 0) }

    prove steps[n] == stretch.step(all_needs, notation, old @length, n)
    needs = all_needs[at]
    prove steps[n] == read_step(stretch.notes, notation, last, at, needs)
    access = if needs.unit is :memory {
      reader.access(needs.fixed_stride)
    } else {
      Access { base: 0, stride: 0 }
    }

    length = if needs.sets_length { reader.length() } else { @length }
    prove steps[n] == Step {
      at,
      needs,
      base: access.base,
      stride: access.stride,
      length,
      noted: stretch.notes.bit_width() - 1 - reader.unread,
    }

    spec before = self
    timing = @time(at, needs, access, length)
    timed.chained += Int(timing.is_chained)
    timed.bank_delay += timing.bank_delay
    if is_traced {
      proof one_more(old self, before, self, steps[..n], timed.timings, steps[n], timing)

      // Moving the timing itself would make a run with no trace build it too, just to drop it.
      timed.timings.push(Timing { ..timing, offsets: none })
    }

    at = if at + 1 == stretch.first + stretch.lap { stretch.first } else { at + 1 }
  }

  timed
}

// Times an instruction that has just been carried out, and has left the length at `vector_length`.
inline fn Timer.time(
  edit self,
  instruction: Int,
  needs: Needs,
  access: Access,
  vector_length: Length,
) -> Timing {
  proved require needs.sets_length or vector_length == @length
  proved require @finish < latest_cycle - 64
  spec event = event_of(result, needs, access.base, access.stride, none)

  claim never panics
  claim (old self).gives(instruction, result, event, self)
  claim @length == vector_length and result.offsets is none

  unit = needs.unit
  if unit is :scalar {
    if replace(edit @length, vector_length) != vector_length { @scoreboard.drain() }
    start = @scoreboard.book_scalar(needs)
    @finish = max(@finish, start + 1)
    timing = Timing {
      instruction,
      unit,
      length: 1,
      start,
      end: start,
      latency: 1,
      is_chained: false,
      bank_delay: 0,
    }

    proof booking_is_safe(old self, event_of(timing, needs, access.base, access.stride, none), self)
    return timing
  }

  length: Length = if needs.is_vector { vector_length } else { 1 }
  earliest = @scoreboard.earliest(needs, length, :even)
  span = if unit is :memory { @banks.reserve(access, length, earliest.span) } else { earliest.span }
  timing = book(edit @scoreboard, edit @finish, instruction, needs, length, earliest, span, none)

  spec timed = event_of(timing, needs, access.base, access.stride, none)
  prove (old self).waits(timed, @length)
  proof booking_is_safe(old self, timed, self)
  timing
}

// Times a gather or a scatter that has just been carried out.
pub fn Timer.time_indexed(
  edit self,
  instruction: Int,
  needs: Needs,
  access: IndexedAccess,
) -> Timing {
  proved require needs.unit is :memory and needs.is_vector and access.is_inside(Int.max_value())
  proved require @finish < latest_cycle - 64
  spec event = event_of(result, needs, 0, 0, access)

  claim never panics
  claim (old self).gives(instruction, result, event, self)
  claim @length == old @length

  turns = max(@length, 1)  // A row of no elements takes as long as a row of one.
  earliest = @scoreboard.earliest(needs, turns, :one_by_one)
  prove earliest.span.last <= @finish + turns
  var entries = @scoreboard.earliest_entries(needs, turns, earliest.span)
  @banks.reserve_each(access, turns, edit entries)
  prove earliest.span.first <= entries[0] <= entries[turns - 1] - (turns - 1)
  prove earliest.span.last <= entries[turns - 1] <= earliest.span.last + most_delay

  span = Span { first: entries[0], last: entries[turns - 1] }
  offsets = Frozen.of(offsets_of(entries, turns))
  timing =
    book(edit @scoreboard, edit @finish, instruction, needs, @length, earliest, span, offsets)

  spec timed = event_of(timing, needs, 0, 0, access)
  proof reserving_takes_banks(old self, self, timed, access, entries, turns)
  prove timed.is_in_order()
  prove (old self).waits(timed, @length)
  proof booking_is_safe(old self, timed, self)
  timing
}

// Puts on record an instruction whose elements enter over a span, and returns its timing. But for
// the banks, they'd have kept to `earliest`. This isn't a method, since a timer whose banks have
// been taken doesn't meet its claims again until this is done.
inline fn book(
  edit scoreboard: Scoreboard,
  edit finish: Int,
  instruction: Int,
  needs: Needs,
  length: Length,
  earliest: Booking,
  span: Span,
  take offsets: Frozen<Row>?,
) -> Timing {
  // Later instructions see a gather or a scatter as if all its waiting had come first.
  counted_first = if offsets is none { span.first } else { span.last - max(length - 1, 0) }
  scoreboard.book(needs, span.first, Span { first: counted_first, last: span.last })
  latency = scoreboard.design.latency(needs.unit)
  finish = max(finish, span.last + latency)

  Timing {
    instruction,
    unit: needs.unit,
    length,
    start: span.first,
    end: span.last,
    latency,
    is_chained: span.first < earliest.registers_ready,
    bank_delay: span.last - earliest.span.last,
    offsets,
  }
}

fn offsets_of(entries: Row, length: Length) -> Row {
  proved require every element in 0..length { 0 <= entries[0] <= entries[element] }
  claim never panics
  claim every element in 0..length { result[element] == entries[element] - entries[0] }

  var offsets = [0; max_length]
  for element in 0..length { offsets[element] = entries[element] - entries[0] }
  offsets
}

// The claims above are written in these terms.

// What timing an instruction promises, from this timer to the one `after` it, whichever way its
// elements are spaced. The event is the timing's own.
pub spec fn Timer.gives(
  self,
  instruction: Int,
  timing: Timing,
  event: Event,
  after: Timer,
) -> Bool {
  timing.instruction == instruction
    and timing.unit == event.needs.unit
    and timing.length == (if event.needs.is_vector { after.length } else { 1 })
    and 0 <= timing.start <= timing.end <= after.finish
    and 0 <= timing.bank_delay <= most_cycles
    and @finish <= after.finish <= @finish + most_cycles
    and after.design() == @design()
    and @books(event, after)
    and @admits(event, after)
}

// The event follows every instruction that this timer covers, and `after` covers it and them.
pub spec fn Timer.admits(self, event: Event, after: Timer) -> Bool {
  after.covers(event) and event.is_sound(@design()) and every past: Event {
    if @covers(past) { after.covers(past) and event.follows(past, @design()) }
  }
}

pub spec fn event_of(
  timing: Timing,
  needs: Needs,
  base: Int,
  stride: Int,
  indexed: IndexedAccess?,
) -> Event {
  Timing { length, start, end, latency, .. } = timing
  offsets = if timing.offsets is some(row) { some(row.value) } else { none }
  Event { needs, base, stride, indexed, length, start, end, latency, offsets }
}

// When an instruction's first element counts as having entered, for those that wait for it.
spec fn counted_start(event: Event) -> Int {
  if event.offsets is none { event.start } else { event.end - max(event.length - 1, 0) }
}

// What stays the same from one stretch of a run to the next.
pub spec data Setup { all_needs: List<Needs>, notation: Notation, is_traced: Bool }

// What timing a stretch promises, from this timer to the one `after` it.
pub spec fn Timer.gives_stretch(
  self,
  setup: Setup,
  stretch: Stretch,
  timed: Timed,
  after: Timer,
) -> Bool {
  Setup { all_needs, notation, is_traced } = setup
  @is_modest(after, timed, stretch.count)
    and after.design() == @design()
    and after.length == stretch.step(all_needs, notation, @length, stretch.count - 1).length
    and timed.timings.size == (if is_traced { Int(stretch.count) } else { 0 })
    and (not is_traced
      or @leads_to(after, stretch.steps(all_needs, notation, @length), timed.timings, 0))
}

// What rewinding by some cycles promises. No wait that's still due is forgotten.
pub spec fn Timer.rewinds_to(self, after: Timer, cycles: Int) -> Bool {
  after.design() == @design()
    and after.length == @length
    and 0 <= cycles <= @finish
    and after.finish == @finish - cycles
    and every past: Event {
      if @covers(past) { after.covers(past.later(-cycles)) }
    }
}

pub spec fn Timer.can_time(self, all_needs: [Needs], stretch: Stretch, notation: Notation) -> Bool {
  @finish <= max_cycles and stretch.is_readable(all_needs, notation, @length)
}

// Timing this many instructions adds little enough to each count that none can overflow.
pub spec fn Timer.is_modest(self, after: Timer, timed: Timed, count: Int) -> Bool {
  after.finish <= @finish + count * most_cycles
    and 0 <= timed.chained <= count
    and 0 <= timed.bank_delay <= count * most_cycles
    and every timing in timed.timings {
      0 <= timing.start <= timing.end <= after.finish and timing.offsets is none
    }
}

pub spec fn Timer.design(self) -> Design { @scoreboard.design }

// Whether this timer would hold back any instruction that has to wait for one that's past. Nothing
// starts before `now`, so a wait that ends by then needn't be on record.
pub spec fn Timer.covers(self, past: Event) -> Bool {
  opaque

  (board, needs) = (@scoreboard, past.needs)
  now = board.next_start
  has_result = match needs.destination {
    :nothing => true
    :row(slot) if @design().chaining => past.finish() <= now
      or (counted_start(past) + past.latency <= board.ready[slot].first
        and past.finish() <= board.ready[slot].last)
    :row(slot) | :scalar(slot) => past.finish() <= max(now, board.ready[slot].first)
  }

  // Vector work that's still in flight has the present length.
  has_rows = past.finish() <= max(now, board.vectors_done)
    and (past.length == @length or past.finish() <= now)
    and (past.end <= now or is_occupant(past, board.occupants[Int(needs.unit)]))

  has_banks = every element in 0..past.length {
    not past.uses_bank(element)
      or past.entry(element) + @banks.busy_cycles
        <= max(now, @banks.free_from(past.bank(element, @design())))
  }

  past.start < now
    and past.start <= counted_start(past) <= past.end < past.finish() <= @finish
    and past.is_in_order()
    and past.end
      < if needs.unit is :scalar { now } else { max(now, board.unit_free[Int(needs.unit)]) }
    and has_result
    and (has_rows or not needs.is_vector)
    and (has_banks or needs.unit is not :memory)
}

spec fn is_occupant(event: Event, occupant: Occupant) -> Bool {
  occupant.span.first == counted_start(event)
    and occupant.span.last == event.end
    and occupant.register_bits == event.needs.register_bits
    and occupant.slide == event.needs.exposed_slide()
}

pub spec fn step_event(step: Step, timing: Timing) -> Event {
  event_of(timing, step.needs, step.base, step.stride, step.indexed)
}

pub spec fn is_timing_of(timing: Timing, step: Step) -> Bool {
  timing.instruction == step.at
    and timing.unit == step.needs.unit
    and timing.length == if step.needs.is_vector { step.length } else { 1 }
}

// Each step has a timing, which follows those of all the steps before it.
pub spec fn is_safe(steps: [Step], timings: [Timing], design: Design) -> Bool {
  steps.size == timings.size and every n in 0..steps.size {
    event = step_event(steps[n], timings[n])
    is_timing_of(timings[n], steps[n]) and event.is_sound(design) and every earlier in 0..n {
      event.follows(step_event(steps[earlier], timings[earlier]), design)
    }
  }
}

// The timer's cycle 0 is the timings' `origin`.
pub spec fn Timer.covers_all(self, steps: [Step], timings: [Timing], origin: Int) -> Bool {
  steps.size == timings.size
    and every n in 0..steps.size { @covers(step_event(steps[n], timings[n]).later(-origin)) }
}

// These timings can safely come after whatever this timer covers, and `after` covers both. Its
// cycle 0 is this one's `origin`.
pub spec fn Timer.leads_to(
  self,
  after: Timer,
  steps: [Step],
  timings: [Timing],
  origin: Int,
) -> Bool {
  is_safe(steps, timings, @design())
    and after.covers_all(steps, timings, origin)
    and every past: Event {
      if @covers(past) {
        after.covers(past.later(-origin))
          and every n in 0..steps.size { step_event(steps[n], timings[n]).follows(past, @design()) }
      }
    }
}
