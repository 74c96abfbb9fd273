// Decides when each instruction starts and ends, from when its unit and its registers are ready.
//
// All the vector work in flight has the same length, since a change of length waits for it. So one
// instruction's span can be compared with another's by its two ends. A gather's or a scatter's
// elements aren't spread evenly, so it waits for them one by one, and is then on record as if all
// its waiting had come first.

import ./design { Design, Unit }
import ./needs { Needs, Slide, slot_count }
import ./rows { Element, Length, Row, has, max_length }
import ./span { Lead, Spacing, Span, cycle }

const unit_count = Unit.all.size

// The latest instruction in a unit, which reads its registers over this span. Those before it have
// read all of theirs.
pub data Occupant { span: Span, register_bits: u64, slide: Slide = Slide {} }

const vacant = Occupant { span: Span { first: 0, last: 0 }, register_bits: 0 }

pub type Scoreboard {
  pub readonly design: Design,
  pub readonly next_start: Int = 0,  // Instructions start in order, and at most one in a cycle.
  pub readonly unit_free: [Int; unit_count] = [0; unit_count],
  pub readonly ready: [Span; slot_count] = [Span { first: 0, last: 0 }; slot_count],
  pub readonly occupants: [Occupant; unit_count] = [vacant; unit_count],
  pub readonly vectors_done: Int = 0,
}

// When an instruction's elements enter its unit, and when the last of its registers is whole.
pub data Booking { span: Span, registers_ready: Int }

pub fn Scoreboard.new(design: Design) -> Scoreboard { Scoreboard { design } }

// Makes the next start cycle 0, and forgets what's over by then. Returns the cycle that it was.
pub fn Scoreboard.rewind(edit self) -> Int {
  proved require @is_done_by(Int.max_value())
  claim never panics
  claim result == old @next_start and @next_start == 0 and @design == old @design
  claim @vectors_done == max(old @vectors_done - result, 0)
  claim every unit, free in old @unit_free { @unit_free[unit] == max(free - result, 0) }
  claim every slot, span in old @ready { @ready[slot] == span.rewound(result) }
  claim every unit, occupant in old @occupants { @occupants[unit] == occupant.rewound(result) }

  now = replace(edit @next_start, 0)
  for edit free in @unit_free { free = max(free - now, 0) }
  for edit span in @ready { span = span.rewound(now) }
  for edit occupant in @occupants { occupant = occupant.rewound(now) }
  @vectors_done = max(@vectors_done - now, 0)
  now
}

inline fn Occupant.rewound(self, now: Int) -> Occupant {
  proved require now >= 0 and @span.is_done_by(Int.max_value())

  if @span.last <= now { vacant } else { Occupant { ..self, span: @span.rewound(now) } }
}

// Holds the next instruction back until every vector result has arrived.
pub inline fn Scoreboard.drain(edit self) { @next_start = max(@next_start, @vectors_done) }

// Whether it reads a row that an instruction with these needs would overwrite.
pub inline fn Occupant.holds_up(self, needs: Needs) -> Bool {
  needs.destination is :row(slot) and has(@register_bits, slot)
}

// Returns the earliest booking that the unit and the registers allow.
pub inline fn Scoreboard.earliest(self, needs: Needs, length: Length, spacing: Spacing) -> Booking {
  proved require @is_done_by(Int.max_value())

  var first = max(@next_start, @unit_free[Int(needs.unit)]), registers_ready = 0
  for slot in needs.registers {
    first = max(first, @ready[slot].first)
    registers_ready = max(registers_ready, @ready[slot].last)
  }

  // It mustn't overwrite an element before a slower, earlier instruction has read it.
  var last_read = 0
  if needs.destination is :row(_) {
    for occupant in @occupants {
      if occupant.holds_up(needs) { last_read = max(last_read, occupant.span.last) }
    }

    // Only a gather or a scatter can count as starting later than it did.
    in_memory = @occupants[Int(Unit.memory)]
    if in_memory.holds_up(needs) { first = max(first, in_memory.span.first) }
  }

  last = max(first + max(length - 1, 0), max(registers_ready, last_read))
  var span = Span { first, last }
  if @lead_of(needs, length) is some(lead) { span = lead.hold_back(span, length, spacing) }
  Booking { span, registers_ready }
}

// Returns what an instruction has to stay some places behind. A slide with places above 0 reads
// each element before its turn, so it follows its source's producer. One with places below 0 reads
// each after its turn, so whatever overwrites its source follows it. No instruction needs both,
// since a slide only starts once the one before it has ended.
pub inline fn Scoreboard.lead_of(self, needs: Needs, length: Length) -> Lead? {
  reader = @occupants[Int(Unit.logic)]
  lead = if 0 < needs.slide.places < length {
    Lead { span: @ready[needs.slide.source], places: needs.slide.places }
  } else if -length < reader.slide.places < 0 and needs.destination == :row(reader.slide.source) {
    Lead { span: reader.span, places: -reader.slide.places }
  } else {
    return none
  }

  if lead.span.last > @next_start { lead } else { none }
}

// Returns the earliest cycle that the unit and the registers allow for each element by itself.
// `earliest` is the span that they allow for the whole row.
pub fn Scoreboard.earliest_entries(self, needs: Needs, length: Length, earliest: Span) -> Row {
  proved require length > 0 and @is_done_by(Int.max_value())
  proved require every slot in needs.registers { @ready[slot].last <= earliest.last }
  proved require every occupant in @occupants {
    not occupant.holds_up(needs) or occupant.span.last <= earliest.last
  }

  proved require if @lead_of(needs, length) is some(lead) { lead.span.last <= earliest.last }
  claim never panics
  claim result[length - 1] == earliest.last
  claim every element in 0..length { earliest.first <= result[element] <= earliest.last }
  claim every slot in needs.registers { are_behind(result, @ready[slot], 0, length) }
  claim every occupant in @occupants {
    not occupant.holds_up(needs) or are_behind(result, occupant.span, 0, length)
  }

  claim if @lead_of(needs, length) is some(lead) {
    are_behind(result, lead.span, lead.places, length)
  }

  var entries = [earliest.first; max_length]
  entries[length - 1] = earliest.last
  for slot in needs.registers {
    if @ready[slot].last > earliest.first { keep_behind(edit entries, @ready[slot], 0, length) }
  }

  for occupant in @occupants {
    if occupant.holds_up(needs) { keep_behind(edit entries, occupant.span, 0, length) }
  }

  if @lead_of(needs, length) is some(lead) {
    keep_behind(edit entries, lead.span, lead.places, length)
  }

  entries
}

fn keep_behind(edit entries: Row, leader: Span, places: Element, length: Length) {
  proved require leader.is_done_by(Int.max_value())
  claim never panics
  claim are_behind(entries, leader, places, length)
  claim every element in 0..length {
    (old entries)[element] <= entries[element] <= max((old entries)[element], leader.last)
  }

  for element in 0..length - places {
    entries[element] = max(entries[element], leader.at(element + places, length))
  }
}

// Records that an instruction has started, and that its elements count as entering over a span.
pub inline fn Scoreboard.book(edit self, needs: Needs, start: Int, span: Span) {
  latency = @design.latency(needs.unit)
  done = span.last + latency
  @next_start = start + 1
  @unit_free[Int(needs.unit)] = span.last + 1
  @occupants[Int(needs.unit)] = Occupant {
    span,
    register_bits: needs.register_bits,
    slide: needs.exposed_slide(),
  }

  if needs.is_vector { @vectors_done = max(@vectors_done, done) }

  match needs.destination {
    :nothing => {}
    :row(slot) if @design.chaining => @ready[slot] = Span {
      first: span.first + latency,
      last: done,
    }
    :row(slot) | :scalar(slot) => @ready[slot] = Span { first: done, last: done }
  }
}

// Books an instruction for the scalar unit, and returns its cycle. This is a shortcut for
// `earliest` and `book`, since that unit is always free, takes one cycle and never touches a row.
pub inline fn Scoreboard.book_scalar(edit self, needs: Needs) -> Int {
  var start = @next_start
  for slot in needs.registers { start = max(start, @ready[slot].last) }
  @next_start = start + 1
  if needs.destination is :scalar(slot) {
    @ready[slot] = Span { first: start + 1, last: start + 1 }
  }

  start
}

// Whether every wait on record ends from 0 to this cycle.
pub spec fn Scoreboard.is_done_by(self, finish: Int) -> Bool {
  0 <= @next_start <= finish
    and 0 <= @vectors_done <= finish
    and (every free in @unit_free { 0 <= free <= finish })
    and (every occupant in @occupants { occupant.span.is_done_by(finish) })
    and every span in @ready { span.is_done_by(finish) }
}

spec fn are_behind(entries: Row, leader: Span, places: Element, length: Length) -> Bool {
  every element in 0..length - places {
    entries[element] >= cycle(leader.first, leader.last, element + places, length)
  }
}
