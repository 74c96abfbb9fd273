// Decides when each instruction starts and ends, from when its unit and its registers are ready.
//
// All the vector work in flight has the same length, since a change of length waits for it. So one
// instruction's span can be compared with another's by its two ends.

import ./design { Design, Unit }
import ./needs { Needs, slot_count }
import ./rows { Length }
import ./span { Span }

const unit_count = Unit.all.size

pub type Scoreboard {
  pub readonly design: Design,
  pub readonly next_start: Int = 0,  // Instructions start in order, and at most one in a cycle.
  pub readonly unit_free: [Int; unit_count] = [0; unit_count],
  pub readonly ready: [Span; slot_count] = [Span { first: 0, last: 0 }; slot_count],
  pub readonly last_read: [Int; slot_count] = [0; slot_count],
  pub readonly vectors_done: Int = 0,
}

// When an instruction's elements enter its unit, and when the last of its registers is whole.
pub data Booking { span: Span, registers_ready: Int }

pub fn Scoreboard.new(design: Design) -> Scoreboard { Scoreboard { design } }

// Makes the next start cycle 0, and any earlier cycle 0 too. Returns the cycle that it was.
pub fn Scoreboard.rewind(edit self) -> Int {
  proved require @is_done_by(Int.max_value())
  claim never panics
  claim result == old @next_start and @next_start == 0 and @design == old @design
  claim @vectors_done == max(old @vectors_done - result, 0)
  claim every unit, free in old @unit_free { @unit_free[unit] == max(free - result, 0) }
  claim every slot, read_at in old @last_read { @last_read[slot] == max(read_at - result, 0) }
  claim every slot, span in old @ready {
    @ready[slot].first == max(span.first - result, 0)
      and @ready[slot].last == max(span.last - result, 0)
  }

  now = replace(edit @next_start, 0)
  for edit free in @unit_free { free = max(free - now, 0) }
  for edit span in @ready {
    span = Span { first: max(span.first - now, 0), last: max(span.last - now, 0) }
  }

  for edit read_at in @last_read { read_at = max(read_at - now, 0) }
  @vectors_done = max(@vectors_done - now, 0)
  now
}

// Holds the next instruction back until every vector result has arrived.
pub inline fn Scoreboard.drain(edit self) { @next_start = max(@next_start, @vectors_done) }

// Returns the earliest booking that the unit and the registers allow.
pub inline fn Scoreboard.earliest(self, needs: Needs, length: Length) -> Booking {
  var first = max(@next_start, @unit_free[Int(needs.unit)]), registers_ready = 0
  for slot in needs.registers {
    first = max(first, @ready[slot].first)
    registers_ready = max(registers_ready, @ready[slot].last)
  }

  var last = max(first + max(length - 1, 0), registers_ready)

  // It mustn't overwrite an element before a slower, earlier instruction has read it.
  if needs.destination is :row(slot) { last = max(last, @last_read[slot]) }
  Booking { span: Span { first, last }, registers_ready }
}

// Records that an instruction's elements enter its unit over a span.
pub inline fn Scoreboard.book(edit self, needs: Needs, span: Span) {
  latency = @design.latency(needs.unit)
  done = span.last + latency
  @next_start = span.first + 1
  @unit_free[Int(needs.unit)] = span.last + 1
  if needs.is_vector {
    @vectors_done = max(@vectors_done, done)
    for slot in needs.registers { @last_read[slot] = max(@last_read[slot], span.last) }
  }

  match needs.destination {
    :nothing => {}
    :row(slot) if @design.chaining => @ready[slot] = Span {
      first: span.first + latency,
      last: done,
    }
    :row(slot) | :scalar(slot) => @ready[slot] = Span { first: done, last: done }
  }
}

// Books an instruction for the scalar unit, and returns its cycle. This is a shortcut for
// `earliest` and `book`, since that unit is always free, takes one cycle and never touches a row.
pub inline fn Scoreboard.book_scalar(edit self, needs: Needs) -> Int {
  var start = @next_start
  for slot in needs.registers { start = max(start, @ready[slot].last) }
  @next_start = start + 1
  if needs.destination is :scalar(slot) {
    @ready[slot] = Span { first: start + 1, last: start + 1 }
  }

  start
}

// Whether every cycle on record is from 0 to this one.
pub spec fn Scoreboard.is_done_by(self, finish: Int) -> Bool {
  0 <= @next_start <= finish
    and 0 <= @vectors_done <= finish
    and (every free in @unit_free { 0 <= free <= finish })
    and (every read_at in @last_read { 0 <= read_at <= finish })
    and every span in @ready { 0 <= span.first and span.last <= finish }
}
