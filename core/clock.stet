// Times a run, one stretch after another, and keeps its totals. A stretch is looked up in the
// memo, and only goes to the timer if it isn't there.

import ./design { Design }
import ./memo { Effect, Memo, State, no_state }
import ./needs { Needs }
import ./rows { Length }
import ./stretch { Notation, Stretch }
import ./timer { Timed, Timer, Timing }
import ./tuning { Tuning }

// The totals for a run, which begins at cycle 0 with every unit idle.
pub data Report {
  cycles: Int = 0,  // The cycle at which the last result arrives.
  instructions: Int = 0,
  chained: Int = 0,     // The instructions that started before the whole of a register was ready.
  bank_delay: Int = 0,  // The sum of the instructions' bank delays.
}

// A run's totals, and the timing of each instruction in the order that they ran.
pub data Trace { report: Report, timings: List<Timing> }

// How many stretches the clock saves up for before it starts remembering again.
const memo_burst = 16

pub type Clock {
  pub readonly notation: Notation,
  pub readonly instructions: Int = 0,
  chained: Int = 0,
  bank_delay: Int = 0,
  is_traced: Bool,
  timings: List<Timing> = [],

  // The run is at `state`, or at `timer` if that's no_state. Their cycle 0 is the run's `origin`.
  origin: Int = 0,
  state: State = no_state,
  timer: Timer,

  memo: Memo = Memo.new(),
  memo_bytes: Size,
  banks: Int,
  price: Int,       // The instructions that pay for remembering one stretch.
  spent: Int = 0,   // Those that have paid already.
  missed: Int = 0,  // Those that weren't in the memo.
}

pub fn Clock.new(design: Design, length: Length, is_traced: Bool, tuning: Tuning) -> Clock {
  Clock {
    notation: Notation.new(design.banks),
    is_traced,
    timer: Timer.new(design, length),
    memo_bytes: tuning.memo_bytes,
    banks: design.banks,
    // A timer has about 128 words, and one for each bank.
    price: tuning.instructions_per_memo * (128 + design.banks) / 128,
  }
}

// Times a stretch that has just run. `needs` has those of the whole program.
pub inline fn Clock.advance(edit self, needs: [Needs], stretch: Stretch) {
  @instructions += stretch.count
  effect = @memo.find(@state, stretch) else return @work_out(needs, stretch)
  if @is_traced {
    add_later(edit @timings, @memo.timings[effect.first_timing..][..stretch.count], @origin)
  }

  @state = effect.next
  @origin += effect.cycles
  @chained += effect.chained
  @bank_delay += effect.bank_delay
}

fn add_later(edit to: List<Timing>, timings: [Timing], cycles: Int) {
  for timing in timings { to.push(later(timing, cycles)) }
}

inline fn later(timing: Timing, cycles: Int) -> Timing {
  Timing { ..timing, start: timing.start + cycles, end: timing.end + cycles }
}

fn Clock.work_out(edit self, needs: [Needs], stretch: Stretch) {
  var before = replace(edit @state, no_state)
  if before != no_state { @timer = @memo.timer_of(before) }

  timed = @timer.time_stretch(needs, stretch, @notation, @is_traced)
  add_later(edit @timings, timed.timings, @origin)
  Timed { chained, bank_delay, .. } = timed
  @missed += stretch.count
  @chained += chained
  @bank_delay += bank_delay
  if @instructions - @spent < @price * if before == no_state { memo_burst } else { 1 } { return }

  @spent += @price
  if @memo.bytes(@banks) > @memo_bytes {
    (@memo, before) = (Memo.new(), no_state)
    if @missed > @instructions / 2 { @price *= 2 }  // This program seldom repeats itself.
  }

  cycles = @timer.rewind()
  @state = @memo.state_of(@timer)
  if before != no_state {
    first_timing = @memo.timings.size
    @memo.add(before, stretch, Effect { next: @state, cycles, chained, bank_delay, first_timing })
    @memo.timings.extend(timed.timings)
  }

  @origin += cycles
}

pub fn Clock.into_trace(take self) -> Trace {
  finish = if @state == no_state { @timer.finish } else { @memo.timer_of(@state).finish }
  report = Report {
    cycles: @origin + finish,
    instructions: @instructions,
    chained: @chained,
    bank_delay: @bank_delay,
  }

  Trace { report, timings: take @timings }
}
