// Times a run, one stretch after another, and keeps its totals.

import hint
import ./design { Design }
import ./needs { Needs }
import ./rows { Length }
import ./stretch { Notation, Stretch }
import ./timer { Timer, Timing }

// The totals for a run, which begins at cycle 0 with every unit idle.
pub data Report {
  cycles: Int = 0,  // The cycle at which the last result arrives.
  instructions: Int = 0,
  chained: Int = 0,     // The instructions that started before the whole of a register was ready.
  bank_delay: Int = 0,  // The sum of the instructions' bank delays.
}

// A run's totals, and the timing of each instruction in the order that they ran.
pub data Trace { report: Report, timings: List<Timing> }

pub type Clock {
  pub readonly notation: Notation,
  pub readonly instructions: Int = 0,
  chained: Int = 0,
  bank_delay: Int = 0,
  is_traced: Bool,
  timings: List<Timing> = [],
  timer: Timer,
}

pub fn Clock.new(design: Design, length: Length, is_traced: Bool) -> Clock {
  Clock { notation: Notation.new(design.banks), is_traced, timer: Timer.new(design, length) }
}

// Times a stretch that has just run. `needs` has those of the whole program.
pub fn Clock.advance(edit self, needs: [Needs], stretch: Stretch) {
  hint.no_inline()
  @instructions += stretch.count
  @timer.time_stretch(needs, stretch, @notation, timing => {
    @chained += Int(timing.is_chained)
    @bank_delay += timing.bank_delay
    if @is_traced { @timings.push(timing) }
  })
}

pub fn Clock.into_trace(take self) -> Trace {
  report = Report {
    cycles: @timer.finish,
    instructions: @instructions,
    chained: @chained,
    bank_delay: @bank_delay,
  }

  Trace { report, timings: take @timings }
}
