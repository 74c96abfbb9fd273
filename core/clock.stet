// Times a run, one stretch after another, and keeps its totals. A stretch is looked up in the
// memo, and only goes to the timer if it isn't there. A gather or a scatter comes between two
// stretches, and always goes to the timer.

part proofs/clock

import ./budget { Budget }
import ./design { Design }
import ./exact_memo
import ./indexed { IndexedAccess }
import ./memo { Effect, Memo, State, no_state }
import ./needs { Needs }
import ./rows { Length }
import ./safe_memo
import ./schedule
import ./stretch { Notation, Step, Stretch }
import ./timer { Setup, Timed, Timer, is_safe, step_event }
import ./timing { Timing }
import ./tuning { Tuning, max_cycles }

// The totals for a run, which begins at cycle 0 with every unit idle.
pub data Report {
  cycles: Int = 0,  // The cycle at which the last result arrives.
  instructions: Int = 0,
  chained: Int = 0,     // The instructions that started before the whole of a register was ready.
  bank_delay: Int = 0,  // The sum of the instructions' bank delays.
}

inline fn Report.add(edit self, instructions: Int, chained: Int, bank_delay: Int) {
  @instructions += instructions
  @chained += chained
  @bank_delay += bank_delay
}

// A run's totals, and the timing of each instruction in the order that they ran.
pub data Timeline { report: Report, timings: List<Timing> }

pub type Clock {
  pub readonly notation: Notation,
  totals: Report = Report {},  // Its cycles are only filled in at the end.
  pub readonly is_traced: Bool,
  timings: List<Timing> = [],

  // The run is at `state`, or at `timer` if that's no_state. Their cycle 0 is the run's `origin`.
  origin: Int = 0,
  state: State = no_state,
  timer: Timer,

  memo: Memo = Memo.new(),
  budget: Budget,
  tuning: Tuning,

  pub readonly design: ProofOnly<Design>,
  pub readonly all_needs: ProofOnly<List<Needs>>,
  pub readonly steps: ProofOnly<List<Step>> = proof_only([]),  // All that it has timed.
}
  claim @state == no_state or @state < @memo.timers().size
  claim @now().design() == @design

  // No count comes near overflowing.
  claim 0 <= @totals.chained <= @instructions() and @budget.is_within(@instructions())
  claim 0 <= @origin <= 4 * max_cycles and @totals.bank_delay >= 0
  claim @timer.finish <= 2 * max_cycles
    and every timer in @memo.timers() { timer.finish <= max_cycles }

  // What's remembered is safe to use again.
  claim safe_memo.is_safe_memo(@memo, @setup())

  // It's also just what would be worked out. If the type claimed that, no caller could be released,
  // as exact_memo.stet explains, so each method does. `remember` has a claim of its own.
  claim every method except [remember] {
    if (old self).has_exact_memo() { @has_exact_memo() }
  }

  // The timings so far are safe, and the timer keeps every wait that they leave.
  claim if @is_traced {
    is_safe(@steps, @timings, @design) and @now().covers_all(@steps, @timings, @origin)
  }

// Each stretch that it's given has to be from the program with these needs.
pub fn Clock.new(
  all_needs: ProofOnly<List<Needs>>,
  design: Design,
  length: Length,
  is_traced: Bool,
  tuning: Tuning,
) -> Clock {
  claim result.all_needs == all_needs and result.design == design and result.is_traced == is_traced
  claim result.steps.is_empty() and result.now().length == length and result.instructions() == 0
  claim result.notation.banks == design.banks and result.has_exact_memo()

  Clock {
    design: proof_only(design),
    all_needs,
    notation: Notation.new(design.banks),
    is_traced,
    timer: Timer.new(design, length),
    budget: Budget.new(tuning, design.banks),
    tuning,
  }
}

pub inline fn Clock.instructions(self) -> Int { @totals.instructions }

// Whether the run has gone on for as long as it can be counted. None of these passes its cycles.
pub inline fn Clock.is_full(self) -> Bool {
  max(max(@origin, @timer.finish), max(@instructions(), @totals.bank_delay)) > @tuning.cycle_limit
}

// Times a stretch that has just run. `needs` has those of the whole program.
pub inline fn Clock.advance(edit self, needs: [Needs], stretch: Stretch) {
  proved require needs == @all_needs and not @is_full()
  proved require stretch.is_readable(needs, @notation, @now().length)
  claim never panics
  claim if (old self).has_exact_memo() { @has_timed(old self, stretch) }
  claim @has_logged(old self, stretch)

  entry = @memo.find(@state, stretch) else return @work_out(needs, stretch)
  effect = entry.effect
  spec (before, after) = (@now(), @memo.timers().get(effect.next) else @timer)
  spec steps = stretch.steps(needs, @notation, before.length)
  prove safe_memo.is_safe_entry(@memo, entry, @setup())

  if @is_traced {
    timings = @memo.timings[effect.first_timing..][..stretch.count]
    spec earlier = @timings
    add_later(edit @timings, timings, @origin)
    proof goes_on(before, after, @steps, earlier, steps, timings, @timings, @origin, effect.cycles)
  }

  @steps = proof_only(@steps + steps)
  @state = effect.next
  @origin += effect.cycles
  @totals.add(stretch.count, effect.chained, effect.bank_delay)
}

// Times a gather or a scatter that has just run, and is at this position in the program.
pub fn Clock.advance_indexed(edit self, at: Int, needs: Needs, access: IndexedAccess) {
  spec step = Step {
    at,
    needs,
    base: 0,
    stride: 0,
    indexed: access,
    length: (old self).now().length,
    noted: 0,
  }

  proved require needs.unit is :memory and needs.is_vector and access.is_inside(Int.max_value())
  proved require not @is_full()
  claim never panics
  claim @steps == old @steps + [step] and @instructions() == (old self).instructions() + 1
  claim @now().length == (old self).now().length and @notation == old @notation
  claim @all_needs == old @all_needs and @design == old @design and @is_traced == old @is_traced

  _ = leave_memo(edit @state, edit @timer, @memo)
  spec (first_timer, earlier) = (@timer, @timings)
  timing = @timer.time_indexed(at, needs, access)
  if @is_traced {
    @timings.push(later(timing, @origin))
    proof timer.leads_by_one(first_timer, @timer, step, timing)
    proof goes_on(first_timer, @timer, @steps, earlier, [step], [timing], @timings, @origin, 0)
  }

  @steps = proof_only(@steps + [step])
  @totals.add(1, Int(timing.is_chained), timing.bank_delay)
  @budget.count_missed(1)
}

// Times a stretch that isn't in the memo, and remembers it if the budget allows.
inline fn Clock.work_out(edit self, needs: [Needs], stretch: Stretch) {
  proved require needs == @all_needs and not @is_full()
  proved require stretch.is_readable(needs, @notation, @now().length)
  claim never panics
  claim @has_timed(old self, stretch)
  claim @has_logged(old self, stretch)

  var first_state = leave_memo(edit @state, edit @timer, @memo)
  spec (first_timer, earlier) = (@timer, @timings)
  spec steps = stretch.steps(needs, @notation, @timer.length)
  timed = @timer.time_stretch(needs, stretch, @notation, @is_traced)
  prove exact_memo.worked_out(first_timer, stretch, @setup()) == (@timer, timed)
  add_later(edit @timings, timed.timings, @origin)
  if @is_traced {
    proof goes_on(first_timer, @timer, @steps, earlier, steps, timed.timings, @timings, @origin, 0)
  }

  @steps = proof_only(@steps + steps)
  @totals.add(stretch.count, timed.chained, timed.bank_delay)
  @budget.count_missed(stretch.count)
  if not @budget.allows(@instructions(), began_in_memo: first_state != no_state) { return }
  if @timer.finish > max_cycles { return }  // The run is about to stop.

  @budget.pay()
  if @memo.bytes(@notation.banks) > @tuning.memo_bytes {
    // A full memo is emptied, and the state that this stretch began at goes with it.
    @memo = Memo.new()
    @budget.note_full_memo(@instructions())
    first_state = no_state
  }

  @remember(first_state, stretch, timed)
}

// Moves the run into the memo, at the state that a stretch has just left the timer in. If that
// began at a state too, it's filed there.
inline fn Clock.remember(edit self, first_state: State, stretch: Stretch, timed: Timed) {
  spec first_timer = (old @memo).timers().get(first_state) else old @timer
  spec is_exact =
    exact_memo.worked_out(first_timer, stretch, (old self).setup()) == (old @timer, timed)

  proved require @state == no_state and @origin <= max_cycles and @timer.finish <= max_cycles
  proved require @memo.has_room()
  proved require if first_state != no_state {
    first_state < @memo.timers().size
      and first_timer.gives_stretch(@setup(), stretch, timed, @timer)
  }

  claim never panics
  claim exact_memo.rewinding_of(old @timer) == (@now(), @origin - old @origin)

  // This is a claim with a condition, since a `proved require` mustn't lead to exact_memo.stet.
  claim if (old self).has_exact_memo() and (first_state == no_state or is_exact) {
    @has_exact_memo()
  }

  cycles = @timer.rewind()
  prove exact_memo.rewinding_of(old @timer) == (@timer, cycles)

  @state = @memo.state_of(@timer)
  @origin += cycles
  if first_state != no_state {
    Timed { chained, bank_delay, .. } = timed
    effect = Effect { next: @state, cycles, chained, bank_delay, first_timing: @memo.timings.size }
    @memo.add(first_state, stretch, effect, timed.timings)
    prove safe_memo.is_safe_entry(@memo, @memo.entries[@memo.entries.size - 1], @setup())
  }

  proof safe_memo.stays_safe(old @memo, @memo, @setup())
  proof if (old self).has_exact_memo() { exact_memo.stays_exact(old @memo, @memo, @setup()) }
}

// Has the run go on from a timer of its own, which can be changed. Returns the state that it left.
inline fn leave_memo(edit state: State, edit timer: Timer, memo: Memo) -> State {
  if state != no_state { timer = memo.timer_of(state) }
  replace(edit state, no_state)
}

fn add_later(edit to: List<Timing>, timings: [Timing], cycles: Int) {
  proved require 0 <= cycles <= max_cycles
  proved require every timing in timings {
    0 <= timing.start <= timing.end <= 2 * max_cycles and timing.offsets is none
  }

  claim never panics
  claim is_added(old to, timings, cycles, to)

  // A stretch's timings have no offsets, and saying so saves a test for each.
  for timing in timings { to.push(Timing { ..later(timing, cycles), offsets: none }) }
}

inline fn later(timing: Timing, cycles: Int) -> Timing {
  Timing { ..timing, start: timing.start + cycles, end: timing.end + cycles }
}

pub fn Clock.into_timeline(take self) -> Timeline {
  claim never panics
  claim if old @is_traced {
    is_safe(old @steps, result.timings, old @design)
      and every timing in result.timings { timing.end + timing.latency <= result.report.cycles }
  }

  finish = if @state == no_state { @timer.finish } else { @memo.timer_of(@state).finish }
  Timeline { report: Report { ..@totals, cycles: @origin + finish }, timings: take @timings }
}

// The claims above are written in these terms.

// The timer that the run is at.
pub spec fn Clock.now(self) -> Timer {
  if @state == no_state { @timer } else { @memo.timers().get(@state) else @timer }
}

spec fn Clock.setup(self) -> Setup {
  Setup { all_needs: @all_needs, notation: @notation, is_traced: @is_traced }
}

pub spec fn Clock.has_exact_memo(self) -> Bool { exact_memo.is_exact_memo(@memo, @setup()) }

// Whether this is the clock `before` with a stretch's steps added, and for the same run.
pub spec fn Clock.has_logged(self, before: Clock, stretch: Stretch) -> Bool {
  (needs, length) = (before.all_needs, before.now().length)
  @all_needs == needs
    and @design == before.design
    and @notation == before.notation
    and @is_traced == before.is_traced
    and @instructions() == before.instructions() + stretch.count
    and @steps == before.steps + stretch.steps(needs, @notation, length)
    and @now().length == stretch.step(needs, @notation, length, stretch.count - 1).length
}

// Whether this is the clock `before`, once a stretch has been worked out, and perhaps rewound
// after.
pub spec fn Clock.has_timed(self, before: Clock, stretch: Stretch) -> Bool {
  (after, timed) = exact_memo.worked_out(before.now(), stretch, before.setup()) else return false
  cycles = @origin - before.origin
  was_rewound = exact_memo.rewinding_of(after) is some((rewound, moved))
    and rewound == @now()
    and moved == cycles
  is_added(before.timings, timed.timings, before.origin, @timings)
    and @totals.chained == before.totals.chained + timed.chained
    and @totals.bank_delay == before.totals.bank_delay + timed.bank_delay
    and (was_rewound or (@now() == after and cycles == 0))
}

spec fn is_added(earlier: [Timing], timings: [Timing], cycles: Int, all: [Timing]) -> Bool {
  all.size == earlier.size + timings.size and every n, timing in all {
    if n < earlier.size {
      timing == earlier[n]
    } else {
      is_later(timings[n - earlier.size], cycles, timing)
    }
  }
}

spec fn is_later(timing: Timing, cycles: Int, moved: Timing) -> Bool {
  moved.start == timing.start + cycles
    and moved.end == timing.end + cycles
    and moved == Timing { ..timing, start: moved.start, end: moved.end }
}
