// What it means for a memo to be *exact*: each entry is just what the timer would work out. The
// promise that looking a timing up doesn't change it rests on this.
//
// Only a function's claims may use what's here. It leads to `timing_of` and `rewinding_of`, which
// no run calls. A program that imports the package can't prove a type's claim or a `proved require`
// that leads to those, and then can't be released. Such clauses use safe_memo.stet instead.

import ./memo { Entry, Memo, no_state }
import ./needs { Needs }
import ./stretch { Notation, Stretch }
import ./timer { Setup, Timed, Timer }

pub spec fn is_exact_memo(memo: Memo, setup: Setup) -> Bool {
  every entry in memo.entries { is_exact_entry(memo, entry, setup) }
}

// Whether an entry, and its timings in the memo, are what the timer of its state works out.
pub spec fn is_exact_entry(memo: Memo, entry: Entry, setup: Setup) -> Bool {
  opaque

  effect = entry.effect
  before = memo.timers().get(entry.key.state()) else return false
  (after, timed) = worked_out(before, entry.key.stretch(), setup) else return false
  (rewound, cycles) = rewinding_of(after) else return false
  end = effect.first_timing + timed.timings.size
  effect.next != no_state
    and memo.timers().get(effect.next) == rewound
    and effect.cycles == cycles
    and effect.chained == timed.chained
    and effect.bank_delay == timed.bank_delay
    and end <= memo.timings.size
    and memo.timings[effect.first_timing..end] == timed.timings
}

pub proof fn stays_exact(before: Memo, after: Memo, setup: Setup) {
  require is_exact_memo(before, setup), after.has_grown_from(before)
  claim every entry in before.entries { is_exact_entry(after, entry, setup) }
}

// The timer that a stretch leaves, and its totals and timings, or none if it can't be timed.
pub spec fn worked_out(timer: Timer, stretch: Stretch, setup: Setup) -> (Timer, Timed)? {
  Setup { all_needs, notation, is_traced } = setup
  if all_needs.size > Size.max_items() { return none }
  if not timer.can_time(all_needs, stretch, notation) { return none }
  timing_of(timer, all_needs, stretch, notation, is_traced)
}

// A claim can't call a method that edits, so these two call the real code on a copy of the timer.
// They're none only if that doesn't return.
fn timing_of(
  take timer: Timer,
  all_needs: [Needs],
  stretch: Stretch,
  notation: Notation,
  is_traced: Bool,
) -> (Timer, Timed)? {
  proved require timer.can_time(all_needs, stretch, notation)
  claim never panics
  claim terminates
  claim if result is some((after, timed)) {
    (old timer).gives_stretch(Setup { all_needs, notation, is_traced }, stretch, timed, after)
  }

  timed = timer.time_stretch(all_needs, stretch, notation, is_traced)
  (timer, timed)
}

pub fn rewinding_of(take timer: Timer) -> (Timer, Int)? {
  claim never panics
  claim terminates
  claim if result is some((after, cycles)) { (old timer).rewinds_to(after, cycles) }

  cycles = timer.rewind()
  (timer, cycles)
}
