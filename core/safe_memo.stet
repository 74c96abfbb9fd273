// What it means for a memo to be *safe*: using an entry again can't overflow a count, use an
// element too early or meet a busy bank. The promises about a trace rest on this.
//
// Nothing here leads to the timer's code, so a type's claim or a `proved require` may use it. That
// isn't so of exact_memo.stet, which is why the two are kept apart.

import ./memo { Entry, Memo, no_state }
import ./timer { Setup }
import ./tuning { max_cycles }

pub spec fn is_safe_memo(memo: Memo, setup: Setup) -> Bool {
  every entry in memo.entries { is_safe_entry(memo, entry, setup) }
}

// Whether an entry's counts can't overflow, and its timings can safely come after its state.
pub spec fn is_safe_entry(memo: Memo, entry: Entry, setup: Setup) -> Bool {
  opaque

  Setup { all_needs, notation, is_traced } = setup
  (stretch, effect) = (entry.key.stretch(), entry.effect)
  before = memo.timers().get(entry.key.state()) else return false
  after = memo.timers().get(effect.next) else return false
  is_modest = effect.next != no_state
    and after.design() == before.design()
    and after.length == stretch.step(all_needs, notation, before.length, stretch.count - 1).length
    and 0 <= effect.cycles <= 2 * max_cycles
    and 0 <= effect.chained <= stretch.count
    and 0 <= effect.bank_delay <= max_cycles
  if not is_traced { return is_modest }

  if effect.first_timing + stretch.count > memo.timings.size { return false }
  timings = memo.timings[effect.first_timing..][..stretch.count]
  steps = stretch.steps(all_needs, notation, before.length)
  is_modest and before.leads_to(after, steps, timings, effect.cycles) and every timing in timings {
    0 <= timing.start <= timing.end <= 2 * max_cycles and timing.offsets is none
  }
}

pub proof fn stays_safe(before: Memo, after: Memo, setup: Setup) {
  require is_safe_memo(before, setup), after.has_grown_from(before)
  claim every entry in before.entries { is_safe_entry(after, entry, setup) }
}
