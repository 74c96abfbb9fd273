// Decides how often a run may remember a stretch. That costs as much as timing dozens of
// instructions, and is wasted on a program that never repeats itself. So each instruction that runs
// earns one credit, and remembering a stretch has a price in those.

import ./design { Setting }
import ./tuning { Tuning, max_cycles }

// A run that has left the memo has no state to file a stretch under, so its first payment only buys
// a state. That's of no use unless it can go on to remember a whole loop, so it first saves up for
// this many stretches.
const stretches_to_save_for = 16

// Its methods are told how many instructions have run, so that a lookup needn't count them twice.
pub type Budget {
  pub readonly price: Int,
  pub readonly spent: Int = 0,
  pub readonly missed: Int = 0,  // The instructions that weren't found in the memo.
}
  claim 0 <= @price <= 4 * max_cycles and @spent >= 0 and @missed >= 0

pub fn Budget.new(tuning: Tuning, banks: Setting) -> Budget {
  claim result.is_within(0)

  // Remembering copies a timer, which has about 128 words, and one for each bank.
  Budget { price: tuning.instructions_per_memo * (128 + banks) / 128 }
}

pub inline fn Budget.count_missed(edit self, instructions: Size) { @missed += instructions }

// Whether the run may remember the stretch that it has just worked out.
pub inline fn Budget.allows(self, instructions: Int, began_in_memo: Bool) -> Bool {
  instructions - @spent >= @price * if began_in_memo { 1 } else { stretches_to_save_for }
}

pub inline fn Budget.pay(edit self) { @spent += @price }

// A run that has filled its memo, and yet missed more often than not, seldom repeats itself. It
// remembers half as often from then on.
pub inline fn Budget.note_full_memo(edit self, instructions: Int) {
  proved require @price <= 2 * max_cycles

  if @missed > instructions / 2 { @price *= 2 }
}

// Neither count is more than the instructions that have run.
pub spec fn Budget.is_within(self, instructions: Int) -> Bool {
  @spent <= instructions and @missed <= instructions
}
