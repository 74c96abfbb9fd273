// When a run takes its shortcuts. None of these changes an answer or a timing, and callers can't
// set them. Tests lower them, so that short programs take the shortcuts too.

// A run stops once it has taken about this many cycles, long before its counts could overflow.
pub const max_cycles = 1 << 56

pub data Tuning {
  // The price of remembering a stretch, before it's scaled for the banks. See budget.stet.
  instructions_per_memo: Size where it <= 1 << 40 = 128,

  // A memo that grows past this is forgotten. The limit keeps its positions within 16 bits.
  memo_bytes: Size where it <= 4_000_000 = 4_000_000,

  // Filling a panel and writing it back costs about as much as using each of its words three times,
  // so one is only made after an area has had that many uses, and some more for the allocation.
  uses_per_word: Size where it <= 100 = 3,
  uses_per_panel: Size = 2048,

  // This isn't a shortcut, but no test could wait for the real limit.
  cycle_limit: Size where it <= max_cycles = max_cycles,
}
