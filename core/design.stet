// The parts of the processor that decide its timings. None of them changes an answer.

// The upper limit is far beyond any real machine's, and keeps cycle counts clear of overflow.
pub type Setting = Int where 1 <= it <= 65_536

// A latency is the cycles from when an element enters a unit until its result can be used.
pub data Design {
  banks: Setting = 16,
  bank_busy_cycles: Setting = 8,  // A bank that's used at cycle 0 is free again at this cycle.
  chaining: Bool = true,
  logic_latency: Setting = 2,
  add_latency: Setting = 6,
  multiply_latency: Setting = 7,
  divide_latency: Setting = 20,
  memory_latency: Setting = 12,
}

// Each unit works on one instruction at a time, and takes at most one element in a cycle.
pub type Unit = scalar | logic | add | multiply | divide | memory

pub fn Design.latency(self, unit: Unit) -> Setting {
  match unit {
    :scalar => 1
    :logic => @logic_latency
    :add => @add_latency
    :multiply => @multiply_latency
    :divide => @divide_latency
    :memory => @memory_latency
  }
}
