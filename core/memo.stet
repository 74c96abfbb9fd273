// Remembers how stretches were timed. A loop keeps coming back to the same stretch, with the same
// banks, and with the units and registers due at the same distances. Its timings then repeat too.

import ./design { Setting }
import ./stretch { Stretch }
import ./timer { Timer }
import ./timing { Timing }

// A state is the number of a timer that was rewound, so that its next start is cycle 0.
pub type State = u16

pub const no_state: State = u16.max_value()

// What a stretch does from one state, with cycles counted from that state's 0.
pub data Effect {
  next: State,
  cycles: Int,  // How far the next start moves.
  chained: Int,
  bank_delay: Int,
  first_timing: Size,  // Where its timings are in the memo, if the run is traced.
}

pub type Key { first: Size, notes: u64, others: u32 }
pub data Entry { key: Key, effect: Effect }

pub type Memo {
  states: Map<Timer, Bool> = Map(),
  pub readonly entries: List<Entry> = [],
  pub readonly timings: List<Timing> = [],

  // A hash table of positions in `entries`, which is at most a quarter full. It's written out here
  // because a lookup has to cost less than a few instructions do.
  slots: List<u16> = [empty_slot],
} where slots.size > 0

const empty_slot = u16.max_value()

pub fn Memo.new() -> Memo {
  claim result.entries.is_empty() and result.timers().is_empty() and result.timings.is_empty()

  Memo {}
}

inline fn key_of(state: State, stretch: Stretch) -> Key {
  claim result.state() == state and result.stretch() == stretch

  others = u32(stretch.lap) << 24 | u32(stretch.count) << 16 | state
  Key { first: stretch.first, notes: stretch.notes, others }
}

inline fn Memo.first_slot(self, key: Key) -> Int {
  claim 0 <= result < @slots.size

  place = u64(key.first) <<% 32 | key.others
  hash = (place ^ (key.notes *% 0xbf58_476d_1ce4_e5b9)) *% 0x9e37_79b9_7f4a_7c15
  Int(hash.mul_high(u64(@slots.size)))
}

inline fn Memo.slot_after(self, slot: Int) -> Int {
  claim if 0 <= slot < @slots.size { 0 <= result < @slots.size }

  if slot + 1 == @slots.size { 0 } else { slot + 1 }
}

pub inline fn Memo.find(self, state: State, stretch: Stretch) -> read Entry? {
  claim never panics
  claim if result is some(entry) {
    state != no_state
      and @entries.has(entry)
      and entry.key.state() == state
      and entry.key.stretch() == stretch
  }

  if state == no_state { return none }
  key = key_of(state, stretch)
  var slot = @first_slot(key)
  for _ in 0..@slots.size {
    entry = @entries.get(@slots[slot]) else break
    if entry.key == key { return entry }
    slot = @slot_after(slot)
  }

  none
}

pub fn Memo.add(edit self, state: State, stretch: Stretch, effect: Effect, timings: [Timing]) {
  require @entries.size < empty_slot
  claim @entries.size == old @entries.size + 1 and @entries[..old @entries.size] == old @entries
  claim @entries.last() is some(Entry { key, effect: added })
    and key.state() == state
    and key.stretch() == stretch
    and added == effect
  claim @timings == old @timings + timings and @timers() == (old self).timers()

  @timings.extend(timings)
  @entries.push(Entry { key: key_of(state, stretch), effect })
  if @entries.size * 4 <= @slots.size {
    @file(@entries.size - 1)
    return
  }

  @slots = List.filled(@entries.size * 8, empty_slot)
  for position in 0..@entries.size { @file(position) }
}

fn Memo.file(edit self, position: Int) {
  require 0 <= position < @entries.size <= empty_slot
  claim never panics

  var slot = @first_slot(@entries[position].key)
  for _ in 0..@slots.size {
    invariant 0 <= slot < @slots.size

    if @slots[slot] == empty_slot { break }
    slot = @slot_after(slot)
  }

  @slots[slot] = u16(position)
}

pub fn Memo.state_of(edit self, timer: Timer) -> State {
  require @states.size < no_state
  claim result != no_state and @timers().get(result) == timer
  claim (old self).timers().is_prefix_of(@timers())
    and @timers().size <= (old self).timers().size + 1
  claim @entries == old @entries and @timings == old @timings

  State(@states.position_or_insert(timer, true))
}

pub fn Memo.timer_of(self, state: State) -> read Timer {
  claim @timers().get(state) == result

  @states.key_at(state)
}

// About how much memory it holds.
pub fn Memo.bytes(self, banks: Setting) -> Int {
  claim never panics
  claim result >= 1000 * @timers().size and result >= 64 * @entries.size

  @states.size * (1000 + 8 * banks) + (@entries.size + @timings.size) * 64
}

// The claims above are written in these terms.

pub spec fn Key.state(self) -> State { u16.wrap(@others) }

pub spec fn Key.stretch(self) -> Stretch {
  Stretch {
    first: @first,
    lap: u8.wrap(@others >> 24),
    count: u8.wrap(@others >> 16),
    notes: @notes,
  }
}

// Whether another state and another entry can be numbered in 16 bits.
pub spec fn Memo.has_room(self) -> Bool { @timers().size < no_state and @entries.size < empty_slot }

// Whether this is an earlier memo with more states and timings, or the same ones.
pub spec fn Memo.has_grown_from(self, before: Memo) -> Bool {
  before.timers().is_prefix_of(@timers()) and before.timings.is_prefix_of(@timings)
}

// Each state's timer.
pub spec fn Memo.timers(self) -> [Timer] { @states.entry_list().map(entry => entry.key) }
