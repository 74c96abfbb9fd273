// A stretch is some instructions that ran one after another, or a few laps of a loop over them.
// Their timings depend on the data only through its banks and lengths, so those are all that it
// records.

import ./banks { Access }
import ./design { Setting }
import ./needs { Needs, needs_at }
import ./program { Instruction }
import ./rows { Length, max_length }

pub const max_stretch = 255

pub data Stretch {
  first: Size,
  lap: u8,     // After this many instructions, it goes back to the first.
  count: u8,   // The instructions that ran.
  notes: u64,  // A 1, and then the bits of each bank and each length, in the order that they came.
}

const length_bits = max_length.bit_width()

// How banks are noted, for one number of banks.
pub type Notation {
  pub readonly banks: Setting,
  pub readonly bank_bits: Int where 0 <= it <= 16,
  reciprocal: u64,  // 2^64 / banks, rounded up and wrapped.
  most_notes: u64,  // Any more, and the next instruction's might not fit.
}

pub fn Notation.new(banks: Setting) -> Notation {
  bank_bits = (banks - 1).bit_width()
  Notation {
    banks,
    bank_bits,
    reciprocal: u64.max_value() / u64(banks) +% 1,
    most_notes: u64.max_value() >> max(2 * bank_bits, length_bits),
  }
}

// Takes a remainder by two multiplications, as in Lemire, Kaser and Kurz's "Faster Remainder by
// Direct Computation". That's exact while the two numbers have at most 64 bits between them.
inline fn Notation.bank_of(self, address: Int) -> u64 {
  tested claim if self == Notation.new(@banks) { result == address.floor_mod(@banks) }

  if 0 <= address < 1 << 47 { return (@reciprocal *% u64(address)).mul_high(u64(@banks)) }
  u64(address.floor_mod(@banks))
}

// A stretch that's still running.
pub data Recorder {
  rest: [Instruction],  // What's still to run in this lap.
  skipped: Size = 0,    // What was left when the lap was cut short.
  target: Int = -1,     // Where it jumped, if it did.
  notes: u64 = 1,
}

pub inline fn Recorder.jump(edit self, target: Int) {
  @target = target
  @stop()
}

inline fn Recorder.stop(edit self) {
  @skipped = @rest.size
  @rest = @rest[..0]
}

// The most that the notes can be before a lap, if each lap adds as many bits as this first one did.
pub inline fn Recorder.room_for_lap(self, notation: Notation) -> u64 {
  notation.most_notes >> ((@notes | 1).bit_width() - 1)
}

pub inline fn Recorder.note_word(edit self, notation: Notation, address: Int) {
  @note(notation, notation.bank_bits, notation.bank_of(address))
}

// A stride that's written as a number isn't noted, since the timer has it already.
pub inline fn Recorder.note_row(
  edit self,
  notation: Notation,
  base: Int,
  stride: Int,
  is_stride_fixed: Bool,
) {
  if is_stride_fixed { return @note_word(notation, base) }
  @notes = (@notes <<% notation.bank_bits) | notation.bank_of(base)
  @note_word(notation, stride)
}

pub inline fn Recorder.note_length(edit self, notation: Notation, length: Length) {
  @note(notation, length_bits, u64(length))
}

// The shift loses no bits, since a stretch stops while there's still room.
inline fn Recorder.note(edit self, notation: Notation, width: Int, bits: u64) {
  require 0 <= width <= 16

  @notes = (@notes <<% width) | bits
  if @notes > notation.most_notes { @stop() }
}

// Reads a stretch's notes back, in the order that they were made.
pub type Reader { pub readonly notes: u64, pub readonly unread: Int, pub readonly bank_bits: Int }

pub inline fn Reader.new(stretch: Stretch, notation: Notation) -> Reader {
  Reader {
    notes: stretch.notes,
    unread: stretch.notes.bit_width() - 1,
    bank_bits: notation.bank_bits,
  }
}

// An access comes back with other addresses, but in the same banks.
pub inline fn Reader.access(edit self, fixed_stride: Int?) -> Access {
  base = @next(@bank_bits)
  Access { base, stride: fixed_stride else @next(@bank_bits) }
}

pub inline fn Reader.length(edit self) -> Length { @next(length_bits) }

inline fn Reader.next(edit self, width: Int) -> Int {
  require 0 <= width <= 16
  claim @unread == old @unread - width and result == bits_at(@notes, @unread, width)

  @unread -= width
  Int((@notes >> @unread) & ((u64(1) << width) - 1))
}

// The claims about timings are written in these terms.

// What one instruction's timing depends on.
pub spec data Step {
  at: Int,  // Its number in the program.
  needs: Needs,
  base: Int,  // These two are 0 unless it's a load or a store.
  stride: Int,
  length: Int,  // The length that it leaves.
  noted: Int,   // How many bits its stretch has noted, including its own.
}

// The steps that a stretch spells, if it begins at this length.
pub spec fn Stretch.steps(self, all_needs: [Needs], notation: Notation, length: Int) -> [Step] {
  opaque

  claim result.size == @count
  claim every n, step in result { step == @step(all_needs, notation, length, n) }

  range_list(0, @count).map(n => @step(all_needs, notation, length, n))
}

// Step -1 stands for what came before the stretch.
pub spec fn Stretch.step(
  self,
  all_needs: [Needs],
  notation: Notation,
  length: Int,
  n: Int,
) -> Step {
  decreases max(n + 1, 0)

  if n < 0 { return step_before(@first, length) }
  last = @step(all_needs, notation, length, n - 1)
  at = @after(last.at)
  read_step(@notes, notation, last, at, needs_at(all_needs, at))
}

pub spec fn step_before(first: Int, length: Int) -> Step {
  Step { at: first - 1, needs: needs_at([], 0), base: 0, stride: 0, length, noted: 0 }
}

pub spec fn Stretch.after(self, at: Int) -> Int {
  if at + 1 == @first + @lap { @first } else { at + 1 }
}

pub spec fn read_step(notes: u64, notation: Notation, last: Step, at: Int, needs: Needs) -> Step {
  (from, width) = (last.noted, notation.bank_bits)
  plain = Step { at, needs, base: 0, stride: 0, length: last.length, noted: from }
  if needs.sets_length {
    return Step { ..plain, length: note_at(notes, from, length_bits), noted: from + length_bits }
  }

  if needs.unit is not :memory { return plain }
  base = note_at(notes, from, width)
  if needs.fixed_stride is some(stride) {
    return Step { ..plain, base, stride, noted: from + width }
  }

  Step { ..plain, base, stride: note_at(notes, from + width, width), noted: from + 2 * width }
}

// The note of this width that comes after `from` bits of others.
spec fn note_at(notes: u64, from: Int, width: Int) -> Int {
  bits_at(notes, notes.bit_width() - 1 - from - width, width)
}

spec fn bits_at(notes: u64, lowest: Int, width: Int) -> Int {
  opaque

  if not (0 <= lowest < 64 and 0 <= width <= 16) { return 0 }
  Int((notes >> lowest) & ((u64(1) << width) - 1))
}
