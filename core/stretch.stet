// A stretch is some instructions that ran one after another, or a few laps of a loop over them.
// Their timings depend on the data only through its banks and lengths, so those are all that it
// records. It never has a gather or a scatter, whose banks wouldn't fit in its notes.

part proofs/stretch

import ./banks { Access }
import ./design { Setting }
import ./indexed { IndexedAccess }
import ./needs { Needs, needs_at }
import ./program { Instruction }
import ./rows { Length, max_length }

pub const max_stretch = 255

pub data Stretch {
  first: Size,
  lap: u8,     // After this many instructions, it goes back to the first.
  count: u8,   // The instructions that ran.
  notes: u64,  // A 1, and then the bits of each bank and each length, in the order that they came.
}

pub const no_notes: u64 = 1
pub const length_bits = max_length.bit_width()

// How banks are noted, for one number of banks.
pub type Notation {
  pub readonly banks: Setting,
  pub readonly bank_bits: Int where 0 <= it <= 16,
  reciprocal: u64,               // 2^64 / banks, rounded up and wrapped.
  pub readonly most_notes: u64,  // Any more, and the next instruction's might not fit.
}
  claim @banks <= 1 << @bank_bits
  claim @reciprocal == u64.max_value() / u64(@banks) +% 1
  claim @most_notes == u64.max_value() >> max(2 * @bank_bits, length_bits)

pub fn Notation.new(banks: Setting) -> Notation {
  claim result.banks == banks

  bank_bits = (banks - 1).bit_width()
  Notation {
    banks,
    bank_bits,
    reciprocal: u64.max_value() / u64(banks) +% 1,
    most_notes: u64.max_value() >> max(2 * bank_bits, length_bits),
  }
}

// Returns the most that the notes can be before a lap, if it's to add as many bits as the first lap
// did without filling them. A lap that fills them is cut short. The next stretch would then begin
// partway through the loop, and the memo would have many more stretches to learn.
pub inline fn Notation.most_notes_before_lap(self, first_lap_notes: u64) -> u64 {
  claim result <= @most_notes

  @most_notes >> ((first_lap_notes | 1).bit_width() - 1)
}

// Takes a remainder by two multiplications, as in Lemire, Kaser and Kurz's "Faster Remainder by
// Direct Computation". That's exact while the two numbers have at most 64 bits between them.
inline fn Notation.bank_of(self, address: Int) -> u64 {
  claim result == address.floor_mod(@banks)

  if 0 <= address < 1 << 47 {
    proof if @banks > 1 { remainder_is_direct(address, @banks, @reciprocal) }
    return (@reciprocal *% u64(address)).mul_high(u64(@banks))
  }

  u64(address.floor_mod(@banks))
}

// A lap that's still running.
pub data Recorder {
  rest: [Instruction],  // What's still to run in this lap.
  skipped: Size = 0,    // What was left when the lap was cut short.
  next: Int = 0,        // Where the run goes after this lap, as things stand.
  program_size: Size = 0,
  notes: u64 = no_notes,
}

pub inline fn Recorder.jump(edit self, target: Int) {
  @next = target
  @stop()
}

// A run ends when it passes the last instruction.
pub inline fn Recorder.halt(edit self) { @jump(@program_size) }

inline fn Recorder.stop(edit self) {
  @skipped = @rest.size
  @rest = @rest[..0]
}

pub inline fn Recorder.note_word(edit self, notation: Notation, address: Int) {
  proved require has_room(@notes, notation.bank_bits)
  claim adds_note(old @notes, @notes, notation.bank_bits, address.floor_mod(notation.banks))
  claim @stops_if_full(old self, notation)

  @note(notation, notation.bank_bits, notation.bank_of(address))
}

// A stride that's written as a number isn't noted, since the timer has it already.
pub inline fn Recorder.note_row(
  edit self,
  notation: Notation,
  base: Int,
  stride: Int,
  is_stride_fixed: Bool,
) {
  proved require has_room(@notes, 2 * notation.bank_bits)
  claim adds_row(old @notes, @notes, notation, base, stride, is_stride_fixed)
  claim @stops_if_full(old self, notation)

  if is_stride_fixed { return @note_word(notation, base) }
  @notes = appended(@notes, notation.bank_bits, notation.bank_of(base))
  @note_word(notation, stride)
}

pub inline fn Recorder.note_length(edit self, notation: Notation, length: Length) {
  proved require has_room(@notes, length_bits)
  claim adds_note(old @notes, @notes, length_bits, length)
  claim @stops_if_full(old self, notation)

  @note(notation, length_bits, u64(length))
}

// The shift loses no bits, since a stretch stops while there's still room.
inline fn Recorder.note(edit self, notation: Notation, width: Int, bits: u64) {
  require 0 <= width <= 16
  proved require has_room(@notes, width) and bits < 1 << width

  @notes = appended(@notes, width, bits)
  if @notes > notation.most_notes {
    @next -= @rest.size  // The next stretch begins with what this lap hasn't run.
    @stop()
  }
}

inline fn appended(notes: u64, width: Int, bits: u64) -> u64 {
  require 0 <= width <= 16
  proved require has_room(notes, width) and bits < 1 << width
  claim adds_note(notes, result, width, bits)

  proof appending_adds_note(notes, width, bits)
  (notes <<% width) | bits
}

// Reads a stretch's notes back, in the order that they were made.
pub type Reader {
  pub readonly notes: u64,
  pub readonly unread: Int,
  pub readonly bank_bits: Int where 0 <= it <= 16,
}

pub inline fn Reader.new(stretch: Stretch, notation: Notation) -> Reader {
  Reader {
    notes: stretch.notes,
    unread: stretch.notes.bit_width() - 1,
    bank_bits: notation.bank_bits,
  }
}

// An access comes back with other addresses, but in the same banks.
pub inline fn Reader.access(edit self, fixed_stride: Int?) -> Access {
  proved require (if fixed_stride is none { 2 } else { 1 }) * @bank_bits <= @unread < 64

  base = @next(@bank_bits)
  Access { base, stride: fixed_stride else @next(@bank_bits) }
}

pub inline fn Reader.length(edit self) -> Length {
  proved require length_bits <= @unread < 64

  @next(length_bits)
}

inline fn Reader.next(edit self, width: Int) -> Int {
  require 0 <= width <= 16
  proved require width <= @unread < 64
  claim never panics
  claim @unread == old @unread - width and result == bits_at(@notes, @unread, width)

  @unread -= width
  Int((@notes >> @unread) & ((u64(1) << width) - 1))
}

// The claims about timings are written in these terms.

// What one instruction's timing depends on.
pub spec data Step {
  at: Int,  // Its number in the program.
  needs: Needs,
  base: Int,  // These two are 0 unless it's a load or a store.
  stride: Int,
  indexed: IndexedAccess? = none,  // A gather or a scatter has this in their place.
  length: Int,                     // The length that it leaves.
  noted: Int,                      // How many bits its stretch has noted, including its own.
}

// The steps that a stretch spells, if it begins at this length.
pub spec fn Stretch.steps(self, all_needs: [Needs], notation: Notation, length: Int) -> [Step] {
  opaque

  claim result.size == @count
  claim every n, step in result { step == @step(all_needs, notation, length, n) }

  range_list(0, @count).map(n => @step(all_needs, notation, length, n))
}

// Whether each step is one of the program's, and has its notes.
pub spec fn Stretch.is_readable(self, all_needs: [Needs], notation: Notation, length: Int) -> Bool {
  @lap > 0 and every step in @steps(all_needs, notation, length) {
    0 <= step.at < all_needs.size
      and 0 <= step.length <= max_length
      and 0 <= step.noted <= size_of(@notes)
  }
}

// Step -1 stands for what came before the stretch.
pub spec fn Stretch.step(
  self,
  all_needs: [Needs],
  notation: Notation,
  length: Int,
  n: Int,
) -> Step {
  decreases max(n + 1, 0)

  if n < 0 { return step_before(@first, length) }
  last = @step(all_needs, notation, length, n - 1)
  at = @after(last.at)
  read_step(@notes, notation, last, at, needs_at(all_needs, at))
}

pub spec fn step_before(first: Int, length: Int) -> Step {
  Step { at: first - 1, needs: needs_at([], 0), base: 0, stride: 0, length, noted: 0 }
}

pub spec fn Stretch.after(self, at: Int) -> Int {
  if at + 1 == @first + @lap { @first } else { at + 1 }
}

pub spec fn read_step(notes: u64, notation: Notation, last: Step, at: Int, needs: Needs) -> Step {
  (from, width) = (last.noted, notation.bank_bits)
  plain = Step { at, needs, base: 0, stride: 0, length: last.length, noted: from }
  if needs.sets_length {
    return Step { ..plain, length: note_at(notes, from, length_bits), noted: from + length_bits }
  }

  if needs.unit is not :memory { return plain }
  base = note_at(notes, from, width)
  if needs.fixed_stride is some(stride) {
    return Step { ..plain, base, stride, noted: from + width }
  }

  Step { ..plain, base, stride: note_at(notes, from + width, width), noted: from + 2 * width }
}

// How many bits have been noted.
pub spec fn size_of(notes: u64) -> Int { notes.bit_width() - 1 }

pub spec fn has_room(notes: u64, width: Int) -> Bool { 0 <= size_of(notes) <= 63 - width }

// Whether every note that could be read from `before` reads the same from `after`.
pub spec fn keeps_notes(before: u64, after: u64) -> Bool {
  every from in 0..64 {
    every width in 0..17 {
      if from + width <= size_of(before) {
        note_at(after, from, width) == note_at(before, from, width)
      }
    }
  }
}

pub spec fn adds_note(before: u64, after: u64, width: Int, value: Int) -> Bool {
  keeps_notes(before, after)
    and size_of(after) == size_of(before) + width
    and note_at(after, size_of(before), width) == value
}

pub spec fn adds_row(
  before: u64,
  after: u64,
  notation: Notation,
  base: Int,
  stride: Int,
  is_stride_fixed: Bool,
) -> Bool {
  (from, width) = (size_of(before), notation.bank_bits)
  keeps_notes(before, after)
    and size_of(after) == from + (if is_stride_fixed { width } else { 2 * width })
    and note_at(after, from, width) == base.floor_mod(notation.banks)
    and (is_stride_fixed or note_at(after, from + width, width) == stride.floor_mod(notation.banks))
}

pub spec fn Recorder.stops_if_full(self, before: Recorder, notation: Notation) -> Bool {
  @program_size == before.program_size
    and if @notes > notation.most_notes {
      @rest.is_empty() and @skipped == before.rest.size and @next == before.next - @skipped
    } else {
      @rest == before.rest and @skipped == before.skipped and @next == before.next
    }
}

pub proof fn leaves_room(notes: u64, notation: Notation) {
  require 1 <= notes <= notation.most_notes
  claim has_room(notes, 2 * notation.bank_bits) and has_room(notes, length_bits)
}

// The note of this width that comes after `from` bits of others.
spec fn note_at(notes: u64, from: Int, width: Int) -> Int {
  opaque

  bits_at(notes, notes.bit_width() - 1 - from - width, width)
}

spec fn bits_at(notes: u64, lowest: Int, width: Int) -> Int {
  opaque

  if not (0 <= lowest < 64 and 0 <= width <= 16) { return 0 }
  Int((notes >> lowest) & ((u64(1) << width) - 1))
}
