// The processor's division, which rounds toward zero. The host divides integers slowly and one at a
// time, so a row is divided another way wherever that's exact.

part proofs/division

import ./fault { Trap }
import ./rows { Row, has, max_length, row_of }

pub inline fn quotient(a: Int, b: Int) -> Int {
  require b != 0

  if b == -1 { 0 -% a } else { a / b }  // The least word divided by -1 overflows.
}

pub inline fn remainder(a: Int, b: Int) -> Int {
  require b != 0

  if b == -1 { 0 } else { a % b }
}

// Divides each element by one number. Only the active elements of the result mean anything.
pub inline fn by_value(a: Row, b: Int, active: u64) -> Row fails Trap {
  claim fails == (b == 0 and any element in 0..max_length { has(active, element) })
  tested claim if succeeds {
    every i in 0..max_length { not has(active, i) or result[i] == quotient(a[i], b) }
  }

  // That's proved where floats aren't used.
  claim if succeeds and b != 0 and not is_narrow(a) {
    every i in 0..max_length { result[i] == quotient(a[i], b) }
  }

  if b == 0 {
    refuse_zeros(active)
    return a
  }

  if not is_narrow(a) { return wide_by_value(a, b) }

  // The four roundings here are each within 2^-53, so this makes a product a little too large and
  // never too small. It's out by less than 2^-50, which can't carry it to the next whole number.
  reciprocal = 1.0 / F64(b) * (1.0 + 2.0 * F64.epsilon())
  row_of(i => truncated(F64(a[i]) * reciprocal))
}

// Divides each element by its own divisor. Only the active elements of the result mean anything.
pub simd fn by_row(a: Row, b: Row, active: u64) -> Row fails Trap {
  claim fails == any element in 0..max_length { has(active, element) and b[element] == 0 }
  tested claim if succeeds {
    every i in 0..max_length { not has(active, i) or result[i] == quotient(a[i], b[i]) }
  }

  // That's proved where floats aren't used.
  claim if succeeds and not is_narrow(a) {
    every i in 0..max_length { not has(active, i) or result[i] == quotient(a[i], b[i]) }
  }

  refuse_zeros(active & zeros_of(b))

  // A quotient is rounded once, by too little to reach the next whole number.
  if is_narrow(a) { return row_of(i => truncated(F64(a[i]) / F64(b[i]))) }

  var row = [0; max_length], rest = active
  while rest != 0 {
    invariant every i in 0..max_length {
      if has(rest, i) {
        has(active, i)
      } else {
        not has(active, i) or row[i] == quotient(a[i], b[i])
      }
    }

    decreases rest

    i = rest.trailing_zeros()
    prove every other in 0..max_length {
      has(rest & (rest - 1), other) == (has(rest, other) and other != i)
    } by bits

    row[i] = quotient(a[i], b[i])
    rest &= rest - 1
  }

  row
}

inline fn zeros_of(row: Row) -> u64 {
  claim every element in 0..max_length { has(result, element) == (row[element] == 0) }

  rows.bits_of(i => row[i] == 0)
}

inline fn refuse_zeros(zeros: u64) fails Trap {
  claim fails == any element in 0..max_length { has(zeros, element) }

  if zeros != 0 {
    fail Trap { cause: :zero_divisor, element: zeros.trailing_zeros() }
  }
}

// Whether every element is within 2^50 of zero, which leaves a float three bits to spare.
inline fn is_narrow(row: Row) -> Bool {
  var bits: u64 = 0
  for i in 0..max_length { bits |= u64.wrap(row[i] +% (1 << 50)) }
  bits < 1 << 51
}

// Adding 1.5 × 2^52 to a narrow whole number leaves it in a float's low bits. AVX2 has no
// instruction that converts one.
inline fn truncated(x: F64) -> Int {
  offset = F64(3 << 51)
  Int.wrap((x.trunc() + offset).bits() -% offset.bits())
}

// Multiplies by a scaled reciprocal, as in Granlund and Montgomery's "Division by Invariant
// Integers using Multiplication".
simd fn wide_by_value(a: Row, b: Int) -> Row {
  require b != 0
  claim every i in 0..max_length { result[i] == quotient(a[i], b) }

  divisor = magnitude(b)
  if divisor == 1 { return row_of(i => a[i] *% b) }

  shift = (divisor - 1).bit_width() - 1
  reciprocal = (u64(1) << shift).div_wide(0, divisor).0 + 1
  row_of(i => scaled_quotient(a[i], b, reciprocal, shift))
}

inline fn scaled_quotient(a: Int, b: Int, reciprocal: u64, shift: Int) -> Int {
  proved require is_reciprocal(magnitude(b), reciprocal, shift)
  claim b != 0 and result == quotient(a, b)

  proof reciprocal_is_exact(magnitude(a), magnitude(b), reciprocal, shift)
  size = Int.wrap(high_product(magnitude(a), reciprocal) >> shift)
  prove (a ^ b < 0) == ((a < 0) != (b < 0)) by bits
  if a ^ b < 0 { 0 -% size } else { size }
}

inline fn magnitude(word: Int) -> u64 {
  claim result == if word < 0 { -word } else { word }

  u64.wrap(if word < 0 { 0 -% word } else { word })
}

// This is mul_high, from products of halves, which vectors can do.
inline fn high_product(a: u64, b: u64) -> u64 {
  claim result == a * b / (1 << 64)

  (a_high, a_low, b_high, b_low) = (a >> 32, a & 0xffff_ffff, b >> 32, b & 0xffff_ffff)
  first = a_high *% b_low +% ((a_low *% b_low) >> 32)
  second = a_low *% b_high +% (first & 0xffff_ffff)
  a_high *% b_high +% (first >> 32) +% (second >> 32)
}
