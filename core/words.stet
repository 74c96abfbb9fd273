// The processor's arithmetic on single words. A word has 64 bits and a sign, and overflow wraps.

import ./program { Arithmetic, Comparison }

pub fn divides(operation: Arithmetic) -> Bool { operation is :div | :rem }

pub inline fn calculate(operation: Arithmetic, a: Int, b: Int) -> Int {
  require b != 0 or not divides(operation)

  match operation {
    :add => a +% b
    :sub => a -% b
    :mul => a *% b
    :div => if b == -1 { 0 -% a } else { a / b }  // The least word divided by -1 overflows.
    :rem => if b == -1 { 0 } else { a % b }
    :min => min(a, b)
    :max => max(a, b)
    :bit_and => a & b
    :bit_or => a | b
    :bit_xor => a ^ b
  }
}

pub inline fn compare(comparison: Comparison, a: Int, b: Int) -> Bool {
  match comparison {
    :eq => a == b
    :ne => a != b
    :lt => a < b
    :le => a <= b
    :gt => a > b
    :ge => a >= b
  }
}
