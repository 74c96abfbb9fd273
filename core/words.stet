// The processor's division of single words. A word has 64 bits and a sign, and overflow wraps.

pub inline fn quotient(a: Int, b: Int) -> Int {
  require b != 0

  if b == -1 { 0 -% a } else { a / b }  // The least word divided by -1 overflows.
}

pub inline fn remainder(a: Int, b: Int) -> Int {
  require b != 0

  if b == -1 { 0 } else { a % b }
}
