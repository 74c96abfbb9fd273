// Why multiplying by a scaled reciprocal gives the exact quotient.

part of division

spec fn is_reciprocal(divisor: Int, reciprocal: Int, shift: Int) -> Bool {
  0 <= shift < 63
    and 1 << shift < divisor <= 2 << shift
    and reciprocal == (1 << shift) * (1 << 64) / divisor + 1
}

proof fn reciprocal_is_exact(dividend: Int, divisor: Int, reciprocal: Int, shift: Int) {
  require is_reciprocal(divisor, reciprocal, shift), 0 <= dividend <= 1 << 63
  claim (dividend * reciprocal / (1 << 64)) >> shift == dividend / divisor

  (power, whole, rest) = (1 << shift, dividend / divisor, dividend % divisor)
  scale = power * (1 << 64)
  excess = reciprocal * divisor - scale
  prove 0 < excess <= divisor
  prove dividend * excess <= scale

  // The error is only that large for a power of two, which divides the largest dividend.
  prove (1 << 63) % (2 << shift) == 0 by { cases shift }
  prove dividend * excess < scale or rest == 0

  // So the error from rounding up never reaches the next multiple of the divisor.
  prove dividend * excess < (divisor - rest) * scale
  prove dividend * reciprocal * divisor == dividend * scale + dividend * excess
  prove whole * scale * divisor <= dividend * reciprocal * divisor < (whole + 1) * scale * divisor
  prove whole * scale <= dividend * reciprocal < (whole + 1) * scale
  prove whole * power <= dividend * reciprocal / (1 << 64) < (whole + 1) * power
}
