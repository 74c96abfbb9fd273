// A row is divided by floats or by a reciprocal, and those would first go wrong beside a multiple
// of the divisor. These tests aim there, at every size of dividend and divisor.

import chainvec { Machine }
import random { Rng }
import ./helpers { run_source }
import ./random_programs { pick }

// Returns a word of up to this many bits, and of either sign.
fn word_of(edit rng: Rng, bits: Int) -> i128 {
  top = i128(1) << bits
  size = pick(edit rng, [top, top - 1, top / 2 + 1, i128(rng.next()) % top + 1])
  Int.wrap(if rng.chance(0.5) { size } else { -size })
}

fn compare_divisions(seed: Int, dividend_bits: Int, divisor_bits: Int) {
  var rng = random.new(seed)
  var machine = Machine {}
  divisor = word_of(edit rng, divisor_bits)
  machine.scalars[0] = Int(divisor)
  machine.vectors[1] = [Int(divisor); 64]
  top = i128(1) << dividend_bits
  for edit dividend in machine.vectors[0] {
    multiple = word_of(edit rng, dividend_bits) / divisor * divisor
    dividend = Int(max(-top, min(multiple + rng.between(-1, 1), top - 1)))
  }

  run_source("vdiv v2, v0, s0\nvrem v3, v0, s0\nvdiv v4, v0, v1\nvrem v5, v0, v1", edit machine)
  for i, dividend in machine.vectors[0] {
    expected = (Int.wrap(i128(dividend) / divisor), Int(i128(dividend) % divisor))
    expect (machine.vectors[2][i], machine.vectors[3][i]) == expected
    expect (machine.vectors[4][i], machine.vectors[5][i]) == expected
  }
}

test "rows divide exactly" (seed: Int, dividend_bits: u8, divisor_bits: u8) {
  compare_divisions(seed, dividend_bits % 63 + 1, divisor_bits % 63 + 1)
}

test "rows divide exactly on each side of the floats' limit, and at the widest" {
  dividend_bits = each(49, 50, 51, 53, 54, 63)
  for seed in 0..63 * 4 { compare_divisions(seed, dividend_bits, seed % 63 + 1) }
}

// Floats are furthest out at the largest dividends that they're used for. Here each element has its
// own divisor too, and one that's masked off divides by zero.
test "the last multiples that floats are used for divide exactly by each small divisor" {
  (top, sign) = (1 << 50, each(1, -1))
  var machine = Machine {}
  machine.masks[0] = u64.max_value() >> 1
  for divisor in 1..3000 {
    machine.scalars[0] = sign * divisor
    for i in 0..64 {
      own = divisor + i / 4
      machine.vectors[1][i] = if i == 63 { 0 } else { sign * own }
      machine.vectors[0][i] = ((top - 1) / own * own - i % 2) * if i % 4 < 2 { 1 } else { -1 }
    }

    run_source("vdiv v2, v0, s0\nvdiv v3, v0, v1 if m0", edit machine)
    for i, dividend in machine.vectors[0] {
      expect machine.vectors[2][i] == dividend / machine.scalars[0]
      expect machine.vectors[3][i] == if i == 63 { 0 } else { dividend / machine.vectors[1][i] }
    }
  }
}
