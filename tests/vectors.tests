import chainvec { Fault, Machine }
import ./helpers { run_source }

// The length is 4, and m0 masks off element 1. v0 is all 9s, and m1 is all on.
fn sample() -> Machine {
  var machine = Machine { length: 4 }
  machine.vectors[0] = [9; 64]
  machine.vectors[1][..5].copy_from([12, 5, -7, 3, 8])
  machine.vectors[2][..5].copy_from([4, 0, 2, 3, 0])
  machine.masks[0] = ~u64(0b10)
  machine.masks[1] = u64.max_value()
  machine
}

fn v0_after(source: Str) -> List<Int> {
  var machine = sample()
  run_source(source, edit machine)
  copy machine.vectors[0][..5]
}

test v0_after {
  "vindex v0"                        => [0, 1, 2, 3, 9]
  "vmove v0, v1 if m0"               => [12, 9, -7, 3, 9]
  "vadd v0, v0, v0"                  => [18, 18, 18, 18, 9]
  "vsub v0, 1, v1"                   => [-11, -4, 8, -2, 9]
  "move s1, 2\nvmul v0, v1, s1"      => [24, 10, -14, 6, 9]
  "vdiv v0, v1, v2 if m0"            => [3, 9, -3, 1, 9]
  "vrem v0, v1, v2 if m0"            => [0, 9, -1, 0, 9]
  "length s0, 1\nvdiv v0, v1, v2"    => [3, 9, 9, 9, 9]
  "length s0, 0\nvdiv v0, v1, 0"     => [9, 9, 9, 9, 9]
  "vgt m2, v1, 4\nvmove v0, 0 if m2" => [0, 0, 9, 9, 9]
}

fn m1_after(source: Str) -> u64 {
  var machine = sample()
  run_source(source, edit machine)
  expect machine.masks[1] >> 4 == u64.max_value() >> 4
  machine.masks[1] & 0b1111
}

test m1_after {
  "veq m1, v1, v2"       => 0b1000
  "vle m1, v1, v2"       => 0b1100
  "vlt m1, v1, v2 if m0" => 0b0110
  "mset m1, 5"           => 0b0101
  "mnot m1, m0"          => 0b0010
  "mand m1, m0, m1"      => 0b1101
  "mor m1, m2, m3 if m0" => 0b0010
}

test "a sum and a count take only the active elements" {
  var machine = sample()
  run_source("vsum s0, v1\nvsum s1, v1 if m0\nmcount s2, m1\nmcount s3, m1 if m0", edit machine)
  expect machine.scalars[..4] == [13, 8, 4, 3]
}

test "a division by an active zero changes no element" {
  var machine = sample()
  expect run_source("vdiv v0, v1, v2", edit machine) fails Fault {
    instruction: 0,
    cause: :zero_divisor,
    element: 1,
  }

  expect machine == sample()
}
