import chainvec { Fault, Machine }
import ./helpers { run_source }

// The length is 3, and v0 is all 9s. m0 has only element 1 on, m1 all but element 1, and m2 only
// element 2.
fn sample() -> Machine {
  var machine = Machine { memory: [10, 11, 12, 13, 14], length: 3 }
  machine.vectors[0] = [9; 64]
  machine.masks[..3].copy_from([0b010, ~u64(0b010), 0b100])
  machine
}

fn loaded(source: Str) -> List<Int> {
  var machine = sample()
  run_source(source, edit machine)
  copy machine.vectors[0][..4]
}

test loaded {
  "vload v0, 2, 1"                => [12, 13, 14, 9]
  "vload v0, 0, 2"                => [10, 12, 14, 9]
  "vload v0, 4, -1"               => [14, 13, 12, 9]
  "vload v0, 3, 0"                => [13, 13, 13, 9]
  "vload v0, 0, 1 if m1"          => [10, 9, 12, 9]
  "vload v0, -97, 100 if m0"      => [9, 13, 9, 9]
  "vload v0, -9223372036854775808, 4611686018427387904 if m2" => [9, 9, 10, 9]
  "vload v0, -1, 1 if m7"         => [9, 9, 9, 9]
  "length s0, 0\nvload v0, 99, 1" => [9, 9, 9, 9]
}

fn stored(source: Str) -> List<Int> {
  var machine = sample()
  run_source("vindex v0\n{source}", edit machine)
  machine.memory
}

test stored {
  "vstore v0, 1, 1"        => [10, 0, 1, 2, 14]
  "vstore v0, 4, -2"       => [2, 11, 1, 13, 0]
  "vstore v0, 3, 0"        => [10, 11, 12, 2, 14]
  "vstore v0, 0, 1 if m1"  => [0, 11, 2, 13, 14]
  "vstore v0, -5, 5 if m0" => [1, 11, 12, 13, 14]
}

fn fault_of(source: Str) -> Text {
  var machine = sample()
  run_source(source, edit machine) catch e {
    expect machine == sample()
    return "{e}"
  }

  "none"
}

test fault_of {
  "vload v0, 3, 1"                          => "instruction 0, element 2: address 5 is outside memory"
  "vstore v0, 0, -1"                        => "instruction 0, element 1: address -1 is outside memory"
  "vstore v0, 4, 1 if m1"                   => "instruction 0, element 2: address 6 is outside memory"
  "vload v0, 0, -9223372036854775808 if m1" => "instruction 0, element 2: address -18446744073709551616 is outside memory"
}

test "a full row reaches each end of memory, and not beyond" {
  var machine = Machine { memory: List.filled_by(65, address => address) }
  run_source("vload v0, 1, 1\nvstore v0, 0, 1", edit machine)
  expect machine.memory == List.filled_by(65, address => min(address + 1, 64))

  name = each("vload", "vstore")
  expect run_source("{name} v0, 2, 1", edit machine) fails Fault { cause: :bad_address(65), .. }
  expect run_source("{name} v0, -1, 1", edit machine) fails Fault { cause: :bad_address(-1), .. }
}
