import chainvec { Fault }
import random
import ./helpers { program_of }
import ./plain_machine { plain_run }
import ./random_programs { random_design, random_machine, random_program, source_of }

// Returns how many instructions ran.
fn compare_answers(seed: Int) -> Int {
  var rng = random.new(seed)
  lines = random_program(edit rng)
  var machine = random_machine(edit rng)
  var plain = copy machine
  expected = plain_run(lines, edit plain, 60)

  program = program_of(source_of(lines))
  var fault: Fault? = none
  _ = chainvec.run(program, edit machine, instruction_limit: 60) catch e { fault = e }
  expect fault == expected.fault
  expect machine == plain
  expected.history.size
}

test "random programs give the plain version's answers and faults" (seed: Int) {
  _ = compare_answers(seed)
}

test "a thousand fixed programs give the plain answers, and aren't cut short by faults" {
  var instructions = 0
  for seed in 0..1000 { instructions += compare_answers(seed) }
  expect instructions > 10_000
}

// A panic would fail this test. Most of the damage makes a different program, and not a bad one.
test "damaged bytes are refused, fault or run" (seed: Int) {
  var rng = random.new(seed)
  var bytes = chainvec.assemble(source_of(random_program(edit rng)))
  for _ in 0..2 { bytes[rng.below(bytes.size)] ^= u8(1) << rng.below(8) }
  program = chainvec.Program.decode(bytes) catch e {
    expect e.offset < bytes.size
    return
  }

  var machine = random_machine(edit rng)
  trace = chainvec.run_traced(program, edit machine, random_design(edit rng), 100) catch e {
    expect e.instruction < program.listing().size
    return
  }

  expect chainvec.chart(trace).lines().size == trace.report.instructions + 1
}
