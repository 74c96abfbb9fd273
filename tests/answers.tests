import chainvec { Fault }
import random
import ./helpers { program_of }
import ./plain_machine { plain_run }
import ./random_programs { random_machine, random_program, source_of }

// Returns how many instructions ran.
fn compare_answers(seed: Int) -> Int {
  var rng = random.new(seed)
  lines = random_program(edit rng)
  var machine = random_machine(edit rng)
  var plain = copy machine
  expected = plain_run(lines, edit plain, 60)

  program = program_of(source_of(lines))
  var fault: Fault? = none
  _ = chainvec.run(program, edit machine, instruction_limit: 60) catch e { fault = e }
  expect fault == expected.fault
  expect machine == plain
  expected.history.size
}

test "random programs give the plain version's answers and faults" (seed: Int) {
  _ = compare_answers(seed)
}

test "a thousand fixed programs do too, and aren't cut short by faults" {
  var instructions = 0
  for seed in 0..1000 { instructions += compare_answers(seed) }
  expect instructions > 10_000
}
