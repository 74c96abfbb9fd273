import ../tests/helpers { entries }
import ./format { Operand, Statement }
import ./needs { needs_of }

// Times `vgather vN, 0, v7`.
fn Timer.gather(edit self, to: format.Vector, indexes: [Int]) -> Timing {
  operands: List<Operand> = [:vector(to), :number(0), :vector(7)]
  var access = IndexedAccess { base: 0, indexes: [0; 64], active: rows.first_elements(@length) }
  access.indexes[..indexes.size].copy_from(indexes)
  @time_indexed(0, needs_of(Statement { opcode: :vgather, operands }), access)
}

fn Timer.move(edit self, to: format.Vector, from: format.Vector) -> (Int, Int) {
  needs = needs_of(Statement { opcode: :vmove, operands: [:vector(to), :vector(from)] })
  timing = @time(0, needs, Access { base: 0, stride: 0 }, @length)
  (timing.start, timing.end)
}

test "a gather's timing has the true cycles, and its consumer goes at full pace" {
  var timer = Timer.new(Design {}, 4)
  timing = timer.gather(0, [0, 16, 1, 2])
  expect entries(timing) == [0, 8, 9, 10] and timing.bank_delay == 7
  expect timer.move(1, 0) == (19, 22)
}

test "a gather's indexes are overwritten as if all its waiting had come first" {
  var timer = Timer.new(Design {}, 4)
  _ = timer.gather(0, [0, 1, 2, 2])
  expect timer.move(7, 1) == (7, 10)
}

test "each element of a gather waits for its own index, whether or not the timer was rewound" {
  var timer = Timer.new(Design { memory_latency: 1 }, 4)
  load = needs_of(Statement { opcode: :vload, operands: [:vector(1), :number(0), :number(0)] })
  divide = needs_of(Statement { opcode: :vdiv, operands: [:vector(7), :vector(1), :number(1)] })
  _ = timer.time(0, load, Access { base: 0, stride: 0 }, 4)    // From 0 to 24.
  _ = timer.time(0, divide, Access { base: 0, stride: 0 }, 4)  // Ready at 21, 29, 37 and 45.
  expect timer.move(2, 7) == (21, 45)
  origin = if each(false, true) { timer.rewind() } else { 0 }
  expect entries(timer.gather(0, [1, 2, 3, 4])).map(cycle => origin + cycle) == [25, 29, 37, 45]
}
