import chainvec { Machine }
import ./helpers { program_of, trace_of }

const source = "length s0, 4\nvload v0, 0, 8\nvadd v1, v0, 1"

test "a chart shows the overlap and the banks' delay" {
  expect chainvec.chart(program_of(source), trace_of(source).timings).lines() == [
    "                start    end  banks  a column is 1 cycle",
    "length s0, 4        0      0         #",
    "vload v0, 0, 8      1     13     +9   #############-----------",
    "vadd v1, v0, 1     13     25                      #############-----",
  ]
}

test "a part of a run is scaled to fit" {
  expect chainvec.chart(program_of(source), trace_of(source).timings[1..], columns: 10).lines() == [
    "                start    end  banks  a column is 3 cycles",
    "vload v0, 0, 8      1     13     +9  #####---",
    "vadd v1, v0, 1     13     25             #####-",
  ]

  expect chainvec.chart(program_of(source), []) == ""
}

test "a trace is charted with its own program, whatever is run after it" {
  var machine = Machine { memory: List.filled(1024, 1) }
  var program = program_of("vload v0, 0, 16\nvmul v0, v0, 2\nvsum s0, v0")
  first = chainvec.run_traced(program, edit machine)
  program = program_of(each("vload v0, 0, 1\nvmul v0, v0, 2\nvsum s0, v0", "halt"))
  _ = chainvec.run_traced(program, edit machine)

  expect chainvec.chart(program, first.timings, columns: 30) == """
                     start    end  banks  a column is 18 cycles
    vload v0, 0, 16      0    504   +441  #############################
    vmul v0, v0, 2      12    516         #############################-
    vsum s0, v0         19    523          #############################

    """
}
