import chainvec
import ./helpers { program_of, trace_of }

const source = "length s0, 4\nvload v0, 0, 8\nvadd v1, v0, 1"

test "a chart shows the overlap and the banks' delay" {
  expect chainvec.chart(program_of(source), trace_of(source).timings).lines() == [
    "                start    end  banks  a column is 1 cycle",
    "length s0, 4        0      0         #",
    "vload v0, 0, 8      1     13     +9   #############-----------",
    "vadd v1, v0, 1     13     25                      #############-----",
  ]
}

test "a part of a run is scaled to fit" {
  expect chainvec.chart(program_of(source), trace_of(source).timings[1..], columns: 10).lines() == [
    "                start    end  banks  a column is 3 cycles",
    "vload v0, 0, 8      1     13     +9  #####---",
    "vadd v1, v0, 1     13     25             #####-",
  ]

  expect chainvec.chart(program_of(source), []) == ""
}
