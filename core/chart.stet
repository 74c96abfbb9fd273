// Draws timings as text, with a line for each instruction that ran.

import ./program { Program, line_of }
import ./timing { Timing }
import ./trace { Trace }

pub type Columns = Int where it >= 1

pub fn draw(trace: Trace, columns: Columns, only: [Int]?) -> Text {
  positions = only else return draw_timings(trace.program, trace.timings, columns)
  draw_timings(trace.program, positions.map(position => trace.timings[position]), columns)
}

fn draw_timings(program: Program, timings: [Timing], columns: Columns) -> Text {
  origin = timings.map(timing => timing.start).min() else return ""
  finish = timings.map(timing => timing.finish()).max() else return ""
  scale = max((finish - origin).ceil_div(columns), 1)

  // Only the instructions that are drawn are listed, and each just once, however often it ran.
  var labels = Map<Int, Text>(), label_width = 0
  for timing in timings {
    at = timing.instruction
    label_width = max(label_width, labels.get_or_insert_by(at, () => line_of(program, at)).size)
  }

  number_width = max("{finish}".size, "start".size) + 2
  heading = "".pad_end(label_width) + numbers(["start", "end", "banks"], number_width)
  var chart = "{heading}  a column is {scale.with_noun("cycle")}\n"
  for timing in timings {
    chart.add(labels[timing.instruction].pad_end(label_width))
    delay = if timing.bank_delay > 0 { "+{timing.bank_delay}" } else { "" }
    chart.add(numbers(["{timing.start}", "{timing.end}", delay], number_width))
    chart.add("  {bar(timing, origin, scale)}\n")
  }

  chart
}

fn numbers(cells: [Text], width: Int) -> Text { cells.map(cell => cell.pad_start(width)).join("") }

// # is while elements enter the unit, and - is while the last one is still inside.
fn bar(timing: Timing, origin: Int, scale: Int) -> Text {
  first = (timing.start - origin) / scale
  last = (timing.end - origin) / scale
  last_inside = (timing.finish() - 1 - origin) / scale
  " ".repeat(first) + "#".repeat(last - first + 1) + "-".repeat(last_inside - last)
}
