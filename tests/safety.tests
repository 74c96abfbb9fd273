// These tests don't look at the timing rules. They take the cycles that were reported, and ask
// whether real hardware could have kept to them.

import chainvec { Machine }
import ./plain_clock { banks_of }
import ./plain_machine { Write, apply, slid_from, total_of, write_of }
import ./samples { Sample, sample }

pub fn expect_safe(run: Sample) {
  expect_no_collision(run)
  expect replayed(run) == run.after
}

fn expect_no_collision(run: Sample) {
  var accesses = List<(Int, Int)>(), entries = Set<(Int, Int)>()
  for n, timing in run.trace.timings {
    for i, bank in banks_of(run.history[n], run.design) {
      if bank is some(used) { accesses.push((used, timing.cycle_of(i))) }
    }

    for i in 0..timing.length {
      entry = (Int(timing.unit), timing.cycle_of(i))
      expect not entries.has(entry)
      entries.add(entry)
    }
  }

  accesses.sort()
  for i in 1..accesses.size {
    (bank, cycle) = accesses[i]
    (bank_before, cycle_before) = accesses[i - 1]
    expect bank != bank_before or cycle - cycle_before >= run.design.bank_busy_cycles
  }
}

// Steps every element through every cycle. Each reads whatever is in its registers as it enters its
// unit, and its result lands a latency later, so one that comes too early reads a stale value.
fn replayed(run: Sample) -> Machine {
  timings = run.trace.timings
  var machine = copy run.before, in_flight = Map<Int, List<Write>>()
  var scalars_seen = List.filled(timings.size, [0; 16])
  var written = List.filled(timings.size, List<Write>())
  var kept = List.filled(timings.size, List<Int>())
  for cycle in 0..=run.trace.report.cycles {
    for write in in_flight.swap_remove(cycle) else [] { apply(write, edit machine) }
    for n, timing in timings {
      if cycle < timing.start or cycle > timing.end { continue }
      if cycle == timing.start { scalars_seen[n] = machine.scalars }
      (ran, line) = (run.history[n], run.history[n].line)
      for i in 0..timing.length {
        if timing.cycle_of(i) != cycle { continue }
        var found = write_of(ran, i, scalars_seen[n], machine)

        // A slide onto itself keeps each old value as its turn comes, since it's about to be lost.
        if line.name == "vslide" and line.arguments is [:v(to), :v(source), _] and to == source {
          kept[n].push(machine.vectors[to][i])
          if found is not none and slid_from(ran, i) is some(from) and from < i {
            found = :element(to, i, kept[n][from])
          }
        }

        write = found else continue
        written[n].push(write)
        if write is :word(_, _) {
          apply(write, edit machine)  // A bank serves its accesses in order.
        } else {
          in_flight.get_or_insert(cycle + timing.latency, []).push(write)
        }
      }

      if cycle == timing.end {
        in_flight.get_or_insert(timing.finish(), []).append(total_of(line, written[n]))
      }
    }
  }

  Machine { ..machine, length: run.after.length }
}

test "no bank or unit takes an element while it's busy" (seed: Int) {
  expect_no_collision(sample(seed))
}

test "no element is used before it's produced, or overwritten before it's used" (seed: Int) {
  run = sample(seed)
  expect replayed(run) == run.after
}

test "fixed programs use no busy bank or unit, and no element too early or too late" {
  for seed in 300..600 { expect_safe(sample(seed)) }
}
