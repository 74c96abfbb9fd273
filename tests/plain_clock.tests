// A plain version of the README's timing rules. It keeps a cycle for every element of every
// register, and finds each start and end by trying one cycle after another.

import chainvec { Design, Timing }
import ./helpers { entries }
import ./plain_machine { Ran, element_count, operand, slid_from }
import ./random_programs { Argument, Line, is_branch, is_indexed, is_vector }

pub data PlainTiming {
  start: Int,
  end: Int,
  entries: List<Int>,
  finish: Int,
  is_chained: Bool,
  bank_delay: Int,
}

pub fn reported(timing: Timing) -> PlainTiming {
  PlainTiming {
    start: timing.start,
    end: timing.end,
    entries: entries(timing),
    finish: timing.finish(),
    is_chained: timing.is_chained,
    bank_delay: timing.bank_delay,
  }
}

type Clock {
  design: Design,
  last_start: Int = -1,
  last_vector_finish: Int = 0,
  unit_used: Map<Text, Int> = Map(),
  bank_used: Map<Int, Int> = Map(),
  ready: Map<Argument, [Int; 64]> = Map(),
  read: Map<Argument, [Int; 64]> = Map(),

  // When each element was read by a slide with n below 0, into another register.
  slid: Map<Argument, [Int; 64]> = Map(),
}

pub fn plain_timings(history: [Ran], design: Design) -> List<PlainTiming> {
  var clock = Clock { design }
  history.map(ran => clock.time(ran))
}

fn Clock.time(edit self, ran: Ran) -> PlainTiming {
  line = ran.line
  count = max(element_count(ran), 1)
  (unit, latency) = unit_of(line.name, @design)
  banks = banks_of(ran, @design)

  var ready = List.filled(count, 0), not_before = List.filled(count, 0)
  var slide_waits = List.filled(count, 0)
  for i in 0..count {
    for register in registers_of(line) { ready[i] = max(ready[i], cycle_in(@ready, register, i)) }
    if slid_from(ran, i) is some(from) and from > i {
      slide_waits[i] = cycle_in(@ready, line.arguments[1], from)
    }

    not_before[i] = ready[i]
    if destination_of(line) is some(register) and register is not :s(_) {
      not_before[i] = max(ready[i], cycle_in(@read, register, i))
      slide_waits[i] = max(slide_waits[i], cycle_in(@slid, register, i))
    }
  }

  var start = @last_start + 1
  while start <= (@unit_used.get(unit) else -1) or start < not_before[0] { start += 1 }
  while changes_length(ran) and start < @last_vector_finish { start += 1 }
  (cycles, unhindered) = if is_indexed(line.name) {
    for i, wait in slide_waits { not_before[i] = max(not_before[i], wait) }
    (@one_by_one(start, not_before, banks), @one_by_one(start, not_before, []))
  } else {
    while not count.all_below(i => start + i >= slide_waits[i]) { start += 1 }
    (@evenly(start, not_before, banks), @evenly(start, not_before, []))
  }

  @record(ran, cycles, unit, latency, banks)
  end = cycles[count - 1]
  PlainTiming {
    start: cycles[0],
    end,
    entries: copy cycles[..element_count(ran)],
    finish: end + latency,
    is_chained: ready.any(cycle => cycle > cycles[0]),
    bank_delay: end - unhindered[count - 1],
  }
}

fn Clock.one_by_one(self, earliest: Int, not_before: [Int], banks: [Int?]) -> List<Int> {
  var cycles = List<Int>(), cycle = earliest, used = copy @bank_used
  for i, wait in not_before {
    bank = if i < banks.size { banks[i] } else { none }
    while cycle < wait
        or (bank is some(b)
          and used.get(b) is some(last)
          and cycle < last + @design.bank_busy_cycles) {
      cycle += 1
    }

    if bank is some(b) { used[b] = cycle }
    cycles.push(cycle)
    cycle += 1
  }

  cycles
}

fn Clock.evenly(self, earliest: Int, not_before: [Int], banks: [Int?]) -> List<Int> {
  count = not_before.size
  fastest = Clock { design: @design }.first_end(0, List.filled(count, 0), banks)
  var start = earliest
  while not @banks_accept(spread(start, start + fastest, count), banks) { start += 1 }
  spread(start, @first_end(start, not_before, banks), count)
}

fn Clock.first_end(self, start: Int, not_before: [Int], banks: [Int?]) -> Int {
  count = not_before.size
  var end = start + count - 1
  loop {
    cycles = spread(start, end, count)
    if count.all_below(i => cycles[i] >= not_before[i]) and @banks_accept(cycles, banks) {
      return end
    }

    end += 1
  }
}

fn Clock.banks_accept(self, cycles: [Int], banks: [Int?]) -> Bool {
  for i in 0..banks.size {
    bank = banks[i] else continue
    used = if banks[..i].find_last_where(other => other == bank) is some(earlier) {
      some(cycles[earlier])
    } else {
      @bank_used.get(bank)
    }

    if used is some(cycle) and cycles[i] < cycle + @design.bank_busy_cycles { return false }
  }

  true
}

fn Clock.record(edit self, ran: Ran, cycles: [Int], unit: Str, latency: Int, banks: [Int?]) {
  end = cycles[cycles.size - 1]
  @last_start = cycles[0]
  @unit_used[unit] = end
  if is_vector(ran.line.name) {
    @last_vector_finish = max(@last_vector_finish, end + latency)
  }

  for i, bank in banks {
    if bank is some(used) { @bank_used[used] = cycles[i] }
  }

  // To those that wait for its registers, a gather or a scatter did all its waiting first.
  counted = if is_indexed(ran.line.name) {
    List.filled_by(cycles.size, i => end - (cycles.size - 1 - i))
  } else {
    copy cycles
  }

  for register in registers_of(ran.line) {
    edit read = @read.get_or_insert(register, [0; 64])
    for i, cycle in counted { read[i] = max(read[i], cycle) }
  }

  for i, cycle in cycles {
    from = slid_from(ran, i) else continue
    (to, source) = (ran.line.arguments[0], ran.line.arguments[1])
    if from < i and to != source { @slid.get_or_insert(source, [0; 64])[from] = cycle }
  }

  destination = destination_of(ran.line) else return
  edit ready = @ready.get_or_insert(destination, [0; 64])
  if destination is :s(_) or not @design.chaining {
    ready = [end + latency; 64]
  } else {
    for i, cycle in counted { ready[i] = cycle + latency }
  }
}

fn cycle_in(cycles: Map<Argument, [Int; 64]>, register: Argument, i: Int) -> Int {
  if cycles.get(register) is some(row) { row[i] } else { 0 }
}

fn spread(start: Int, end: Int, count: Int) -> List<Int> {
  List.filled_by(count, i => if i == 0 { start } else { start + (end - start) * i / (count - 1) })
}

fn registers_of(line: Line) -> List<Argument> {
  var registers = line.arguments.filter(argument => argument is not :number(_))
  if line.mask is some(mask) { registers.push(:m(mask)) }
  registers
}

fn destination_of(line: Line) -> Argument? {
  if is_branch(line.name) or ["store", "vstore", "vscatter"].has(line.name) {
    none
  } else {
    line.arguments[0]
  }
}

fn scalar_operand(ran: Ran, position: Int) -> Int {
  operand(ran.line.arguments[position], 0, ran.scalars, chainvec.Machine {})
}

fn changes_length(ran: Ran) -> Bool {
  ran.line.name == "length" and min(scalar_operand(ran, 1), 64) != ran.length
}

// Returns the bank of each element that has one, or nothing if the instruction doesn't use memory.
pub fn banks_of(ran: Ran, design: Design) -> List<Int?> {
  if unit_of(ran.line.name, design).0 != "memory" { return [] }
  base = i128(scalar_operand(ran, 1))
  if is_indexed(ran.line.name) {
    return ran.indexes.map(index => index.map(offset => Int((base + offset) % design.banks)))
  }

  stride = i128(if is_vector(ran.line.name) { scalar_operand(ran, 2) } else { 0 })
  banks = i128(design.banks)
  List.filled_by(element_count(ran), i => some(Int(((base + stride * i) % banks + banks) % banks)))
}

fn unit_of(name: Str, design: Design) -> (Text, Int) {
  match name {
    "load" | "store" | "vload" | "vstore" | "vgather" | "vscatter" =>
      ("memory", design.memory_latency)
    "vmul" => ("multiply", design.multiply_latency)
    "vdiv" | "vrem" => ("divide", design.divide_latency)
    "vadd" | "vsub" | "vmin" | "vmax" | "vsum" => ("add", design.add_latency)
    "veq" | "vne" | "vlt" | "vle" | "vgt" | "vge" => ("add", design.add_latency)
    else => if is_vector(name) { ("logic", design.logic_latency) } else { ("scalar", 1) }
  }
}
