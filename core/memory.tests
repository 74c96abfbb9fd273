import random { Rng }
import ./rows { first_elements, has }

fn pick(edit rng: Rng, choices: [Int]) -> Int { choices[rng.below(choices.size)] }

// Moves one row, and does the same to a plain list an element at a time.
fn compare_row(edit rng: Rng, edit memory: Memory, edit plain: List<Int>, base: Int, stride: Int) {
  length = pick(edit rng, [64, 64, 0, 1, rng.below(64), rng.below(8)])
  active = first_elements(length) & if rng.chance(0.5) { rng.next() } else { u64.max_value() }
  elements = List.filled_by(64, i => i).filter(i => has(active, i))
  outside = elements.filter(i => plain.get(base + i * stride) is none).first()
  var row = rows.row_of(_ => Int.wrap(rng.next()))
  var expected = copy row
  is_load = rng.chance(0.5)
  for i in if outside is none { elements[..] } else { [] } {
    if is_load { expected[i] = plain[base + i * stride] } else { plain[base + i * stride] = row[i] }
  }

  var at_fault: Int? = none, stream = Stream {}
  if is_load {
    memory.load(edit row, edit stream, base, stride, length, active) catch trap {
      at_fault = trap.element
    }
  } else {
    memory.store(row, base, stride, length, active) catch trap { at_fault = trap.element }
  }

  expect row == expected and at_fault == outside
}

// The same for a gather or a scatter, whose indexes often repeat.
fn compare_indexed(edit rng: Rng, edit memory: Memory, edit plain: List<Int>, base: Int) {
  reach = pick(edit rng, [3, 40, 200])
  indexes = rows.row_of(_ => rng.between(-2, reach))
  access = IndexedAccess { base, indexes, active: rng.next() >> pick(edit rng, [0, 0, 60]) }
  elements = List.filled_by(64, i => i).filter(i => has(access.active, i))
  outside = elements.filter(i => plain.get(base + indexes[i]) is none).first()
  var row = rows.row_of(_ => Int.wrap(rng.next()))
  var expected = copy row
  is_gather = rng.chance(0.5)
  for i in if outside is none { elements[..] } else { [] } {
    if is_gather {
      expected[i] = plain[base + indexes[i]]
    } else {
      plain[base + indexes[i]] = row[i]
    }
  }

  var at_fault: Int? = none
  if is_gather {
    memory.gather(edit row, access) catch trap { at_fault = trap.element }
  } else {
    memory.scatter(row, access) catch trap { at_fault = trap.element }
  }

  expect row == expected and at_fault == outside
}

// Makes accesses that mostly share a stride and a few lanes. Returns how many began in a panel.
fn compare_accesses(seed: Int) -> Int {
  var rng = random.new(seed)
  usual = pick(edit rng, [2, 3, 16, rng.between(2, 20)])
  var plain = List.filled_by(usual * rng.between(60, 200) + rng.below(usual), address => address)
  var memory = Memory.new(plain, Tuning { uses_per_word: rng.below(2), uses_per_panel: 0 })
  (corner, lanes, positions) = (rng.below(plain.size / 2), rng.between(1, 3), rng.between(1, 90))
  var in_panel = 0
  for _ in 0..100 {
    near = corner + rng.below(lanes) + usual * rng.below(positions)
    base = if rng.chance(0.95) { near } else { rng.between(-70, plain.size + 70) }
    if memory.panel.layout.index_of(base) is not none { in_panel += 1 }
    address = pick(edit rng, [base.clamp(0, plain.size - 1), rng.below(plain.size)])
    expect memory.word(address) == plain[address]
    plain[address] = Int.wrap(rng.next())
    memory.set_word(address, plain[address])

    if rng.chance(0.3) { compare_indexed(edit rng, edit memory, edit plain, base) }
    other = pick(edit rng, [0, 1, 1, -1, -usual, 2 * usual, usual + 1])
    compare_row(
      edit rng,
      edit memory,
      edit plain,
      base,
      if rng.chance(0.93) { usual } else { other },
    )
  }

  expect memory.into_words() == plain
  in_panel
}

test "memory acts as a plain list, whatever is in a panel" (seed: Int) {
  _ = compare_accesses(seed)
}

test "memory acts as a plain list for fixed accesses, many of which are in a panel" {
  var in_panel = 0
  for seed in 0..100 { in_panel += compare_accesses(seed) }
  expect in_panel > 2000
}

test "an area is only moved once it's been reused, and other lanes leave it be" {
  var memory = Memory.new(List.filled(64 * 64 * 4, 7), Tuning {}), row = [0; 64], stream = Stream {}
  for _ in 0..4 {
    expect memory.panel.words.is_empty()
    for base in 0..memory.size() by 64 * 4 {
      memory.load(edit row, edit stream, base, 4, 64, u64.max_value())
    }
  }

  memory.store(rows.indexes, 1, 4, 64, u64.max_value())
  memory.store(rows.indexes, 4, 4, 64, u64.max_value())
  expect memory.panel.words[..4] == [7, 0, 1, 2]

  // A row that crosses the panel's lane gets its latest words.
  memory.load(edit row, edit stream, 4, 1, 6, 0b11_1111)
  expect row[..6] == [0, 1, 7, 7, 1, 2] and memory.panel.words.is_empty()
}
