// The arithmetic behind the claims in banks.stet.

part of banks

proof fn one_step(walk: Walk, element: Int) {
  claim walk.bank(element + 1) == walk.after(walk.bank(element))
}

proof fn walk_follows_addresses(walk: Walk, access: Access, length: Length) {
  require walk.first == access.base.floor_mod(walk.count),
    walk.step == access.stride.floor_mod(walk.count)
  claim every element in 0..length {
    walk.bank(element) == (access.base + element * access.stride).floor_mod(walk.count)
  }
}

proof fn revisits_are_spaced(
  walk: Walk,
  length: Length,
  span: Span,
  duration: Int,
  busy_cycles: Setting,
) {
  require span.last - span.first >= duration
  require every period in 1..length {
    if walk.bank(period) == walk.first { duration * period >= (length - 1) * busy_cycles }
  }

  claim every later in 0..length {
    every element in 0..later {
      if walk.bank(element) == walk.bank(later) {
        cycle(span.first, span.last, later, length)
          >= cycle(span.first, span.last, element, length) + busy_cycles
      }
    }
  } by {
    same_bank_again(walk, element, later)
    spread_apart(span, length, element, later, duration, busy_cycles)
  }
}

proof fn same_bank_again(walk: Walk, element: Int, later: Int) {
  claim if walk.bank(element) == walk.bank(later) { walk.bank(later - element) == walk.first }

  laps = (walk.first + later * walk.step).floor_div(walk.count)
    - (walk.first + element * walk.step).floor_div(walk.count)
  if walk.bank(element) == walk.bank(later) {
    prove (later - element) * walk.step == laps * walk.count
  }
}

proof fn spread_apart(
  span: Span,
  length: Length,
  element: Int,
  later: Int,
  duration: Int,
  gap: Int,
) {
  require 0 <= element < later < length, span.last - span.first >= duration
  claim if duration * (later - element) >= (length - 1) * gap {
    cycle(span.first, span.last, later, length)
      >= cycle(span.first, span.last, element, length) + gap
  }
}
