fn cycles(first: Int, last: Int, length: Length) -> List<Int> {
  List.filled_by(length, element => Span { first, last }.at(element, length))
}

test cycles {
  5, 5, 1  => [5]
  5, 8, 4  => [5, 6, 7, 8]
  5, 14, 4 => [5, 8, 11, 14]
  0, 6, 5  => [0, 1, 3, 4, 6]
}

test "rewinding moves each element of a span that isn't over by the same amount" {
  (span, now) = (Span { first: 3, last: 40 }, each(0..40))
  for element in 0..8 {
    expect span.rewound(now).at(element, 8) == span.at(element, 8) - now
  }

  expect span.rewound(each(40, 41)) == Span { first: 0, last: 0 }
}

test "a row behind a lead has the earliest start from which it could go at full pace" {
  (length, duration) = (6, each(0..20))
  lead = Lead { span: Span { first: 0, last: duration }, places: each(1..6) }
  waits = copy cycles(0, duration, length)[lead.places..]
  for start in 0..20 {
    is_behind = waits.size.all_below(i => start + i >= waits[i])
    expect is_behind == (start >= lead.earliest_start(length))
  }
}
