fn cycles(first: Int, last: Int, length: Length) -> List<Int> {
  List.filled_by(length, element => Span { first, last }.at(element, length))
}

test cycles {
  5, 5, 1  => [5]
  5, 8, 4  => [5, 6, 7, 8]
  5, 14, 4 => [5, 8, 11, 14]
  0, 6, 5  => [0, 1, 3, 4, 6]
}
