import system { FakeLog, FakeStdout }

test "the layout changes the time, and not the answer" {
  var stdout = FakeStdout.new()
  code = with Console = edit stdout, Log = FakeLog.new() { main() }
  expect code == 0

  total = List.filled_by(size * size, n => (n / size + n % size) * (n % size % 3)).sum()
  output = stdout.out.utf8_lossy()
  expect output.lines().filter(line => line.starts_with("By")) == [
    "By columns, 16 banks: 4463 cycles, and y adds up to {total}",
    "By rows, 16 banks: 32463 cycles, and y adds up to {total}",
    "By rows with a spare word, 16 banks: 4303 cycles, and y adds up to {total}",
    "By rows, 17 banks: 4680 cycles, and y adds up to {total}",
    "By columns, 16 banks, no chaining: 9852 cycles, and y adds up to {total}",
  ]
}

test "the order of a gather changes the time, and not the answer" {
  var stdout = FakeStdout.new()
  with Console = edit stdout { show_gathers() }

  output = stdout.out.utf8_lossy()
  expect output.lines().filter(line => line.starts_with("Gathered")) == [
    "Gathered in order: 81 cycles, and the words add up to 66016",
    "Gathered shuffled: 111 cycles, and the words add up to 66016",
    "Gathered bit-reversed: 417 cycles, and the words add up to 66016",
  ]

  expect output.ends_with("words [0, 32, 16, 48, 8, 40] enter at cycles [0, 8, 16, 24, 25, 33]\n")
}
