import system { FakeLog, FakeStdout }

test "the layout changes the time, and not the answer" {
  var stdout = FakeStdout.new()
  code = with Console = edit stdout, Log = FakeLog.new() { main() }
  expect code == 0

  total = List.filled_by(size * size, n => (n / size + n % size) * (n % size % 3)).sum()
  output = stdout.out.utf8_lossy()
  expect output.lines().filter(line => line.starts_with("By")) == [
    "By columns, 16 banks: 4463 cycles, and y adds up to {total}",
    "By rows, 16 banks: 32463 cycles, and y adds up to {total}",
    "By rows with a spare word, 16 banks: 4303 cycles, and y adds up to {total}",
    "By rows, 17 banks: 4680 cycles, and y adds up to {total}",
    "By columns, 16 banks, no chaining: 9852 cycles, and y adds up to {total}",
  ]
}
