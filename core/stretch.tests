import ./program { Argument, no_mask }

const unused = Argument {}

const pending = [
  Instruction { opcode: :halt, mask: no_mask, first: unused, second: unused, third: unused },
]

test "an access reads back as its own banks" (banks: Setting, base: Int, stride: Int, shift: u8) {
  notation = Notation.new(banks)
  (near_base, near_stride) = (base >> (shift % 64), stride >> (shift / 4))
  var recorder = Recorder { rest: pending }
  recorder.note_length(notation, 64)
  recorder.note_row(notation, near_base, near_stride, is_stride_fixed: false)

  var reader = Reader.new(Stretch { first: 0, lap: 2, count: 2, notes: recorder.notes }, notation)
  expect reader.length() == 64
  expect reader.access(none)
    == Access { base: near_base.floor_mod(banks), stride: near_stride.floor_mod(banks) }
}

test "banks are exact on both sides of the quick way's limit" {
  banks = each(1, 2, 3, 17, 40_961, 65_535, 65_536)
  notation = Notation.new(banks)
  for address in (1 << 47) - 70_000..(1 << 47) + 9 {
    expect notation.bank_of(address) == address % banks
  }
}

test "a stretch stops before its notes overflow" {
  banks = each(1, 2, 17, 65_536)
  notation = Notation.new(banks)
  var recorder = Recorder { rest: pending }
  var rows = 0
  while not recorder.rest.is_empty() and rows < 99 {
    recorder.note_row(notation, -1, -1, is_stride_fixed: false)
    rows += 1
  }

  var reader =
    Reader.new(Stretch { first: 0, lap: 1, count: u8(rows), notes: recorder.notes }, notation)
  for _ in 0..rows {
    expect reader.access(none) == Access { base: banks - 1, stride: banks - 1 }
  }
}
