// With 128 banks, the price of a stretch is 20 instructions.
fn sample() -> Budget { Budget.new(Tuning { instructions_per_memo: 10 }, 128) }

test "a run outside the memo saves up for 16 stretches, and then pays for one at a time" {
  var budget = sample()
  expect not budget.allows(319, began_in_memo: false) and budget.allows(320, began_in_memo: false)

  for _ in 0..16 {
    expect budget.allows(320, began_in_memo: true)
    budget.pay()
  }

  expect not budget.allows(339, began_in_memo: true) and budget.allows(340, began_in_memo: true)
}

fn price_after_full_memo(missed: Size, instructions: Int) -> Int {
  var budget = sample()
  budget.count_missed(missed)
  budget.note_full_memo(instructions)
  budget.price
}

test price_after_full_memo {
  500, 1000 => 20
  501, 1000 => 40
}
