// Why a run can stop before its program halts.

pub type Cause =
  | zero_divisor
  | bad_address(i128)
  | negative_length(Int)
  | limit_reached
  | too_many_cycles

// What an instruction fails with. A vector instruction names the first element at fault.
pub data Trap { cause: Cause, element: Int? = none }
  where cause is :zero_divisor | :bad_address(_) | :negative_length(_)

// What a run fails with: a trap, and the number of the instruction that wasn't carried out.
pub data Fault { instruction: Int, cause: Cause, element: Int? = none }

pub inline fn Trap.at(self, instruction: Int) -> Fault {
  Fault { instruction, cause: @cause, element: @element }
}

Fault is Shown {
  fn text(self) -> Text {
    place = if @element is some(element) { ", element {element}" } else { "" }
    reason = match @cause {
      :zero_divisor => "division by zero"
      :bad_address(address) => "address {address} is outside memory"
      :negative_length(length) => "the length {length} is negative"
      :limit_reached => "the run reached its instruction_limit"
      :too_many_cycles => "the run took too many cycles to count"
    }

    "instruction {@instruction}{place}: {reason}"
  }
}
