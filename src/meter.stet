// The one flow meter, which sits just behind the main valve.

// Millilitres a minute. The meter reads 0 only when it's still.
pub type Reading = Int where it >= 0
pub const litre = 1000

// While it turns, it can be off by this much either way.
pub const max_error = 200
pub type Error = Int where -max_error <= it <= max_error

// This is more than the meter's error, and less than any fault in the smallest zone adds or loses.
const tolerance = 500

pub type Fault = burst | blocked

// What a reading points to, when the open zones ask for this many litres a minute.
pub fn fault_shown(reading: Reading, asked: Int) -> Fault? {
  excess = reading - asked * litre
  if excess > tolerance { :burst } else if excess < -tolerance { :blocked } else { none }
}

pub fn format(reading: Reading) -> Text {
  tenths = (reading + 50) / 100
  "{tenths / 10}.{tenths % 10} L/min"
}

expect format(0) == "0.0 L/min"
expect format(19_950) == "20.0 L/min"

test "a reading may be half a litre out, either way" {
  expect fault_shown(each(9500, 10_500), 10) is none
  expect fault_shown(9499, 10) == :blocked and fault_shown(10_501, 10) == :burst
}
