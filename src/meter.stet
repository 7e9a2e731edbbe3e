// The one flow meter, which sits just behind the main valve.

// Millilitres a minute. The meter reads 0 only when it's still.
pub type Reading = Int where it >= 0
pub const litre = 1000

// While it turns, it can be off by this much either way.
pub const max_error = 200
pub type Error = Int where -max_error <= it <= max_error

pub fn format(reading: Reading) -> Text {
  tenths = (reading + 50) / 100
  "{tenths / 10}.{tenths % 10} L/min"
}

expect format(0) == "0.0 L/min"
expect format(19_950) == "20.0 L/min"
