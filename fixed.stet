// Converts between floats and the fixed-point integers that are summed. Integers add up the same in
// any order and on any thread, which floats don't.

pub module

// How many bits come after the binary point.
pub type FractionBits = Int where 0 <= it <= 62

// Rounds to the nearest step, and a tie away from zero. Returns none for a NaN, or for a number
// whose steps don't fit in an Int.
pub fn from_float(number: F64, bits: FractionBits) -> Int? {
  (number * F64(1 << bits)).round().to_int()
}

// A value of more than 53 bits is rounded to the nearest float.
pub fn to_float(value: Int, bits: FractionBits) -> F64 { F64(value) / F64(1 << bits) }
