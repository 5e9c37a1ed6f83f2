// Arithmetic modulo the prime 2^61 - 1.
//
// A residue is kept as the integer nearest to zero that it stands for. So an integer that fits in
// the field is its own residue, and vectors need no conversion on their way in or out.

pub const prime = (1 << 61) - 1
pub const max_magnitude = (prime - 1) / 2

pub type Residue = Int where -max_magnitude <= it <= max_magnitude

pub fn reduce(number: i128) -> Residue {
  claim (number - result) % prime == 0
  claim if -max_magnitude <= number <= max_magnitude { result == number }

  // 2^61 is 1 in this field, so a number has the same residue as the sum of its digits in that
  // base.
  once = (number & prime) + (number >> 61)
  twice = Int((once & prime) + (once >> 61))
  if twice > max_magnitude { twice - prime } else { twice }
}

pub fn multiply(a: Int, b: Int) -> Residue {
  claim (a * b - result) % prime == 0

  reduce(i128(a) * b)
}

pub fn multiply_add(a: Int, b: Int, addend: Int) -> Residue {
  claim (a * b + addend - result) % prime == 0

  reduce(i128(a) * b + addend)
}

// This is Euclid's algorithm, which takes only a few steps for the small numbers that are usual.
pub fn inverse(number: Residue) -> Residue {
  require number != 0
  tested claim multiply(number, result) == 1

  // In the field, each remainder is its factor times the number.
  var remainder = prime, factor = 0, next_remainder = number.abs(), next_factor = number.sign()
  while next_remainder > 1 {
    decreases next_remainder

    quotient = remainder / next_remainder
    (remainder, next_remainder) = (next_remainder, remainder % next_remainder)
    (factor, next_factor) = (next_factor, factor - quotient * next_factor)
  }

  reduce(next_factor)
}
