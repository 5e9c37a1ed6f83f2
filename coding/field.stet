// Arithmetic modulo the prime 2^61 - 1.
//
// A residue is kept as the integer nearest to zero that it stands for. So an integer that fits in
// the field is its own residue, and vectors need no conversion on their way in or out.

pub const prime = (1 << 61) - 1
pub const max_magnitude = (prime - 1) / 2

pub type Residue = Int where -max_magnitude <= it <= max_magnitude

pub fn reduce(number: i128) -> Residue {
  claim (number - result) % prime == 0
  claim if -max_magnitude <= number <= max_magnitude { result == number }

  // 2^61 is 1 in this field, so a number has the same residue as the sum of its digits in that
  // base.
  once = (number & prime) + (number >> 61)
  twice = Int((once & prime) + (once >> 61))
  if twice > max_magnitude { twice - prime } else { twice }
}

pub fn multiply(a: Int, b: Int) -> Residue {
  claim (a * b - result) % prime == 0

  reduce(i128(a) * b)
}

pub fn multiply_add(a: Int, b: Int, addend: Int) -> Residue {
  claim (a * b + addend - result) % prime == 0

  reduce(i128(a) * b + addend)
}

// By Fermat's little theorem, the inverse is the number to the power of prime - 2.
pub fn inverse(number: Residue) -> Residue {
  require number != 0
  tested claim multiply(number, result) == 1

  var power: Residue = 1
  for bit in reverse 0..61 {
    power = multiply(power, power)
    if (((prime - 2) >> bit) & 1) == 1 { power = multiply(power, number) }
  }

  power
}
