// Arithmetic modulo the prime 2^61 - 1.
//
// A residue is kept as the integer nearest to zero that it stands for. So an integer that fits in
// the field is its own residue, and vectors need no conversion on their way in or out.

part proofs/field

pub const prime = (1 << 61) - 1
pub const max_magnitude = (prime - 1) / 2

pub type Residue = Int where -max_magnitude <= it <= max_magnitude

// Whether two integers are the same in the field.
pub spec fn congruent(a: Int, b: Int) -> Bool { (a - b) % prime == 0 }

pub fn reduce(number: i128) -> Residue {
  claim congruent(result, number)
  claim if -max_magnitude <= number <= max_magnitude { result == number }

  // 2^61 is 1 in this field, so a number has the same residue as the sum of its digits in that
  // base.
  once = (number & prime) + (number >> 61)
  twice = Int((once & prime) + (once >> 61))
  if twice > max_magnitude { twice - prime } else { twice }
}

pub fn multiply(a: Int, b: Int) -> Residue {
  claim congruent(result, a * b)

  reduce(i128(a) * b)
}

pub fn multiply_add(a: Int, b: Int, addend: Int) -> Residue {
  claim congruent(result, a * b + addend)

  reduce(i128(a) * b + addend)
}

// This is Euclid's algorithm, which takes only a few steps for the small numbers that are usual.
pub fn inverse(number: Residue) -> Residue {
  require number != 0
  claim congruent(number * result, 1)
  claim never panics

  var remainder = prime, factor = 0, next_remainder = number.abs(), next_factor = number.sign()
  spec var sign = number.sign()
  while next_remainder > 1 {
    decreases next_remainder
    invariant 0 < next_remainder < remainder <= prime

    // In the field, each remainder is its factor times the number.
    invariant congruent(remainder, factor * number)
    invariant congruent(next_remainder, next_factor * number)

    // The factors alternate in sign, and this keeps them below the prime.
    invariant remainder * next_factor - next_remainder * factor == sign * prime
    invariant (sign == 1 and factor <= 0 < next_factor)
      or (sign == -1 and next_factor < 0 <= factor)

    quotient = remainder / next_remainder

    // If nothing remained, `next_remainder` would divide the prime.
    proof prime_has_no_factor(next_remainder, sign * (quotient * next_factor - factor))
    prove 0 < sign * quotient * next_factor and sign * (quotient * next_factor - factor) <= prime
    spec sign = -sign
    (remainder, next_remainder) = (next_remainder, remainder % next_remainder)
    (factor, next_factor) = (next_factor, factor - quotient * next_factor)
  }

  reduce(next_factor)
}
