// Laws of the field, and a proof that 2^61 - 1 is prime.
part of field

pub proof fn congruent_multiples(a: Int, b: Int, factor: Int) {
  require congruent(a, b)
  claim congruent(a * factor, b * factor)
}

// A product is only zero in the field if one of its factors is.
pub proof fn factor_cancels(factor: Int, number: Int) {
  require 0 < max(factor, -factor) < prime, congruent(factor * number, 0)
  decreases max(factor, -factor)
  claim congruent(number, 0)

  size = max(factor, -factor)
  if size > 1 {
    prime_has_no_factor(size, prime / size)
    factor_cancels(prime % size, number)
  }
}

// This is Lucas's test. The generator's powers don't repeat until they've been every number from 1
// to `order`. So each of those has an inverse, which a factor of the modulus couldn't have.
const generator = 37
const order = prime - 1
const largest_factor_of_order = 1321

proof fn prime_has_no_factor(factor: Int, other: Int) {
  require 1 < factor < prime
  claim factor * other != prime

  exponents = range_list(0, order)
  prove every i in 0..order {
    every j in 0..i { generator_to(i) != generator_to(j) }
  } by {
    powers_differ(j, i)
  }

  prove every i in 0..order { 1 <= generator_to(i) < prime } by { power_has_inverse(i, 0) }
  pigeonhole_in_range(exponents, exponent => generator_to(exponent), 1, prime)
  prove every exponent in exponents {
    if generator_to(exponent) == factor { factor * other != prime }
  } by {
    power_has_inverse(exponent, other)
  }
}

// A number that has an inverse isn't 0, and isn't a factor of the modulus.
proof fn power_has_inverse(exponent: Int, other: Int) {
  require 0 <= exponent < order
  claim generator_to(exponent) != 0
  claim if generator_to(exponent) > 1 { generator_to(exponent) * other != prime }

  inverse = generator.power(order - exponent)
  generator_passes(1)
  power_of_sum(generator, exponent, order - exponent)
  prove congruent(generator_to(exponent) * inverse, 1)
  prove if generator_to(exponent) * other == prime { congruent(0, other) }
}

proof fn powers_differ(low: Int, high: Int) {
  require 0 <= low < high < order
  claim generator_to(low) != generator_to(high)

  if generator_to(low) == generator_to(high) {
    generator_passes(1)
    congruent_multiples(generator.power(low), generator.power(high), generator.power(order - high))
    power_of_sum(generator, high, order - high)
    power_of_sum(generator, low, order - high)
    no_earlier_power_is_one(low + order - high)
  }
}

// The least such exponent would divide `order`, and so would divide one that Lucas's conditions
// try.
proof fn no_earlier_power_is_one(exponent: Int) {
  require 0 < exponent < order
  decreases exponent
  claim not congruent(generator.power(exponent), 1)

  if congruent(generator.power(exponent), 1) {
    (times, rest) = (order / exponent, order % exponent)
    if rest > 0 {
      generator_passes(1)
      repeats(exponent, times, rest)
      no_earlier_power_is_one(rest)
    } else {
      divisor_has_small_factor(times, exponent)
      prove every factor in 2..=largest_factor_of_order { times % factor != 0 } by {
        if times % factor == 0 {
          generator_passes(factor)
          repeats(exponent, times / factor, 0)
        }
      }
    }
  }
}

proof fn repeats(period: Int, times: Int, rest: Int) {
  require period >= 0, times >= 0, rest >= 0, congruent(generator.power(period), 1)
  decreases times
  claim congruent(generator.power(period * times + rest), generator.power(rest))

  if times > 0 {
    repeats(period, times - 1, rest)
    power_of_sum(generator, period, period * (times - 1) + rest)
  }
}

spec fn lacks_small_factor(number: Int) -> Bool {
  every factor in 2..=largest_factor_of_order { number % factor != 0 }
}

// `order` is 450 * 1001 * 1271 * 61 * 151 * 331 * 1321.
proof fn divisor_has_small_factor(divisor: Int, other: Int) {
  require divisor > 1, divisor * other == order
  claim not lacks_small_factor(divisor)

  if lacks_small_factor(divisor) {
    cancel(divisor, 450 * 1001 * 1271 * 61 * 151 * 331, 1321)
    cancel(divisor, 450 * 1001 * 1271 * 61 * 151, 331)
    cancel(divisor, 450 * 1001 * 1271 * 61, 151)
    cancel(divisor, 450 * 1001 * 1271, 61)
    cancel(divisor, 450 * 1001, 1271)
    cancel(divisor, 450, 1001)

    // That leaves the divisor dividing 1.
    cancel(divisor, 1, 450)
  }
}

// A small factor makes no difference to whether such a divisor divides a number.
proof fn cancel(divisor: Int, number: Int, factor: Int) {
  require divisor > 0, number > 0, 1 <= factor <= largest_factor_of_order
  require lacks_small_factor(divisor), number * factor % divisor == 0
  decreases factor
  claim number % divisor == 0

  if factor > 1 {
    rest = divisor % factor
    cancel(divisor, number, rest)
  }
}

// Lucas's conditions, which the prover works out.
proof fn generator_passes(factor: Int) {
  require 1 <= factor <= largest_factor_of_order, order % factor == 0
  claim congruent(generator.power(order / factor), 1) == (factor == 1)

  prove passes_up_to(largest_factor_of_order)
}

spec fn passes_up_to(last: Int) -> Bool {
  decreases last
  claim if result {
    every factor in 1..=last {
      if order % factor == 0 { (generator_to(order / factor) == 1) == (factor == 1) }
    }
  }

  if last < 1 { return true }
  (order % last != 0 or (generator_to(order / last) == 1) == (last == 1)) and passes_up_to(last - 1)
}

// A power of the generator modulo the prime, by squaring, so that it can be worked out.
spec fn generator_to(exponent: Int) -> Int {
  decreases exponent
  claim 0 <= result < prime and congruent(result, generator.power(exponent))

  if exponent <= 0 { return 1 }
  root = generator_to(exponent / 2)
  proof {
    half = generator.power(exponent / 2)
    power_of_sum(generator, exponent / 2, exponent / 2)
    congruent_multiples(root, half, root)
    congruent_multiples(root, half, half)
  }

  (if exponent % 2 == 1 { root * root * generator } else { root * root }) % prime
}
