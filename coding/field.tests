test "the field wraps just past its largest magnitude" {
  expect reduce(max_magnitude) == max_magnitude
  expect reduce(max_magnitude + 1) == -max_magnitude
  expect reduce(-max_magnitude - 1) == max_magnitude
  expect reduce(prime) == 0
}

test "the widest numbers are reduced" {
  expect reduce(i128.max_value()) == 31
  expect reduce(i128.min_value()) == -32
}

test "some inverses that are known" {
  expect inverse(1) == 1 and inverse(-1) == -1
  expect inverse(2) == -max_magnitude and inverse(max_magnitude) == -2
}

test "a product agrees with long division" (a: Int, b: Int) {
  expect i128(multiply(a, b)).floor_mod(prime) == (i128(a) * b).floor_mod(prime)
}

test "a number times its inverse is 1" (number: Residue) {
  if number != 0 {
    expect (i128(number) * inverse(number)).floor_mod(prime) == 1
  }
}
