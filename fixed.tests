test from_float {
  1.5, 8    => 384
  0.3, 2    => 1
  0.375, 2  => 2
  -0.375, 2 => -2
  2.0, 62   => none
  -2.0, 62  => Int.min_value()
}

test "a value that's halfway between two floats goes to the even one" {
  expect to_float((1 << 53) + 1, 0).to_int() == 1 << 53
  expect to_float((1 << 53) + 3, 0).to_int() == (1 << 53) + 4
}

expect from_float(0.0 / 0.0, 8) is none and from_float(F64.infinity(), 8) is none

test "a value that a float can hold comes back the same" (value: i32, bits: FractionBits) {
  expect from_float(to_float(value, bits), bits) == Int(value)
}
