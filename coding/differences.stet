// Divided differences over the field, which are why the code's scales work. This file is only here
// for its proofs.
import ./field { congruent, prime }

// The polynomial that leads with 1 and has these zeros.
pub spec fn polynomial(zeros: [Int], x: Int) -> Int {
  claim if zeros.has(x) { result == 0 }

  last = zeros.last() else return 1
  polynomial(zeros[..zeros.size - 1], x) * (x - last)
}

// The product of x's differences from the other points.
pub spec fn gaps(points: [Int], x: Int) -> Int {
  last = points.last() else return 1
  if last == x {
    gaps(points[..points.size - 1], x)
  } else {
    gaps(points[..points.size - 1], x) * (x - last)
  }
}

// Whether the points differ, and each one's scale is the inverse of its gaps.
pub spec fn are_scales(points: [Int], scales: [Int]) -> Bool {
  scales.size < prime and points.all_distinct(x => x) and every x in points {
    0 <= x < scales.size and congruent(gaps(points, x) * scales[x], 1)
  }
}

pub spec fn difference(points: [Int], scales: [Int], zeros: [Int]) -> Int {
  points.sum(x => (scales.get(x) else 0) * polynomial(zeros, x))
}

// Over n + 1 points, a polynomial's divided difference is its coefficient of x^n.
pub proof fn difference_is_top_coefficient(points: [Int], scales: [Int], zeros: [Int]) {
  require are_scales(points, scales), zeros.size < points.size
  decreases points.size + zeros.size
  claim congruent(
    difference(points, scales, zeros),
    if zeros.size + 1 == points.size { 1 } else { 0 },
  )

  if points.size == 1 {
    prove gaps(points, points[0]) == 1
  } else {
    // Moving the last zero onto the first point takes away that point, and one degree.
    (first, second, rest) = (points[0], points[1], zeros[..max(zeros.size - 1, 0)])
    drop_point(points, scales, rest, 0)
    difference_is_top_coefficient(points.without(0), shifted(scales, first), rest)
    if zeros.last() is some(last) {
      move_zero(points, scales, rest, last, first)
      difference_is_top_coefficient(points, scales, rest)
      field.congruent_multiples(difference(points, scales, rest), 0, first - last)
      prove zeros == rest + [last]
    } else {
      // With no zero to move, put one on each of two points, and compare.
      drop_point(points, scales, rest, 1)
      difference_is_top_coefficient(points.without(1), shifted(scales, second), rest)
      move_zero(points, scales, rest, second, first)
      field.factor_cancels(first - second, difference(points, scales, rest))
    }
  }
}

proof fn move_zero(points: [Int], scales: [Int], zeros: [Int], from: Int, to: Int) {
  decreases points.size
  claim difference(points, scales, zeros + [from])
    == difference(points, scales, zeros + [to]) + (to - from) * difference(points, scales, zeros)

  if points.last() is some(x) {
    move_zero(points[..points.size - 1], scales, zeros, from, to)
    (scale, value) = (scales.get(x) else 0, polynomial(zeros, x))
    prove polynomial(zeros + [from], x) == value * (x - from)
    prove polynomial(zeros + [to], x) == value * (x - to)
  }
}

// The scales for the other points, once this one is dropped.
spec fn shifted(scales: [Int], dropped: Int) -> [Int] {
  range_list(0, scales.size).map(x => scales[x] * (x - dropped))
}

proof fn drop_point(points: [Int], scales: [Int], zeros: [Int], at: Int) {
  require are_scales(points, scales), 0 <= at < points.size

  spec fewer = points.without(at)
  spec new_scales = shifted(scales, points[at])
  claim are_scales(fewer, new_scales)
  claim difference(fewer, new_scales, zeros) == difference(points, scales, zeros + [points[at]])

  prove every x in fewer {
    0 <= x < scales.size and congruent(gaps(fewer, x) * new_scales[x], 1)
  } by {
    gaps_without(points, at, x)
    prove gaps(fewer, x) * new_scales[x] == gaps(points, x) * scales[x]
  }

  prove every x in fewer {
    (new_scales.get(x) else 0) * polynomial(zeros, x)
      == (scales.get(x) else 0) * polynomial(zeros + [points[at]], x)
  }

  sum_without(points, at, x => (scales.get(x) else 0) * polynomial(zeros + [points[at]], x))
}

proof fn gaps_without(points: [Int], at: Int, x: Int) {
  require 0 <= at < points.size, x != points[at]
  decreases points.size
  claim gaps(points, x) == gaps(points.without(at), x) * (x - points[at])

  before = points[..points.size - 1]
  if at < before.size { gaps_without(before, at, x) }
}
