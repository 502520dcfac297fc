fn sum_of(fractions: [(Int, Int)]) -> Area {
  var area = Area.zero()
  for (numerator, denominator) in fractions {
    area.add_fraction(Integer.from_int(numerator), Nat.from_u64(u64(denominator)))
  }

  area
}

test "an exact area is a mixed number in its lowest terms" {
  expect "{Area.zero().exact()}" == "0"
  expect "{sum_of([(1, 3), (1, 6)]).exact()}" == "0 1/2"
  expect "{sum_of([(1, 3), (-2, 6)]).exact()}" == "0"
  expect "{sum_of([(74, 6)]).exact()}" == "12 1/3"
  expect "{sum_of([(-3, 2)]).exact()}" == "-1 1/2"
}

test "rounding tells a half from a hair less" {
  huge = 1 << 62
  expect sum_of([(1, 3), (1, 6)]).rounded() == 1
  expect sum_of([(1, 3), (1, 6), (-1, huge), (1, huge + 1)]).rounded() == 0
}

type Small = Int where 1 <= it <= 10
const common_multiple = 2520

test "sums agree with arithmetic over a common denominator" (
  first: List<(i8, Small)>,
  second: List<(i8, Small)>,
) {
  var area = sum_of(first.map(((n, d)) => (Int(n), Int(d))))
  area.add(sum_of(second.map(((n, d)) => (Int(n), Int(d)))))

  total = (first + second).sum(((n, d)) => Int(n) * (common_multiple / d))
  common = total.gcd(common_multiple)
  expect area.exact().numerator.to_int() == total / common
  expect area.exact().denominator.to_int() == common_multiple / common
  expect area.rounded() == (total + common_multiple / 2).floor_div(common_multiple)
}
