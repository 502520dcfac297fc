// The lemmas behind the claims in geometry.stet.
part of geometry

proof fn integrals_give_area(line: Line, left: Coordinate, right: Coordinate) {
  spec difference = line.integral(right).minus(line.integral(left))
  claim difference.equals(line.area_under(left, right))

  ratio.common_factor_cancels(difference, line.area_under(left, right), 2)
}

proof fn areas_under_give_area(trapezoid: Trapezoid) {
  spec left = trapezoid.left
  spec right = trapezoid.right
  claim trapezoid.top.area_under(left, right)
    .minus(trapezoid.bottom.area_under(left, right))
    .equals(trapezoid.area())

  ratio.half_products_subtract(
    right.value().minus(left.value()),
    trapezoid.top.heights(left, right),
    trapezoid.bottom.heights(left, right),
  )
}
