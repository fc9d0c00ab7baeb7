// Why exchanging points between sides comes to an end.
part of division

// The product of the first `count` points' distances from their sides.
spec fn product(figure: Figure, points: [Point], chosen: [Side], count: Int) -> Int {
  require count <= points.size, count <= chosen.size
  claim result >= 1

  if count <= 0 { return 1 }
  product(figure, points, chosen, count - 1) * factor(figure, points[count - 1], chosen[count - 1])
}

spec fn factor(figure: Figure, point: Point, side: Side) -> Int {
  opaque

  claim result >= 1

  max(sides.depth_of(side, figure.frame, point.position()) + 1, 1)
}

proof fn product_follows_side(
  figure: Figure,
  points: [Point],
  chosen: [Side],
  i: Int,
  side: Side,
  count: Int,
) {
  require chosen.size == points.size, 0 <= i < points.size, 0 <= count <= points.size
  decreases count
  claim if count <= i {
    product(figure, points, chosen.with_item_at(i, side), count)
      == product(figure, points, chosen, count)
  } else {
    product(figure, points, chosen.with_item_at(i, side), count)
        * factor(figure, points[i], chosen[i])
      == product(figure, points, chosen, count) * factor(figure, points[i], side)
  }

  if count > 0 {
    product_follows_side(figure, points, chosen, i, side, count - 1)
  }
}

proof fn exchange_lowers_product(figure: Figure, points: [Point], chosen: [Side], i: Int, j: Int) {
  require chosen.size == points.size, 0 <= i < points.size, 0 <= j < points.size, i != j
  require factor(figure, points[i], chosen[i]) * factor(figure, points[j], chosen[j])
    > factor(figure, points[j], chosen[i]) * factor(figure, points[i], chosen[j])
  claim product(
    figure,
    points,
    chosen.with_item_at(i, chosen[j]).with_item_at(j, chosen[i]),
    points.size,
  ) < product(figure, points, chosen, points.size)

  // An exchange is two changes of side.
  halfway = chosen.with_item_at(i, chosen[j])
  product_follows_side(figure, points, chosen, i, chosen[j], points.size)
  product_follows_side(figure, points, halfway, j, chosen[i], points.size)
}
