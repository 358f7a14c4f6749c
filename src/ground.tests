fn height_at(spots: [Spot], point: Point) -> Int { Terrain.of(spots).height_at(point) }

const slope = [Spot { x: 0, y: 0, height: 100 }, Spot { x: 3000, y: 0, height: -200 }]

test "ground that nobody measured is level" { expect height_at([], Point { x: 5, y: 9 }) == 0 }

test "nearer spots count for more" {
  expect height_at(slope, Point { x: 1500, y: 700 }) == -50
  expect height_at(slope, Point { x: 1000, y: 0 }) == 40
}

test "two heights for one spot are averaged" {
  spots = [slope[0], slope[1], Spot { x: 0, y: 0, height: 110 }]
  expect height_at(spots, Point { x: 0, y: 0 }) == 105
}

test "the ground passes through each measured height" (others: List<Spot>, spot: Spot) {
  spots = others.filter(other => other.point() != spot.point()) + [spot]
  expect height_at(spots, spot.point()) == spot.height
}

test "the estimate stays between the measured heights" (spots: List<Spot>, x: i16, y: i16) {
  height = height_at(spots, Point { x, y })
  expect spots.is_empty() or spots.any(spot => spot.height <= height)
  expect spots.is_empty() or spots.any(spot => spot.height >= height)
}

// The weights are multiplied through by all three squared distances, so nothing here is rounded.
test "the estimate is the weighted average, to the nearest millimetre" (
  spots: [Spot; 3],
  x: plan.Distance,
  y: plan.Distance,
) {
  squares = spots.map(spot => i128(Int(spot.x - x).pow(2) + Int(spot.y - y).pow(2)))
  (a, b, c) = (squares[0], squares[1], squares[2])
  if a == 0 or b == 0 or c == 0 { return }

  whole = b * c + a * c + a * b
  exact = b * c * spots[0].height + a * c * spots[1].height + a * b * spots[2].height
  error = (whole * height_at(spots, Point { x, y }) - exact).abs()

  // Floats may round either way within a millionth of a millimetre of a tie.
  expect error <= whole / 2 + whole / 1_000_000
}
