fn height_at(spots: [Spot], point: Point) -> Int { Terrain.of(spots).height_at(point) }

const slope = [Spot { x: 0, y: 0, height: 100 }, Spot { x: 3000, y: 0, height: -200 }]

test "ground that nobody measured is level" { expect height_at([], Point { x: 5, y: 9 }) == 0 }

test "nearer spots count for more" {
  expect height_at(slope, Point { x: 1500, y: 700 }) == -50
  expect height_at(slope, Point { x: 1000, y: 0 }) == 40
}

test "two heights for one spot are averaged" {
  spots = [slope[0], slope[1], Spot { x: 0, y: 0, height: 110 }]
  expect height_at(spots, Point { x: 0, y: 0 }) == 105
}

test "the ground passes through each measured height" (others: List<Spot>, spot: Spot) {
  spots = others.filter(other => other.point() != spot.point()) + [spot]
  expect height_at(spots, spot.point()) == spot.height
}

test "the estimate stays between the measured heights" (spots: List<Spot>, x: i16, y: i16) {
  height = height_at(spots, Point { x, y })
  expect spots.is_empty() or spots.any(spot => spot.height <= height)
  expect spots.is_empty() or spots.any(spot => spot.height >= height)
}

// The weights are multiplied through by all three squared distances, so nothing here is rounded.
test "the estimate is the weighted average, to the nearest millimetre" (
  spots: [Spot; 3],
  x: plan.Distance,
  y: plan.Distance,
) {
  squares = spots.map(spot => i128(Int(spot.x - x).pow(2) + Int(spot.y - y).pow(2)))
  (a, b, c) = (squares[0], squares[1], squares[2])
  if a == 0 or b == 0 or c == 0 { return }

  whole = b * c + a * c + a * b
  exact = b * c * spots[0].height + a * c * spots[1].height + a * b * spots[2].height
  error = (whole * height_at(spots, Point { x, y }) - exact).abs()

  // Floats may round either way within a millionth of a millimetre of a tie.
  expect error <= whole / 2 + whole / 1_000_000
}

type Metres = Int where 0 <= it <= 100
type Share = Int where 0 <= it <= 1000

// The rise is in millimetres to the metre. The point is a mix of three of the places, in
// thousandths, so it's between them even if they're in one line.
test "between heights on one even slope, the ground is that slope" (
  three: [(Metres, Metres); 3],
  others: List<(Metres, Metres)>,
  level: i16,
  rise: (i16, i16),
  cuts: (Share, Share),
) {
  spots = (others + three[..]).map(((x, y)) => Spot {
    x: 1000 * x,
    y: 1000 * y,
    height: Int(level) + Int(rise.0) * x + Int(rise.1) * y,
  })

  (low, high) = (min(cuts.0, cuts.1), max(cuts.0, cuts.1))
  x = low * three[0].0 + (high - low) * three[1].0 + (1000 - high) * three[2].0
  y = low * three[0].1 + (high - low) * three[1].1 + (1000 - high) * three[2].1
  thousandths = 1000 * Int(level) + Int(rise.0) * x + Int(rise.1) * y
  expect (1000 * height_at(spots, Point { x, y }) - thousandths).abs() <= 500
}
