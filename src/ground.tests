import random

fn height_at(spots: [Spot], point: Point) -> Int { Terrain.of(spots).height_at(point) }

const slope = [Spot { x: 0, y: 0, height: 100 }, Spot { x: 3000, y: 0, height: -200 }]

test "ground that nobody measured is level" { expect height_at([], Point { x: 5, y: 9 }) == 0 }

test "beside places in one line, the ground is that of the nearest point on their stretch" {
  expect height_at(slope, Point { x: 1500, y: 700 }) == -50
  expect height_at(slope, Point { x: 1000, y: 0 }) == 0
  expect height_at(slope, Point { x: -1, y: 9000 }) == 100
  expect height_at(slope, Point { x: 9000, y: -1 }) == -200
}

test "a half is rounded away from zero, and only at the end" {
  sign = each(1, -1)
  spots = [(0, 0), (0, sign), (1000, 0)].map(((x, height)) => Spot { x, y: 0, height })
  expect height_at(spots, Point { x: 0, y: 0 }) == sign
  expect height_at(spots, Point { x: 1, y: 0 }) == 0
}

test "two heights for one spot are averaged" {
  spots = [slope[0], slope[1], Spot { x: 0, y: 0, height: 110 }]
  expect height_at(spots, Point { x: 0, y: 0 }) == 105
}

test "the ground passes through each measured height" (others: List<Spot>, spot: Spot) {
  spots = others.filter(other => other.point() != spot.point()) + [spot]
  expect height_at(spots, spot.point()) == spot.height
}

test "the estimate stays between the measured heights" (spots: List<Spot>, x: i16, y: i16) {
  height = height_at(spots, Point { x, y })
  expect spots.is_empty() or spots.any(spot => spot.height <= height)
  expect spots.is_empty() or spots.any(spot => spot.height >= height)
}

type Metres = Int where 0 <= it <= 100
type Share = Int where 0 <= it <= 1000

// The rise is in millimetres to the metre. The point is a mix of three of the places, in
// thousandths, so it's between them even if they're in one line.
test "between heights on one even slope, the ground is that slope" (
  three: [(Metres, Metres); 3],
  others: List<(Metres, Metres)>,
  level: i16,
  rise: (i16, i16),
  cuts: (Share, Share),
) {
  spots = (others + three[..]).map(((x, y)) => Spot {
    x: 1000 * x,
    y: 1000 * y,
    height: Int(level) + Int(rise.0) * x + Int(rise.1) * y,
  })

  (low, high) = (min(cuts.0, cuts.1), max(cuts.0, cuts.1))
  x = low * three[0].0 + (high - low) * three[1].0 + (1000 - high) * three[2].0
  y = low * three[0].1 + (high - low) * three[1].1 + (1000 - high) * three[2].1
  thousandths = 1000 * Int(level) + Int(rise.0) * x + Int(rise.1) * y
  expect (1000 * height_at(spots, Point { x, y }) - thousandths).abs() <= 500
}

type Station = Int where 0 <= it <= 4

// So few places put many of the spots together, in one line, or on one circle.
fn crowded(readings: [(Station, Station, i16)]) -> List<Spot> {
  readings.first_items(9).map(((x, y, height)) => Spot { x: 1000 * x, y: 1000 * y, height })
}

test "the order of entry makes no difference" (readings: List<(Station, Station, i16)>, seed: u64) {
  var spots = crowded(readings), rng = random.new(seed)
  before = Terrain.of(spots)
  rng.shuffle(edit spots)
  expect Terrain.of(spots) == before
}

test "the estimate is that of a plain model" (readings: List<(Station, Station, i16)>, seed: u64) {
  var rng = random.new(seed)
  spots = crowded(readings)
  terrain = Terrain.of(spots)
  for _ in 0..if spots.is_empty() { 0 } else { 20 } {
    point = Point { x: 125 * rng.below(56) - 1500, y: 125 * rng.below(56) - 1500 }
    height = F64(terrain.height_at(point))
    expect plain_height(spots, point) is some(exact) and (height - exact).abs() < 0.500001
  }
}

// Takes the triangles as given, since they have tests of their own. Outside them, it tries the
// nearest point of every edge.
fn plain_height(spots: [Spot], point: Point) -> F64? {
  places = Set.of(spots.map(spot => spot.point())).keys().sorted_by(place => (place.x, place.y))
  mesh = triangulation.mesh_of(places)
  corners = places.map(place => {
    here = spots.filter(spot => spot.point() == place)
    (
      F64(place.x - point.x),
      F64(place.y - point.y),
      here.sum(spot => F64(spot.height)) / F64(here.size),
    )
  })

  for triangle in mesh.triangles {
    (a, b, c) = (corners[triangle.a], corners[triangle.b], corners[triangle.c])
    determinant = (b.0 - a.0) * (c.1 - a.1) - (c.0 - a.0) * (b.1 - a.1)
    u = (a.1 * (c.0 - a.0) - a.0 * (c.1 - a.1)) / determinant
    v = (a.0 * (b.1 - a.1) - a.1 * (b.0 - a.0)) / determinant
    if u >= 0.0 and v >= 0.0 and u + v < 1.000001 { return a.2 + u * (b.2 - a.2) + v * (c.2 - a.2) }
  }

  on_edges = mesh.outline.map(edge => {
    (a, b) = (corners[edge.from], corners[edge.to])
    (dx, dy) = (b.0 - a.0, b.1 - a.1)
    t = (-(a.0 * dx + a.1 * dy) / (dx * dx + dy * dy)).clamp(0.0, 1.0)
    (a.0 + t * dx, a.1 + t * dy, a.2 + t * (b.2 - a.2))
  })

  (corners + on_edges).min_by(((x, y, _)) => x * x + y * y)?.2
}
