// Estimates the ground's height between the spots where it was measured, as a surveyor does.
import ./geometry { Point, Rect, twice_area }
import ./plan { Spot }
import ./triangulation

// A measured place. Its height is `total / count`, which is kept exact.
data Mark { point: Point, total: Int, count: Int }

// A triangle of ground, whose corners go clockwise. `bounds` rules out most points quickly.
data Facet { a: Mark, b: Mark, c: Mark, bounds: Rect }

pub type Terrain { marks: List<Mark>, facets: List<Facet>, outline: List<(Mark, Mark)> }

pub fn Terrain.of(spots: [Spot]) -> Terrain {
  in_order = spots.sorted_by(spot => (spot.x, spot.y))
  marks = in_order.chunks_by(spot => spot.point()).map(together => Mark {
    point: together[0].point(),
    total: together.sum(spot => Int(spot.height)),
    count: together.size,
  })

  mesh = triangulation.mesh_of(marks.map(mark => mark.point))
  facets = mesh.triangles.map(each => Facet.of(marks[each.a], marks[each.b], marks[each.c]))
  outline = mesh.outline.map(edge => (marks[edge.from], marks[edge.to]))
  Terrain { marks, facets, outline }
}

fn Facet.of(a: Mark, b: Mark, c: Mark) -> Facet {
  Facet { a, b, c, bounds: a.point.area().joined_with(b.point.area()).joined_with(c.point.area()) }
}

// Each triangle is a plane, and outside them the ground has the height of the nearest point on
// their outline. With no spots, it's level at 0.
pub fn Terrain.height_at(self, point: Point) -> Int {
  // The outline is convex, so its nearest point is on the edge that faces the point, if one does.
  for (from, to) in @outline {
    if height_beside(from, to, point) is some(height) { return height }
  }

  for facet in @facets {
    if facet.bounds.has(point) and facet.height_at(point) is some(height) { return height }
  }

  nearest = @marks.min_by(mark => mark.point.squared_distance(point)) else return 0
  mix([(nearest, 1)])
}

fn height_beside(from: Mark, to: Mark, point: Point) -> Int? {
  (start, end) = (from.point, to.point)
  if twice_area(start, end, point) > 0 { return none }

  along = (point.x - start.x) * (end.x - start.x) + (point.y - start.y) * (end.y - start.y)
  whole = start.squared_distance(end)
  if 0 <= along <= whole { mix([(from, whole - along), (to, along)]) } else { none }
}

// Each corner counts for the area that's between the point and the opposite side.
fn Facet.height_at(self, point: Point) -> Int? {
  for_a = twice_area(point, @b.point, @c.point)
  for_b = twice_area(point, @c.point, @a.point)
  for_c = twice_area(point, @a.point, @b.point)
  if for_a < 0 or for_b < 0 or for_c < 0 { return none }

  mix([(@a, for_a), (@b, for_b), (@c, for_c)])
}

// Returns the weighted average of the heights, to the nearest millimetre. A half is rounded away
// from zero.
fn mix(parts: [(Mark, Int)]) -> Int {
  var numerator: i128 = 0, denominator: i128 = 1
  for (mark, weight) in parts {
    numerator = numerator * mark.count + denominator * mark.total * weight
    denominator *= mark.count
  }

  whole = parts.sum(((_, weight)) => weight)
  Int(numerator.div_round(denominator * whole, :half_up) else panic("some weight is above zero"))
}
