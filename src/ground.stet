// Estimates the ground's height between the spots where it was measured, as a surveyor does.
import ./geometry { Point, Rect, twice_area }
import ./plan { Spot }
import ./triangulation

// The verdict tries the ground at least this often along an edge, in millimetres.
pub const sample_gap = 250

// A measured place. Its height is `total / count`, which is kept exact.
data Mark { point: Point, total: Int, count: Int }

// A triangle of ground, whose corners go clockwise. `bounds` rules out most points quickly.
data Facet { a: Mark, b: Mark, c: Mark, bounds: Rect }

pub type Terrain { marks: List<Mark>, facets: List<Facet>, outline: List<(Mark, Mark)> }

pub fn Terrain.of(spots: [Spot]) -> Terrain {
  in_order = spots.sorted_by(spot => (spot.x, spot.y))
  marks = in_order.chunks_by(spot => spot.point()).map(together => Mark {
    point: together[0].point(),
    total: together.sum(spot => Int(spot.height)),
    count: together.size,
  })

  mesh = triangulation.mesh_of(marks.map(mark => mark.point))
  facets = mesh.triangles.map(each => Facet.of(marks[each.a], marks[each.b], marks[each.c]))
  outline = mesh.outline.map(edge => (marks[edge.from], marks[edge.to]))
  Terrain { marks, facets, outline }
}

fn Facet.of(a: Mark, b: Mark, c: Mark) -> Facet {
  Facet { a, b, c, bounds: a.point.area().joined_with(b.point.area()).joined_with(c.point.area()) }
}

// Each triangle is a plane, and outside them the ground has the height of the nearest point on
// their outline. With no spots, it's level at 0.
pub fn Terrain.height_at(self, point: Point) -> Int {
  // The outline is convex, so its nearest point is on the edge that faces the point, if one does.
  for (from, to) in @outline {
    if height_beside(from, to, point) is some(height) { return height }
  }

  for facet in @facets {
    if facet.bounds.has(point) and facet.height_at(point) is some(height) { return height }
  }

  nearest = @marks.min_by(mark => mark.point.squared_distance(point)) else return 0
  mix([(nearest, 1)])
}

fn height_beside(from: Mark, to: Mark, point: Point) -> Int? {
  (start, end) = (from.point, to.point)
  if twice_area(start, end, point) > 0 { return none }

  along = (point.x - start.x) * (end.x - start.x) + (point.y - start.y) * (end.y - start.y)
  whole = start.squared_distance(end)
  if 0 <= along <= whole { mix([(from, whole - along), (to, along)]) } else { none }
}

// Each corner counts for the area that's between the point and the opposite side.
fn Facet.height_at(self, point: Point) -> Int? {
  // **An even slope comes out even.**
  claim every slope: Slope {
    if result is some(height) and is_on(slope, @a) and is_on(slope, @b) and is_on(slope, @c) {
      is_nearest(height, scaled_height(slope, point), slope.scale)
    }
  }

  for_a = twice_area(point, @b.point, @c.point)
  for_b = twice_area(point, @c.point, @a.point)
  for_c = twice_area(point, @a.point, @b.point)
  if for_a < 0 or for_b < 0 or for_c < 0 { return none }

  parts = [(@a, for_a), (@b, for_b), (@c, for_c)]
  height = mix(parts)
  prove every slope: Slope {
    if is_on(slope, @a) and is_on(slope, @b) and is_on(slope, @c) {
      is_nearest(height, scaled_height(slope, point), slope.scale)
    }
  } by {
    spec whole = for_a + for_b + for_c
    prove are_on(slope, parts) and total_weight(parts) == whole
    prove weighted_height(slope, parts)
      == for_a * scaled_height(slope, @a.point)
        + for_b * scaled_height(slope, @b.point)
        + for_c * scaled_height(slope, @c.point)
    prove weighted_height(slope, parts) == whole * scaled_height(slope, point)
    same_fraction(
      height,
      weighted_height(slope, parts),
      slope.scale * whole,
      scaled_height(slope, point),
      slope.scale,
    )
  }

  height
}

// Returns the weighted average of the heights, to the nearest millimetre. A half is rounded away
// from zero.
fn mix(parts: [(Mark, Int)]) -> Int {
  claim total_weight(parts) != 0
  claim every slope: Slope {
    if are_on(slope, parts) and total_weight(parts) > 0 {
      is_nearest(result, weighted_height(slope, parts), slope.scale * total_weight(parts))
    }
  }

  var numerator: i128 = 0, denominator: i128 = 1
  for at, (mark, weight) in parts {
    invariant every slope: Slope {
      if are_on(slope, parts) {
        denominator > 0
          and numerator * slope.scale == denominator * weighted_height(slope, parts[..at])
      }
    }

    numerator = numerator * mark.count + denominator * mark.total * weight
    denominator *= mark.count
  }

  whole = parts.sum(((_, weight)) => weight)
  height =
    numerator.div_round(denominator * whole, :half_up) else panic("some weight is above zero")
  prove every slope: Slope {
    if are_on(slope, parts) and whole > 0 {
      is_nearest(height, weighted_height(slope, parts), slope.scale * whole)
    }
  } by {
    same_fraction(
      height,
      numerator,
      denominator * whole,
      weighted_height(slope, parts),
      slope.scale * whole,
    )
  }

  Int(height)
}

// Any even slope. Its figures are `scale` times too large, so that they can be fractions.
data Slope { level: Int, east: Int, south: Int, scale: Int }

spec fn scaled_height(slope: Slope, point: Point) -> Int {
  slope.level + slope.east * point.x + slope.south * point.y
}

spec fn is_on(slope: Slope, mark: Mark) -> Bool {
  slope.scale > 0
    and mark.count > 0
    and mark.total * slope.scale == mark.count * scaled_height(slope, mark.point)
}

spec fn is_nearest(height: Int, numerator: Int, denominator: Int) -> Bool {
  -denominator <= 2 * (height * denominator - numerator) <= denominator
}

spec fn are_on(slope: Slope, parts: [(Mark, Int)]) -> Bool {
  slope.scale > 0 and every part in parts { is_on(slope, part.0) }
}

spec fn total_weight(parts: [(Mark, Int)]) -> Int { parts.sum(((_, weight)) => weight) }

spec fn weighted_height(slope: Slope, parts: [(Mark, Int)]) -> Int {
  parts.sum(((mark, weight)) => weight * scaled_height(slope, mark.point))
}

// What's nearest to a / b is also nearest to c / d, if they're equal.
proof fn same_fraction(height: Int, a: Int, b: Int, c: Int, d: Int) {
  require b > 0 and d > 0 and a * d == c * b and is_nearest(height, a, b)

  claim is_nearest(height, c, d)
}
