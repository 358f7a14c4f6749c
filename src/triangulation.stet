// Joins points into triangles, so that none is inside the circle through any triangle's corners.
// This is the Delaunay triangulation.
import ./geometry { Point }

// Corners are positions in the list of points, and go clockwise on the plan.
pub data Triangle { a: Size, b: Size, c: Size }

pub data Edge { from: Size, to: Size }

// The outline goes clockwise, through every point that's on it. If the points are all in one line,
// there are no triangles, and it goes there and back.
pub data Mesh { triangles: List<Triangle>, outline: List<Edge> }

// Sweeps from west to east, and joins each point to the part of the outline that faces it.
pub fn mesh_of(points: [Point]) -> Mesh {
  require every i in 1..points.size {
    (points[i - 1].x, points[i - 1].y) < (points[i].x, points[i].y)
  }

  var corners = Corners {}, north = List<Edge>(), south = List<Edge>()
  for i in 1..points.size {
    var from = i - 1, to = i - 1
    while north.last() is some(edge) and is_outside(points, edge, points[i]) {
      corners.join(points, edge, i)
      from = edge.from
      _ = north.pop()
    }

    while south.last() is some(edge) and is_outside(points, edge, points[i]) {
      corners.join(points, edge, i)
      to = edge.to
      _ = south.pop()
    }

    north.push(Edge { from, to: i })
    south.push(Edge { from: i, to })
  }

  Mesh { triangles: corners.triangles(), outline: north + south.reversed() }
}

fn is_outside(points: [Point], edge: Edge, point: Point) -> Bool {
  geometry.twice_area(points[edge.from], points[edge.to], point) < 0
}

// For each side of each triangle, the corner that's opposite it.
type Corners { opposite: Map<Edge, Size> = Map() }

fn Triangle.sides(self) -> [(Edge, Size); 3] {
  [
    (Edge { from: @a, to: @b }, @c),
    (Edge { from: @b, to: @c }, @a),
    (Edge { from: @c, to: @a }, @b),
  ]
}

// Joins a new point to an edge, or to what's behind it if the point is in that triangle's circle.
// A point that's exactly on the circle leaves the triangle alone, which settles every tie.
fn Corners.join(edit self, points: [Point], facing: Edge, new: Size) {
  var edges: List<Edge> = [facing]
  while edges.pop() is some(edge) {
    Edge { from, to } = edge
    if @opposite.get(edge) is some(far)
        and is_in_circle(points[from], points[to], points[far], points[new]) {
      behind = Triangle { a: from, b: to, c: far }
      for (side, _) in behind.sides() { _ = @opposite.swap_remove(side) }
      edges.extend([Edge { from, to: far }, Edge { from: far, to }])
    } else {
      added = Triangle { a: to, b: from, c: new }
      for (side, corner) in added.sides() { @opposite[side] = corner }
    }
  }
}

// Each triangle is listed once, from its first corner.
fn Corners.triangles(self) -> List<Triangle> {
  @opposite.filter_map((side, c) => {
    if side.from < min(side.to, c) { Triangle { a: side.from, b: side.to, c } } else { none }
  })
}

// The corners have to go clockwise.
fn is_in_circle(a: Point, b: Point, c: Point, point: Point) -> Bool {
  i128(a.squared_distance(point)) * geometry.twice_area(b, c, point)
      + i128(b.squared_distance(point)) * geometry.twice_area(c, a, point)
      + i128(c.squared_distance(point)) * geometry.twice_area(a, b, point)
    > 0
}
