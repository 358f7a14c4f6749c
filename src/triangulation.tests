import ./plan { Distance }

fn in_order(points: [Point]) -> List<Point> {
  Set.of(points).keys().sorted_by(point => (point.x, point.y))
}

fn grid(columns: Int, rows: Int) -> List<Point> {
  List.filled_by(columns * rows, i => Point { x: i / rows * 3000, y: i % rows * 2000 })
}

test "points in one line have an outline that goes there and back" {
  line = if each(true, false) { grid(3, 1) } else { grid(1, 3) }
  mesh = mesh_of(line)
  expect mesh.triangles.is_empty()
  expect mesh.outline.map(edge => (edge.from, edge.to)) == [(0, 1), (1, 2), (2, 1), (1, 0)]
  expect mesh_of(line[..each(0, 1)]) == Mesh { triangles: [], outline: [] }
}

test "every cell of a grid is cut from its bottom left to its top right" {
  points = grid(20, 10)
  expect_delaunay(points)
  for side in sides_of(mesh_of(points)) {
    (from, to) = (points[side.from], points[side.to])
    expect (to.x - from.x) * (to.y - from.y) <= 0
  }
}

type Station = Int where 0 <= it <= 5

// So few places put many of the points in one line, or on one circle.
test "crowded points are joined as they should be" (places: List<(Station, Station)>) {
  scale = each(1, 20_000)
  expect_delaunay(in_order(places.map(((x, y)) => Point { x: x * scale, y: y * scale })))
}

test "scattered points are joined as they should be" (places: List<(Distance, Distance)>) {
  expect_delaunay(in_order(places.map(((x, y)) => Point { x, y })))
}

fn sides_of(mesh: Mesh) -> List<Edge> {
  mesh.triangles.flat_map(triangle => triangle.sides().map(((side, _)) => side))
}

fn expect_delaunay(points: [Point]) {
  mesh = mesh_of(points)
  for triangle in mesh.triangles {
    (a, b, c) = (points[triangle.a], points[triangle.b], points[triangle.c])
    expect geometry.twice_area(a, b, c) > 0
    expect not points.any(point => is_nearer_centre(a, b, c, point))
  }

  // The triangles fill the outline, since each side meets just one other, or else the outline.
  sides = sides_of(mesh) + mesh.outline.map(edge => Edge { from: edge.to, to: edge.from })
  distinct = Set.of(sides)
  expect distinct.size == sides.size
  expect sides.all(side => distinct.has(Edge { from: side.to, to: side.from }))

  // Every point is used, and none is outside.
  expect points.size == 1 or Set.of(sides.map(side => side.from)).size == points.size
  expect not mesh.outline.any(edge => points.any(point => is_outside(points, edge, point)))
}

// Works out the circle's centre from `a`, and multiplies everything by `scale` to keep it whole.
fn is_nearer_centre(a: Point, b: Point, c: Point, point: Point) -> Bool {
  (bx, by, cx, cy) = (i128(b.x - a.x), i128(b.y - a.y), i128(c.x - a.x), i128(c.y - a.y))
  scale = 2 * (bx * cy - by * cx)
  x = cy * (bx * bx + by * by) - by * (cx * cx + cy * cy)
  y = bx * (cx * cx + cy * cy) - cx * (bx * bx + by * by)
  (dx, dy) = (scale * (point.x - a.x) - x, scale * (point.y - a.y) - y)
  dx * dx + dy * dy < x * x + y * y
}
