// Points and rectangles on the plan, in millimetres. The building's wall runs along y = 0, on the
// north side of the yard, so x grows to the east and y grows away from the building.

pub data Point { x: Int, y: Int }

pub fn Point.squared_distance(self, other: Point) -> Int {
  (@x - other.x) * (@x - other.x) + (@y - other.y) * (@y - other.y)
}

pub fn Point.area(self) -> Rect { Rect { west: @x, north: @y, east: @x, south: @y } }

// Returns twice the triangle's area, which is negative if the corners go anticlockwise on the plan.
pub fn twice_area(a: Point, b: Point, c: Point) -> Int {
  (b.x - a.x) * (c.y - a.y) - (b.y - a.y) * (c.x - a.x)
}

pub table Heading | dx: Int | dy: Int {
  north           | 0       | -1
  east            | 1       | 0
  south           | 0       | 1
  west            | -1      | 0
}

pub fn Heading.turned_clockwise(self, quarters: u8) -> Heading {
  Heading.all[(Int(self) + quarters) % 4]
}

pub data Rect { west: Int, north: Int, east: Int, south: Int }

pub fn Rect.has(self, point: Point) -> Bool {
  @west <= point.x <= @east and @north <= point.y <= @south
}

pub fn Rect.encloses(self, inner: Rect) -> Bool {
  @west <= inner.west and inner.east <= @east and @north <= inner.north and inner.south <= @south
}

pub fn Rect.center(self) -> Point {
  Point { x: (@west + @east).floor_div(2), y: (@north + @south).floor_div(2) }
}

pub fn Rect.corners(self) -> [Point; 4] {
  [
    Point { x: @west, y: @north },
    Point { x: @east, y: @north },
    Point { x: @east, y: @south },
    Point { x: @west, y: @south },
  ]
}

// Returns the smallest rectangle that encloses both.
pub fn Rect.joined_with(self, other: Rect) -> Rect {
  Rect {
    west: min(@west, other.west),
    north: min(@north, other.north),
    east: max(@east, other.east),
    south: max(@south, other.south),
  }
}

// Rectangles that only touch don't overlap.
pub fn Rect.overlaps(self, other: Rect) -> Bool {
  @west < other.east and other.west < @east and @north < other.south and other.north < @south
}

// Returns the size from left to right, for someone who faces that way.
pub fn Rect.breadth(self, heading: Heading) -> Int {
  if heading is :north | :south { @east - @west } else { @south - @north }
}

// Returns how much of their breadth two rectangles share, for someone who faces that way.
pub fn Rect.common_breadth(self, other: Rect, heading: Heading) -> Int {
  max(@intersection(other).breadth(heading), 0)
}

// Someone who faces that way has a strip of this width that's in line with both rectangles.
pub spec fn are_in_line(a: Rect, b: Rect, heading: Heading, width: Int) -> Bool {
  match heading {
    :north | :south => max(a.west, b.west) + width <= min(a.east, b.east)
    :east | :west => max(a.north, b.north) + width <= min(a.south, b.south)
  }
}

// Returns this one, moved sideways by the least that puts the narrower in line with the broader.
pub fn Rect.lined_up_with(self, other: Rect, heading: Heading) -> Rect {
  if heading is :north | :south {
    dx = nearest_to_zero(other.west - @west, other.east - @east)
    Rect { ..self, west: @west + dx, east: @east + dx }
  } else {
    dy = nearest_to_zero(other.north - @north, other.south - @south)
    Rect { ..self, north: @north + dy, south: @south + dy }
  }
}

// Returns the number from one to the other that's nearest to zero.
fn nearest_to_zero(a: Int, b: Int) -> Int { max(min(a, b), 0) + min(max(a, b), 0) }

// If the two only touch, this is a line or a point. If they're apart, its sides are out of order.
pub fn Rect.intersection(self, other: Rect) -> Rect {
  Rect {
    west: max(@west, other.west),
    north: max(@north, other.north),
    east: min(@east, other.east),
    south: min(@south, other.south),
  }
}

pub fn Rect.side(self, side: Heading) -> Line {
  claim is_side_of(result, self, side)

  match side {
    :north => Line { start: Point { x: @west, y: @north }, heading: :east, length: @east - @west }
    :south => Line { start: Point { x: @west, y: @south }, heading: :east, length: @east - @west }
    :west => Line { start: Point { x: @west, y: @north }, heading: :south, length: @south - @north }
    :east => Line { start: Point { x: @east, y: @north }, heading: :south, length: @south - @north }
  }
}

// The line is the whole of that side, from its west or north end.
pub spec fn is_side_of(line: Line, area: Rect, side: Heading) -> Bool {
  line.start.x == (if side is :east { area.east } else { area.west })
    and line.start.y == (if side is :south { area.south } else { area.north })
    and match side {
      :north | :south => line.heading is :east and line.length == area.east - area.west
      :east | :west => line.heading is :south and line.length == area.south - area.north
    }
}

// Returns the middle of the side that faces that way.
pub fn Rect.middle_of_side(self, side: Heading) -> Point {
  Point { x, y } = @center()
  match side {
    :north => Point { x, y: @north }
    :east => Point { x: @east, y }
    :south => Point { x, y: @south }
    :west => Point { x: @west, y }
  }
}

// Returns the rectangle that leads away from one side of this one. For someone who walks that way,
// its left edge is `indent` to the right of this one's.
pub fn Rect.beyond(self, side: Heading, indent: Int, width: Int, length: Int) -> Rect {
  end = indent + width
  match side {
    :north => Rect {
      west: @west + indent,
      east: @west + end,
      north: @north - length,
      south: @north,
    }
    :east => Rect { north: @north + indent, south: @north + end, west: @east, east: @east + length }
    :south => Rect {
      west: @east - end,
      east: @east - indent,
      north: @south,
      south: @south + length,
    }
    :west => Rect { north: @south - end, south: @south - indent, west: @west - length, east: @west }
  }
}

pub data Line { start: Point, heading: Heading, length: Int }

pub fn Line.point_at(self, distance: Int) -> Point {
  Point { x: @start.x + @heading.dx * distance, y: @start.y + @heading.dy * distance }
}

// Returns the line as a rectangle of no thickness.
pub fn Line.area(self) -> Rect {
  end = @point_at(@length)
  Rect {
    west: min(@start.x, end.x),
    north: min(@start.y, end.y),
    east: max(@start.x, end.x),
    south: max(@start.y, end.y),
  }
}

// The point is on the line, between these distances from its start.
pub spec fn is_along(line: Line, point: Point, from: Int, to: Int) -> Bool {
  (dx, dy) = (point.x - line.start.x, point.y - line.start.y)
  (along, across) = match line.heading {
    :north => (-dy, dx)
    :east => (dx, dy)
    :south => (dy, dx)
    :west => (-dx, dy)
  }

  across == 0 and from <= along <= to and 0 <= along <= line.length
}

// There's a point at each end, and in every stretch of `gap` whole millimetres.
pub spec fn are_spread_along(line: Line, points: [Point], gap: Int) -> Bool {
  (any point in points { is_along(line, point, 0, 0) }) and every from in 0..=line.length {
    any point in points { is_along(line, point, from, from + gap - 1) }
  }
}

// Returns the fewest evenly spaced points, from one end to the other, that leave no wider gap.
pub fn Line.stations(self, max_gap: Int) -> List<Point> {
  claim are_spread_along(self, result, max_gap)

  distances = divide(@length, max_gap)
  points = distances.map(distance => @point_at(distance))
  prove is_along(self, points[0], 0, 0)
  prove every from in 0..=@length {
    any point in points { is_along(self, point, from, from + max_gap - 1) }
  } by {
    spec i = distances.find_where(distance => distance >= from) else 0
    prove is_along(self, points[i], from, from + max_gap - 1)
  }

  points
}

fn divide(length: Int, max_gap: Int) -> List<Int> {
  require length > 0 and max_gap > 0

  claim result.size >= 2 and result[0] == 0 and result[result.size - 1] == length
  claim every i in 1..result.size { 0 <= result[i] - result[i - 1] <= max_gap }
  claim every distance in result { 0 <= distance <= length }

  gaps = length.ceil_div(max_gap)
  List.filled_by(gaps + 1, i => length * i / gaps)
}
