// Rolls a square of the least width over a tiny plan, a millimetre at a time. It knows none of the
// rules about landings, so it shows whether they leave a way through.
import ./geometry { Heading, Point, Rect }
import ./layout
import ./plan { Plan }

// Returns whether it can get from the doorway to the ground beyond the far end.
pub fn can_get_through(design: Plan) -> Bool {
  (door, side, floor) = (design.door, design.limits.min_width, floor_of(design))
  var seen = Set<Point>(), to_try = List<Point>()
  for x in min(door.x, door.x + door.width - side)..=max(door.x, door.x + door.width - side) {
    to_try.push(Point { x, y: 0 })
  }

  while to_try.pop() is some(corner) {
    if seen.has(corner) { continue }
    seen.add(corner)

    square =
      cells(Rect { west: corner.x, north: corner.y, east: corner.x + side, south: corner.y + side })
    if not fits(square, floor) { continue }
    if square.all(cell => floor.get(cell) == some(design.pieces.size)) { return true }
    for way in Heading.all {
      to_try.push(Point { x: corner.x + way.dx, y: corner.y + way.dy })
    }
  }

  false
}

// Gives each cell the position of its piece. The clear ground beyond the far end comes last.
fn floor_of(design: Plan) -> Map<Point, Int> {
  places = layout.place_all(design)
  last = places[places.size - 1]
  var floor = Map<Point, Int>()
  beyond =
    last.area.beyond(last.heading, 0, last.area.breadth(last.heading), design.limits.min_width)
  for cell in cells(beyond.intersection(design.yard.area())) {
    if not design.obstacles.any(each => cells(each.area()).has(cell)) { floor[cell] = places.size }
  }

  for i, place in places {
    for cell in cells(place.area) { floor[cell] = i }
  }

  floor
}

// Where two pieces touch, there's a handrail unless one follows the other.
fn fits(square: [Point], floor: Map<Point, Int>) -> Bool {
  square.all(
    cell => floor.get(cell) is some(own) and Heading.all.all(way => {
      next = Point { x: cell.x + way.dx, y: cell.y + way.dy }
      not square.has(next) or (floor.get(next) is some(other) and (own - other).abs() <= 1)
    })
  )
}

// A cell is named by its north-west corner.
fn cells(area: Rect) -> List<Point> {
  var all = List<Point>()
  for x in area.west..area.east {
    for y in area.north..area.south { all.push(Point { x, y }) }
  }

  all
}
