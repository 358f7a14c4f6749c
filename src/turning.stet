// The space that the door sweeps, and the turning room that it leaves.
import ./geometry { Line, Point, Rect }
import ./plan { Door }

// The leaf sweeps a quarter of a circle about its hinge, in front of the doorway. One that folds
// back sweeps the whole half circle in front of the wall.
pub spec fn is_swept(door: Door, x: Int, y: Int) -> Bool {
  from_hinge = match door.swing {
    :out_west_hinge | :back_west_hinge => x - door.x
    :out_east_hinge | :back_east_hinge => door.x + door.width - x
    :inward => return false
  }

  (from_hinge > 0 or door.swing is :back_west_hinge | :back_east_hinge)
    and y > 0
    and from_hinge * from_hinge + y * y < door.width * door.width
}

pub spec fn is_clear_of(door: Door, area: Rect) -> Bool {
  every x in area.west..=area.east {
    every y in area.north..=area.south { not is_swept(door, x, y) }
  }
}

// Returns whether the door passes over any of the area. Touching its edge doesn't count.
pub fn sweeps(door: Door, area: Rect) -> Bool {
  claim result or is_clear_of(door, area)

  (near, far) = match door.swing.hinge {
    :west => (area.west - door.x, area.east - door.x)
    :east => (door.x + door.width - area.east, door.x + door.width - area.west)
    :indoors => return false
  }

  nearest = Point { x: max(max(near, -far), 0), y: max(area.north, 0) }
  (far > 0 or door.swing.folds_back)
    and area.south > 0
    and nearest.squared_distance(Point { x: 0, y: 0 }) < door.width * door.width
}

pub fn sweeps_line(door: Door, line: Line) -> Bool {
  claim result or every point: Point {
    if geometry.is_along(line, point, 0, line.length) { not is_swept(door, point.x, point.y) }
  }

  sweeps(door, line.area())
}

pub spec fn is_turning_room(square: Rect, landing: Rect, door: Door) -> Bool {
  landing.west <= square.west < square.east <= landing.east
    and landing.north <= square.north < square.south <= landing.south
    and square.east - square.west == square.south - square.north
    and is_clear_of(door, square)
}

// A door that stops at a right angle stands out from its hinge. The square reaches to the doorway's
// side of it, or else the landing has a way of this width round its edge.
pub spec fn is_in_reach(square: Rect, landing: Rect, door: Door, width: Int) -> Bool {
  door.width + width <= landing.south or match door.swing {
    :out_west_hinge => square.east > door.x
    :out_east_hinge => square.west < door.x + door.width
    :back_west_hinge | :back_east_hinge | :inward => true
  }
}

// Returns how wide the way is between the open door's edge and the far end of its landing.
pub fn way_past(door: Door, landing: Rect) -> Int { max(landing.south - door.width, 0) }

// Returns how far the area reaches behind a door that's open at a right angle.
fn reach_behind(door: Door, area: Rect) -> Int {
  match door.swing {
    :out_west_hinge => door.x - area.west
    :out_east_hinge => area.east - door.x - door.width
    :back_west_hinge | :back_east_hinge | :inward => 0
  }
}

// Returns whether the landing has floor behind the open door, and no way of this width to it.
pub fn shuts_off_floor(door: Door, landing: Rect, width: Int) -> Bool {
  reach_behind(door, landing) > 0 and way_past(door, landing) < width
}

// Returns the largest square on the landing that the door doesn't sweep. For the landing at the
// door, give the width that it takes to get past the open door to a square that's wholly behind it.
pub fn largest_room(landing: Rect, door: Door, width: Int = 0) -> Rect? {
  // **The door's sweep is never turning room.**
  claim if result is some(square) { is_turning_room(square, landing, door) }
  claim if result is some(square) and width > 0 { is_in_reach(square, landing, door, width) }

  var best: Rect? = none
  var low = 1, high = min(landing.breadth(:north), landing.breadth(:east))
  while low <= high {
    side = (low + high) / 2
    if room_of_size(side, landing, door, width) is some(square) {
      (best, low) = (square, side + 1)
    } else {
      high = side - 1
    }
  }

  best
}

// The sweep is convex, so a square that it touches in all four corners can't avoid it anywhere.
fn room_of_size(side: Int, landing: Rect, door: Door, width: Int) -> Rect? {
  proved require 0 < side <= min(landing.east - landing.west, landing.south - landing.north)

  claim if result is some(square) { is_turning_room(square, landing, door) }
  claim if result is some(square) and width > 0 { is_in_reach(square, landing, door, width) }

  for north in [landing.south - side, landing.north] {
    for west in [landing.west, landing.east - side] {
      square = Rect { west, north, east: west + side, south: north + side }
      is_shut_off = shuts_off_floor(door, landing, width) and reach_behind(door, square) >= side
      if not (sweeps(door, square) or is_shut_off) { return square }
    }
  }

  none
}
