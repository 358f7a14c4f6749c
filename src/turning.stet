// The space that the door sweeps, and the turning room that it leaves.
import ./geometry { Line, Point, Rect }
import ./plan { Door, Plan }
import ./problem { Problem }

// The leaf sweeps a quarter of a circle about its hinge, in front of the doorway. One that folds
// back sweeps the whole half circle in front of the wall.
pub spec fn is_swept(door: Door, x: Int, y: Int) -> Bool {
  from_hinge = match door.swing {
    :out_west_hinge | :back_west_hinge => x - door.x
    :out_east_hinge | :back_east_hinge => door.x + door.width - x
    :inward => return false
  }

  (from_hinge > 0 or door.swing is :back_west_hinge | :back_east_hinge)
    and y > 0
    and from_hinge * from_hinge + y * y < door.width * door.width
}

pub spec fn is_clear_of(door: Door, area: Rect) -> Bool {
  every x in area.west..=area.east {
    every y in area.north..=area.south { not is_swept(door, x, y) }
  }
}

// Returns whether the door passes over any of the area. Touching its edge doesn't count.
pub fn sweeps(door: Door, area: Rect) -> Bool {
  claim result or is_clear_of(door, area)

  (near, far) = match door.swing.hinge {
    :west => (area.west - door.x, area.east - door.x)
    :east => (door.x + door.width - area.east, door.x + door.width - area.west)
    :indoors => return false
  }

  nearest = Point { x: max(max(near, -far), 0), y: max(area.north, 0) }
  (far > 0 or door.swing.folds_back)
    and area.south > 0
    and nearest.squared_distance(Point { x: 0, y: 0 }) < door.width * door.width
}

pub fn sweeps_line(door: Door, line: Line) -> Bool {
  claim result or every point: Point {
    if geometry.is_along(line, point, 0, line.length) { not is_swept(door, point.x, point.y) }
  }

  sweeps(door, line.area())
}

spec fn is_turning_room(square: Rect, landing: Rect, door: Door) -> Bool {
  landing.west <= square.west < square.east <= landing.east
    and landing.north <= square.north < square.south <= landing.south
    and square.east - square.west == square.south - square.north
    and is_clear_of(door, square)
}

// A door that stops at a right angle stands out from its hinge. The square reaches to the doorway's
// side of it, or else the landing has a way of this width round its edge.
spec fn is_in_reach(square: Rect, landing: Rect, door: Door, width: Int) -> Bool {
  door.width + width <= landing.south or reaches_doorway_side(square, door)
}

spec fn reaches_doorway_side(square: Rect, door: Door) -> Bool {
  match door.swing {
    :out_west_hinge => square.east > door.x
    :out_east_hinge => square.west < door.x + door.width
    :back_west_hinge | :back_east_hinge | :inward => true
  }
}

pub spec fn has_turning_room(design: Plan, area: Rect) -> Bool {
  largest_room(area, design.door) returns _
    and largest_room(area, design.door) is some(square)
    and is_turning_room(square, area, design.door)
    and square.east - square.west >= design.limits.turning_room
}

pub spec fn can_turn_at_door(design: Plan, landing: Rect) -> Bool {
  any square: Rect {
    is_turning_room(square, landing, design.door)
      and square.east - square.west >= design.limits.turning_room
      and is_in_reach(square, landing, design.door, design.limits.min_width)
  }
}

// Whether a wheelchair can turn on a landing. `floor` is where: the whole landing, or the square
// that counts if the open door shuts off some of it.
pub type Room = enough(floor: Rect) | tight(Problem)

// Any square counts that the door doesn't sweep.
pub fn room_on(design: Plan, landing: Rect) -> Room {
  claim (result is :enough(_)) == has_turning_room(design, landing)

  side = side_of(largest_room(landing, design.door))
  if side < design.limits.turning_room { :tight(:tight_turn(side)) } else { :enough(landing) }
}

// On the landing at the door, a square also has to be reached while the door is open.
pub fn room_at_door(design: Plan, landing: Rect) -> Room {
  claim if result is :enough(_) {
    has_turning_room(design, landing) and can_turn_at_door(design, landing)
  }

  Plan { door, limits, .. } = design
  room = room_on(design, landing)
  way_past = max(landing.south - door.width, 0)
  if reach_behind(door, landing) <= 0 or way_past >= limits.min_width { return room }

  // The door is only blamed if a square behind it would have been large enough.
  in_reach = largest_square(landing, door, :doorway_side)
  if room is :tight(_) { return :tight(:tight_turn(side_of(in_reach))) }
  if in_reach is some(square) and side_of(square) >= limits.turning_room { return :enough(square) }
  :tight(:shut_off_by_door(way_past))
}

fn side_of(square: Rect?) -> Int { square?.breadth(:north) else 0 }

// Returns how far the area reaches behind a door that's open at a right angle.
fn reach_behind(door: Door, area: Rect) -> Int {
  match door.swing {
    :out_west_hinge => door.x - area.west
    :out_east_hinge => area.east - door.x - door.width
    :back_west_hinge | :back_east_hinge | :inward => 0
  }
}

// Returns the largest square on the landing that the door doesn't sweep.
fn largest_room(landing: Rect, door: Door) -> Rect? {
  // **The door's sweep is never turning room.**
  claim if result is some(square) { is_turning_room(square, landing, door) }

  largest_square(landing, door, :either_side)
}

// Which side of the open door some of a square has to be on.
type Reach = either_side | doorway_side

fn largest_square(landing: Rect, door: Door, reach: Reach) -> Rect? {
  claim if result is some(square) { is_turning_room(square, landing, door) }
  claim if result is some(square) and reach is :doorway_side { reaches_doorway_side(square, door) }

  var best: Rect? = none
  var low = 1, high = min(landing.breadth(:north), landing.breadth(:east))
  while low <= high {
    side = (low + high) / 2
    if square_of_size(side, landing, door, reach) is some(square) {
      (best, low) = (square, side + 1)
    } else {
      high = side - 1
    }
  }

  best
}

// The sweep is convex, so a square that it touches in all four corners can't avoid it anywhere.
fn square_of_size(side: Int, landing: Rect, door: Door, reach: Reach) -> Rect? {
  proved require 0 < side <= min(landing.east - landing.west, landing.south - landing.north)

  claim if result is some(square) { is_turning_room(square, landing, door) }
  claim if result is some(square) and reach is :doorway_side { reaches_doorway_side(square, door) }

  for north in [landing.south - side, landing.north] {
    for west in [landing.west, landing.east - side] {
      square = Rect { west, north, east: west + side, south: north + side }
      is_shut_off = reach is :doorway_side and reach_behind(door, square) >= side
      if not (sweeps(door, square) or is_shut_off) { return square }
    }
  }

  none
}
