// A slow, plain verdict, written from README.md and NOTES.md. The claims in review.stet say that a
// bad ramp never passes, and this also shows that a good one does. It counts square millimetres, so
// its plans are tiny. It only shares the pieces' places and heights, and the ground's, with the
// real code.
import ./geometry { Heading, Point, Rect }
import ./ground { Terrain }
import ./layout { Deck }
import ./plan { Door, Plan }

pub fn passes(design: Plan) -> Bool {
  decks = layout.lay_out(design).decks
  if decks.is_empty() or not can_climb(design, decks) { return false }
  if design.pieces.any(piece => piece.width < design.limits.min_width) { return false }

  var taken = design.obstacles.flat_map(
    each => cells(each.x, each.y, each.x + each.width, each.y + each.depth)
  )

  for i, deck in decks {
    own = cells_of(deck.place.area)
    if own.any(cell => not is_in_yard(design, cell) or taken.has(cell)) { return false }

    taken.append(own)
    is_good = if deck.piece.kind is :run {
      is_good_run(design, decks, i)
    } else {
      is_good_landing(design, decks, i)
    }

    if not is_good or not is_joined(design, decks, i) or is_buried(design, deck) { return false }
  }

  not has_lip(design, decks[decks.size - 1]) and has_way_out(design, decks)
}

// A cell is named by its north-west corner.
fn cells(west: Int, north: Int, east: Int, south: Int) -> List<Point> {
  var all = List<Point>()
  for x in west..east {
    for y in north..south { all.push(Point { x, y }) }
  }

  all
}

fn cells_of(area: Rect) -> List<Point> { cells(area.west, area.north, area.east, area.south) }

fn covers(deck: Deck, cell: Point) -> Bool { cells_of(deck.place.area).has(cell) }

fn moved(cell: Point, heading: Heading, steps: Int) -> Point {
  Point { x: cell.x + heading.dx * steps, y: cell.y + heading.dy * steps }
}

// Hands out the climb a millimetre at a time, to any run that can take another.
fn can_climb(design: Plan, decks: [Deck]) -> Bool {
  foot = decks[decks.size - 1].place.far_end()
  var left = (design.door.height - Terrain.of(design.spots).height_at(foot)).abs()
  for run in design.pieces.filter(piece => piece.kind is :run) {
    for rise in 1..=design.limits.max_rise {
      if rise * design.limits.steepest.units <= run.length * 100 { left -= 1 }
    }
  }

  left <= 0
}

fn is_swept(door: Door, cell: Point) -> Bool {
  from_hinge = match door.swing {
    :out_west_hinge | :back_west_hinge => cell.x - door.x
    :out_east_hinge | :back_east_hinge => door.x + door.width - 1 - cell.x
    :inward => return false
  }

  if from_hinge < 0 and door.swing is :out_west_hinge | :out_east_hinge { return false }

  gap = if from_hinge < 0 { -from_hinge - 1 } else { from_hinge }
  cell.y >= 0 and gap.pow(2) + cell.y.pow(2) < door.width * door.width
}

fn is_good_run(design: Plan, decks: [Deck], i: Size) -> Bool {
  [i - 1, i + 1].all(j => decks.get(j) is some(next) and next.piece.kind is :landing)
    and decks[i].piece.length <= design.limits.max_run
    and not cells_of(decks[i].place.area).any(cell => is_swept(design.door, cell))
}

fn is_good_landing(design: Plan, decks: [Deck], i: Size) -> Bool {
  Deck { piece, place, .. } = decks[i]
  own = cells_of(place.area)
  if piece.length < design.limits.min_landing or stops_door(design.door, decks, i) { return false }

  var must_turn = own.any(cell => is_swept(design.door, cell))
  if decks.get(i + 1) is some(below) {
    is_corner = below.place.heading.dx.abs() != place.heading.dx.abs()
    if is_corner and piece.width < design.limits.min_landing { return false }

    lanes = reached(design, decks, i)
      .count(cell => covers(below, moved(cell, place.heading, piece.length)))
    if below.place.heading != place.heading or lanes < design.limits.min_width { must_turn = true }
  }

  if is_too_short_to_cross(design, decks, i) { return false }
  if i == 0 { return can_turn_at_door(design, decks[0]) }
  not must_turn or has_turning_room(design, decks[i])
}

// The open door stands along the hinge's line. Unless the least width is left beyond its edge, some
// of the square has to be on the doorway's side.
fn can_turn_at_door(design: Plan, landing: Deck) -> Bool {
  door = design.door
  beyond_edge =
    cells_of(landing.place.area).count(cell => cell.x == door.x and cell.y >= door.width)
  turning_squares(design, landing).any(
    square => beyond_edge >= design.limits.min_width or square.any(cell => match door.swing {
      :out_west_hinge => cell.x >= door.x
      :out_east_hinge => cell.x < door.x + door.width
      else => true
    })
  )
}

// A landing that's shorter than the least width is crossed straight. The line starts at the last
// chance to turn, or further up if that leaves less than the least width to step sideways in.
fn is_too_short_to_cross(design: Plan, decks: [Deck], i: Size) -> Bool {
  (place, width) = (decks[i].place, design.limits.min_width)
  if decks[i].piece.length >= width { return false }
  if decks.get(i + 1) is some(below) and below.place.heading != place.heading { return true }

  List.filled_by(i + 1, first => first).any(first => {
    row = decks[first..=i]
    is_cramped = first > 0
      and decks[first..i].all(
        deck => deck.piece.kind is :landing and not has_turning_room(design, deck)
      )
    row.all(deck => deck.place.heading == place.heading)
      and (is_cramped or row.sum(deck => Int(deck.piece.length)) < width)
      and not has_straight_line(design, decks, first, i)
  })
}

// A strip of the least width leads along these decks, from what's above them to what's below.
fn has_straight_line(design: Plan, decks: [Deck], first: Size, last: Size) -> Bool {
  (heading, width) = (decks[last].place.heading, design.limits.min_width)
  above = decks.get(first - 1)?.place.area else design.door.threshold()
  way = [above][..] + decks[first..=last].map(deck => deck.place.area)
  if decks.get(last + 1) is some(below) {
    ahead = lanes_of(below.place.area, heading)
    return List
      .filled_by(ahead.size - width + 1, k => k)
      .any(k => is_in_line(ahead[k..k + width], way, heading))
  }

  squares = exits(design, decks[last])
  List
        .filled_by(squares.size, k => k)
        .filter(
          k => is_in_line(
            Set.of(squares[k].map(cell => lane_of(cell, heading))).keys(),
            way,
            heading,
          )
        )
        .min_by(k => (k - (squares.size - 1) / 2).abs())
      is some(nearest)
    and is_open(design, decks, squares[nearest])
}

fn lane_of(cell: Point, heading: Heading) -> Int {
  if heading.dx == 0 { cell.x } else { cell.y }
}

fn lanes_of(area: Rect, heading: Heading) -> List<Int> {
  first = lane_of(Point { x: area.west, y: area.north }, heading)
  List.filled_by(area.breadth(heading), k => first + k)
}

// The strip need be no wider than the doorway.
fn is_in_line(strip: [Int], way: [Rect], heading: Heading) -> Bool {
  way.all(area => {
    lanes = lanes_of(area, heading)
    strip.all(lane => lanes.has(lane)) or lanes.all(lane => strip.has(lane))
  })
}

// The door swings off the landing, other than onto a neighbour or the way out.
fn stops_door(door: Door, decks: [Deck], i: Size) -> Bool {
  cells_of(decks[i].place.area)
    .filter(cell => is_swept(door, cell))
    .any(cell => Heading.all.any(side => {
      next = moved(cell, side, 1)
      is_floor = [i - 1, i, i + 1].any(j => decks.get(j) is some(deck) and covers(deck, next))
      is_exit = i == decks.size - 1 and side == decks[i].place.heading
      is_swept(door, next) and not is_floor and not is_exit
    }))
}

fn has_turning_room(design: Plan, landing: Deck) -> Bool {
  not turning_squares(design, landing).is_empty()
}

fn turning_squares(design: Plan, landing: Deck) -> List<List<Point>> {
  (own, side) = (cells_of(landing.place.area), design.limits.turning_room)
  own
    .map(corner => cells(corner.x, corner.y, corner.x + side, corner.y + side))
    .filter(square => square.all(cell => own.has(cell) and not is_swept(design.door, cell)))
}

// Returns the cells of a deck that are reached in one step from the deck above.
fn entrance(decks: [Deck], i: Size) -> List<Point> {
  above = decks.get(i - 1) else return []
  place = decks[i].place
  cells_of(place.area).filter(cell => covers(above, moved(cell, place.heading, -1)))
}

// Returns the cells of a deck's entrance that a wheelchair can get to. It keeps to its line across
// a landing that has no turning room.
fn reached(design: Plan, decks: [Deck], i: Size) -> List<Point> {
  above = decks.get(i - 1) else return []
  if above.piece.kind is :run or has_turning_room(design, above) { return entrance(decks, i) }

  reached(design, decks, i - 1)
    .map(cell => moved(cell, above.place.heading, above.piece.length))
    .filter(cell => covers(decks[i], cell))
}

fn is_joined(design: Plan, decks: [Deck], i: Size) -> Bool {
  deck = decks[i]
  if i == 0 {
    doorstep = cells(design.door.x, 0, design.door.x + design.door.width, 1)
    return deck.place.heading is :south and doorstep.all(cell => covers(deck, cell))
  }

  (above, opening) = (decks[i - 1], entrance(decks, i).size)
  if above.piece.kind is :run {
    return above.place.heading == deck.place.heading and opening == above.piece.width
  }

  opening >= if deck.piece.kind is :run { deck.piece.width } else { design.limits.min_width }
}

// An edge that's shorter than 250 mm is only tried at its ends.
fn is_buried(design: Plan, deck: Deck) -> Bool {
  terrain = Terrain.of(design.spots)
  Rect { west, north, east, south } = deck.place.area
  corners = [(west, north), (east, north), (west, south), (east, south)]
  (
    corners.map(((x, y)) => Point { x, y })
      + design.spots.map(spot => Point { x: spot.x, y: spot.y })
  )
    .filter(point => west <= point.x <= east and north <= point.y <= south)
    .any(point => terrain.height_at(point) > deck.height_at(point) + design.limits.max_dig)
}

fn points_of(area: Rect) -> List<Point> {
  cells(area.west, area.north, area.east + 1, area.south + 1)
}

fn has_lip(design: Plan, last: Deck) -> Bool {
  (terrain, area) = (Terrain.of(design.spots), last.place.area)
  points_of(area)
    .filter(point => not area.has(moved(point, last.place.heading, 1)))
    .any(point => (terrain.height_at(point) - last.bottom()).abs() > design.limits.max_lip)
}

// Returns each square of the least width at the far end, from left to right.
fn exits(design: Plan, last: Deck) -> List<List<Point>> {
  Deck { piece, place, .. } = last
  side = design.limits.min_width
  right = place.heading.turned_clockwise(1)
  far_row = cells_of(place.area)
    .filter(cell => not covers(last, moved(cell, place.heading, 1)))
    .sorted_by(cell => cell.x * right.dx + cell.y * right.dy)
  List.filled_by(
    piece.width - side + 1,
    first => far_row[first..first + side].flat_map(
      cell => List.filled_by(side, step => moved(cell, place.heading, step + 1))
    ),
  )
}

// An edge that's shorter than 250 mm is only held to the millimetre at its ends.
fn is_too_steep(design: Plan, last: Deck, square: [Point]) -> Bool {
  (terrain, limits) = (Terrain.of(design.spots), design.limits)
  corners = square.flat_map(cell => cells(cell.x, cell.y, cell.x + 2, cell.y + 2))
  corners.any(point => {
    var distance = 0
    while not last.place.area.has(moved(point, last.place.heading, -distance)) { distance += 1 }

    sharing = corners.count(other => other == point)
    is_tried = sharing == 1 or design.spots.any(spot => spot.point() == point)
    allowed = limits.max_lip + distance * 100 / limits.steepest.units + if is_tried { 0 } else { 1 }
    (is_tried or sharing == 2) and (terrain.height_at(point) - last.bottom()).abs() > allowed
  })
}

fn is_in_yard(design: Plan, cell: Point) -> Bool {
  0 <= cell.x < design.yard.width and 0 <= cell.y < design.yard.depth
}

fn is_open(design: Plan, decks: [Deck], square: [Point]) -> Bool {
  square.all(
    cell => is_in_yard(design, cell)
      and not design.obstacles.any(each => cells_of(each.area()).has(cell))
      and not decks.any(deck => covers(deck, cell))
  ) and not is_too_steep(design, decks[decks.size - 1], square)
}

// The square in the middle has to be open. Unless the landing has room to turn, so has the nearest
// one that's straight ahead of the way in.
fn has_way_out(design: Plan, decks: [Deck]) -> Bool {
  i = decks.size - 1
  Deck { piece, place, .. } = decks[i]
  squares = exits(design, decks[i])
  middle = (squares.size - 1) / 2
  if not is_open(design, decks, squares[middle]) { return false }
  if has_turning_room(design, decks[i]) { return true }

  ahead = reached(design, decks, i).map(cell => moved(cell, place.heading, piece.length))
  List
        .filled_by(squares.size, k => k)
        .filter(k => squares[k].count(cell => ahead.has(cell)) == design.limits.min_width)
        .min_by(k => (k - middle).abs())
      is some(nearest)
    and is_open(design, decks, squares[nearest])
}
