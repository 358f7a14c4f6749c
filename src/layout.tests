import ./plan { Spot }
import ./samples { landing, run, switchback }

fn rises(design: Plan) -> List<Int> { lay_out(design).decks.map(deck => deck.rise) }

test "a switchback lies where it was drawn" {
  ramp = lay_out(switchback())
  expect ramp.decks.map(deck => deck.place.area) == [
    Rect { west: 1200, north: 0, east: 2700, south: 2400 },
    Rect { west: 2700, north: 1200, east: 6300, south: 2400 },
    Rect { west: 6300, north: 1200, east: 7800, south: 3700 },
    Rect { west: 4500, north: 2500, east: 6300, south: 3700 },
    Rect { west: 3000, north: 2500, east: 4500, south: 3700 },
  ]
  expect ramp.foot == Point { x: 3000, y: 3100 }
  expect ramp.decks.map(deck => deck.top) == [450, 450, 150, 150, 0]
}

test "the climb follows the ground at the foot as a run grows" {
  spots = [Spot { x: 1950, y: 6000, height: -30 }, Spot { x: 1950, y: 9000, height: -150 }]
  expect rises(Plan { spots, pieces: [landing(), run(3000), landing()] }) == [0, 480, 0]
  expect rises(Plan { spots, pieces: [landing(), run(6000), landing()] }) == [0, 600, 0]
}

test "a ramp slopes up from a door that's below the ground" {
  expect rises(Plan { ..switchback(), spots: [Spot { x: 0, y: 0, height: 750 }] })
    == [0, -200, 0, -100, 0]
}

test "landings alone stay at the door's height" {
  ramp = lay_out(Plan { pieces: [landing()] })
  expect ramp.climb == 450 and ramp.decks[0].bottom() == 450
}

test "each piece has its own size, and starts at a side of the one above" (design: Plan) {
  var above = doorway(design)
  for deck in lay_out(design).decks {
    Place { area, heading } = deck.place
    expect area.breadth(heading) == deck.piece.width
    expect area.breadth(heading.turned_clockwise(1)) == deck.piece.length

    start = area.middle_of_side(heading.turned_clockwise(2))
    side = above.area.middle_of_side(heading)
    expect (start.x - side.x) * heading.dx + (start.y - side.y) * heading.dy == 0
    above = deck.place
  }
}
