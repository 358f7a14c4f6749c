import ./plan { Door, Limits, Obstacle, Spot, Yard }
import ./samples { landing, run, switchback }

test "an arrow moves a piece's far end, and a run takes the pieces below with it" {
  (toward, i) = (each(Heading.all), each(0..5))
  var design = switchback()
  before = layout.lay_out(design).decks
  nudge(edit design, :piece(i), toward, 100)
  after = layout.lay_out(design).decks
  for j in i..if design.pieces[i].kind is :run { 5 } else { i + 1 } {
    (from, to) = (before[j].place.far_end(), after[j].place.far_end())
    expect (to.x - from.x, to.y - from.y) == (toward.dx * 100, toward.dy * 100)
  }
}

test "nothing shrinks away or moves into the building" {
  var design = Plan { pieces: [landing(100)], spots: [Spot { x: 0, y: 50, height: 0 }] }
  expect nudge(edit design, :piece(0), :north, 100) fails :out_of_range
  expect nudge(edit design, :spot(0), :north, 100) fails :out_of_range
  expect widen(edit design, :piece(0), -1500) fails :out_of_range
}

test "new landings meet the limits, whatever the door" {
  var design = Plan {
    door: Door {
      x: 4000,
      width: each(700, 749, 750, 751, 1801),
      height: 200,
      swing: each(plan.Swing.all),
    },
  }

  design.yard.depth = 10_000
  _ = add_landing(edit design, :door)
  _ = add_run(edit design, :door)
  expect add_landing(edit design, :door) == :piece(2)
  expect Review.of(design).passes()
}

test "only a piece that leaves a landing turns" {
  var design = switchback()
  expect turn(edit design, :piece(each(0, 2))) fails :no_landing
  turn(edit design, :piece(1))
  expect design.pieces[1].turn is :straight

  expect remove(edit design, :piece(2)) == :piece(1)
  turn(edit design, :piece(2))
  expect design.pieces[2].turn is :straight
}

test "a mirrored ramp ends as far to the other side of the door" {
  var design = switchback()
  mirror(edit design, :piece(0))
  expect layout.lay_out(design).foot == geometry.Point { x: 900, y: 3100 }
}

test "a fold keeps the slope's length, and goes to the side that has room" {
  blocked_side = each(0, 4000)
  var design = Plan {
    yard: Yard { depth: 9000 },
    door: Door { x: 3000 },
    obstacles: [Obstacle { x: blocked_side + 1000, y: 4000, width: 1000, depth: 4000 }],
    pieces: [landing(2400), run(8001), landing(1500, 1200)],
  }

  expect fold(edit design, :piece(1)) == :piece(3)
  expect design.pieces[1].length + design.pieces[3].length == 8001
  expect design.pieces[3].turn == if blocked_side == 0 { :back_left } else { :back_right }
  expect Review.of(design).problems[..4].all(found => found.is_empty())
}

test "a fold goes to the right if both sides leave as many problems" {
  var design = Plan {
    yard: Yard { width: 12_000, depth: 16_000 },
    door: Door { x: 5000 },
    pieces: [landing(2400), run(6000)],
  }

  expect fold(edit design, :piece(1)) == :piece(3)
  expect design.pieces[1..]
    == [run(3000), Piece { ..landing(1500, 2550), shift: 675 }, run(3000, :back_right)]

  var other_side = copy design
  mirror(edit other_side, :piece(2))
  expect Review.of(other_side).problem_count() == Review.of(design).problem_count()
}

type Extent = Int where 1 <= it <= 2000
data Sketch { turn: plan.Turn, length: Extent, width: Extent, shift: i8 }

test "a mirror swaps the sides of every piece" (sketches: List<Sketch>, door_width: Extent) {
  var design = Plan {
    door: Door { width: door_width },
    pieces: sketches.map(each => Piece {
      ..landing(each.length, each.width),
      turn: each.turn,
      shift: each.shift,
    }),
  }

  before = layout.lay_out(design).decks
  mirror(edit design, :piece(0))
  twice_middle = 2 * design.door.x + door_width
  for i, deck in layout.lay_out(design).decks {
    area = before[i].place.area
    expect deck.place.area
      == geometry.Rect { ..area, west: twice_middle - area.east, east: twice_middle - area.west }
  }
}

test "new pieces take their sizes from the limits that were entered" {
  var design = Plan { limits: Limits { max_run: 2000, min_width: 1300, turning_room: 1700 } }
  _ = add_landing(edit design, :door)
  _ = add_run(edit design, :door)
  expect design.pieces.map(piece => (piece.length, piece.width)) == [(2600, 1700), (2000, 1300)]
}

fn site() -> Plan {
  Plan {
    spots: [Spot { x: 100, y: 200, height: 1 }, Spot { x: 300, y: 400, height: 2 }],
    obstacles: [
      Obstacle { x: 500, y: 600, width: 1, depth: 2 },
      Obstacle { x: 700, y: 800, width: 3, depth: 4 },
    ],
  }
}

test "an arrow moves only the selected part of the site, and the door stays in the wall" {
  toward = each(Heading.all)
  (dx, dy) = (toward.dx * 10, toward.dy * 10)
  var design = site(), expected = site()
  for item in [Item.spot(1), Item.obstacle(1), Item.door] { nudge(edit design, item, toward, 10) }
  expected.spots[1] = Spot { x: 300 + dx, y: 400 + dy, height: 2 }
  expected.obstacles[1] = Obstacle { x: 700 + dx, y: 800 + dy, width: 3, depth: 4 }
  expected.door.x = 1500 + dx
  expect design == expected
}

test "only the selected height or obstacle is removed" {
  var design = site()
  i = each(0, 1)
  expect remove(edit design, :spot(i)) == :spot(0)
  expect remove(edit design, :obstacle(i)) == :obstacle(0)
  expect design == Plan { spots: [site().spots[1 - i]], obstacles: [site().obstacles[1 - i]] }
}

test "a folded ramp of an odd width passes on either side of the door" {
  var design = Plan {
    yard: Yard { width: 16_000 },
    door: Door { x: 7550 },
    limits: Limits { min_width: 1250 },
    pieces: [landing(2400), Piece { ..run(6000, :left), width: 1250 }],
  }

  _ = fold(edit design, :piece(1))
  _ = add_landing(edit design, :door)
  expect Review.of(design).passes()
  mirror(edit design, :piece(0))
  expect Review.of(design).passes()
}
