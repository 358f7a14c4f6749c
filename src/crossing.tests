import ./geometry { Point }
import ./plan { Door, Obstacle, Piece, Spot, Turn, Yard }
import ./review { Review }
import ./samples { landing, narrow_fold, run, straight, switchback }
import ./verdicts { messages, problems }

// Where a wheelchair has to turn.

test "a landing further out needs turning room if the door reaches it" {
  limits = Limits { min_landing: 800 }
  var design = Plan {
    door: Door { x: 3000, height: 0 },
    limits,
    pieces: [landing(899, 1200), landing(1400, 1200)],
  }

  expect problems(design).has((1, :tight_turn(1200)))
  design.pieces[0].length = 900
  expect problems(design).all(((i, _)) => i == 0)
}

test "a step sideways across a landing is a turn" {
  in_line = Plan { ..switchback(), limits: Limits { turning_room: 1501 } }
  expect not problems(in_line).has((4, :tight_turn(1200)))

  middle = Piece { ..landing(1300, 2400), shift: 600 }
  var design = Plan { pieces: [landing(2400), run(2700, :left), middle, run(2700), landing()] }
  design.yard.width = 13_000
  design.limits.min_landing = 1300
  expect problems(design) == [(2, :tight_turn(1300))]
  design.pieces[3].shift = -600
  expect problems(design) == []
}

test "a step sideways is still a turn if its landing is drawn in two halves" {
  var design = Plan {
    yard: Yard { depth: 12_000 },
    door: Door { height: 300 },
    pieces: [
      landing(2400),
      run(1800),
      Piece { ..landing(1500, 1400), shift: 100 },
      landing(1500, 1400),
      Piece { ..run(1800), shift: 100 },
      landing(),
    ],
  }

  expect problems(design) == [(3, :tight_turn(1400))]

  // Room on either half is enough.
  design.pieces[each(2, 3)].width = 1500
  expect problems(design) == []
}

test "the last landing needs turning room if the way out is to one side of an obstacle" {
  (side, turn) = (each(1, -1), each(Turn.straight, Turn.left))
  var design = Plan {
    yard: Yard { depth: 8000 },
    door: Door { x: 4000, height: 100, swing: :inward },
    limits: Limits { min_landing: 1200 },
    pieces: [landing(3700), run(1200, turn), Piece { ..landing(1200, 3600), shift: 1200 * side }],
  }

  // With nothing in front of the run, the landing is crossed in a straight line.
  expect problems(design) == []

  decks = layout.lay_out(design).decks
  ahead = Point {
    x: decks[1].place.far_end().x + 1500 * decks[1].place.heading.dx,
    y: decks[1].place.far_end().y + 1500 * decks[1].place.heading.dy,
  }

  design.obstacles.push(Obstacle { x: ahead.x, y: ahead.y, width: 10, depth: 10 })
  expect problems(design) == [(2, :tight_turn(1200))]
  design.pieces[2].length = 1500
  expect problems(design) == []
}

test "the last landing needs turning room if the ground straight ahead is too steep" {
  var design =
    straight([(4350, 10_900, 0), (4350, 12_100, 0), (3150, 10_900, 0), (3150, 12_100, 0)])
  design.limits.min_landing = 1200
  design.pieces[2] = Piece { ..landing(1200, 4800), shift: -1800 }
  expect problems(design) == []

  design.spots.append([
    Spot { x: 1350, y: 10_900, height: 0 },
    Spot { x: 1950, y: 12_100, height: -121 },
  ])
  expect problems(design) == [(2, :tight_turn(1200))]
  design.limits.turning_room = 1200
  expect problems(design) == []
}

test "a step sideways to the way out is still a turn if the last landing is drawn in two halves" {
  design = Plan {
    door: Door { x: 4000, height: 100 },
    limits: Limits { min_landing: 700 },
    obstacles: [Obstacle { x: 3850, y: 5000, width: 1200, depth: 500 }],
    pieces: [
      landing(2400),
      run(1200),
      Piece { ..landing(700, 3600), shift: -1200 },
      landing(700, 3600),
    ],
  }

  expect problems(design) == [(3, :short_landing(700, 1200)), (3, :tight_turn(700))]
}

test "a way out that's blocked isn't also called a tight turn" {
  obstacles = [Obstacle { x: 2000, y: 3000, width: 100, depth: 100 }]
  expect problems(Plan { ..switchback(), obstacles }) == [(4, :no_way_out(:blocked))]
}

// How long a landing has to be.

test "a landing at a fold or a step sideways has to be the least width long" {
  var design = narrow_fold()
  (design.pieces[3].turn, design.pieces[3].shift) = each((Turn.back_right, 0), (Turn.straight, 900))
  for length in [1200, 1499, 1199] {
    design.pieces[2].length = length
    expect messages(design).first() == "Landing 3 is {length} long, and needs 1500."
    expect messages(design).size == if length < 1200 { 2 } else { 1 }
  }

  design.pieces[2].length = 1500
  expect messages(design) == []
}

// The runs are in line with each other and with the door, whose landing is 1200 long.
fn straight_through() -> Plan {
  var design = narrow_fold()
  (design.pieces[3].turn, design.pieces[3].shift) = (:straight, -900)
  (design.door.swing, design.pieces[0].length) = (:inward, 1200)
  design
}

test "a landing that's crossed straight may be shorter than the least width" {
  var design = straight_through()
  expect messages(design) == []
  (design.door.swing, design.pieces[0].length) = (:out_west_hinge, 2400)
  expect messages(design) == []
}

test "at the door, the straight line starts at the doorway, and need be no wider" {
  side = each(1, -1)
  var design = straight_through()
  (design.pieces[0].width, design.pieces[1].shift) = (3300, 300 * side)
  expect messages(design) == []
  design.pieces[1].shift = 301 * side
  expect messages(design) == ["Landing 1 is 1200 long, and needs 1500."]
}

test "a last landing has to be the least width long if the way out is a step sideways" {
  var design = straight_through()
  design.pieces[4] = Piece { ..landing(1200, 4500), shift: 1500 }
  expect messages(design) == []
  design.obstacles.push(Obstacle { x: 5400, y: 9500, width: 100, depth: 100 })
  expect messages(design) == ["Landing 5 is 1200 long, and needs 1500."]
}

test "a step sideways over two landings takes the least width, though each has room to turn" {
  var design = narrow_fold()
  design.limits = Limits { ..design.limits, min_landing: 700, turning_room: 700 }
  (design.pieces[2].length, design.pieces[3].turn, design.pieces[3].shift) = (700, :straight, 900)
  design.pieces.insert(3, landing(700, 3300))
  expect messages(design) == ["Landing 4 is 700 long, and needs 800."]
  design.pieces[3].length = 800
  expect messages(design) == []
}

test "a step sideways may be spread over two landings and the run between them" {
  var design = narrow_fold()
  design.limits = Limits { min_width: 1500, min_landing: 400, turning_room: 400 }
  design.pieces = [
    landing(2400),
    Piece { ..run(3000), width: 1500 },
    Piece { ..landing(400, 3300), shift: 900 },
    Piece { ..run(600), width: 3300 },
    landing(400, 3300),
    Piece { ..run(2400), width: 1500, shift: 900 },
    landing(),
  ]

  for length in [400, 499] {
    design.pieces[4].length = length
    expect messages(design) == ["Landing 5 is {length} long, and needs 500."]
  }

  design.pieces[4].length = 500
  expect Review.of(design).passes()
}
