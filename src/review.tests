import random
import ./model
import ./plan { Door, Kind, Obstacle, Piece, Spot, Swing, Turn, Yard }
import ./rolling
import ./samples { behind_the_door, landing, narrow_fold, run, straight, switchback }
import ./tiny_plans
import ./verdicts { messages, problems }

fn under(limits: Limits) -> List<(Int, Problem)> { problems(Plan { ..switchback(), limits }) }

fn with_pieces(take pieces: List<Piece>) -> List<(Int, Problem)> { problems(Plan { pieces }) }

test "a ramp that's exactly at every limit passes" {
  limits = Limits { max_rise: 300, max_run: 3600, max_dig: 0 }
  expect Review.of(Plan { ..switchback(), limits }).passes()
}

test "a limit that's missed by the least amount fails" {
  expect under(Limits { steepest: 12.01 }) == [(1, :too_steep), (3, :too_steep)]
  expect under(Limits { max_run: 3599 }) == [(1, :too_long)]
  expect under(Limits { max_rise: 299 }) == [(1, :rises_too_far)]
  expect under(Limits { min_width: 1201 }) == [(1, :too_narrow), (3, :too_narrow), (4, :too_narrow)]
  expect under(Limits { turning_room: 1501 }) == [(0, :tight_turn(1500)), (2, :tight_turn(1500))]
  expect under(Limits { min_landing: 1501 }) == [
    (0, :short_landing(1500, 1501)),
    (2, :short_landing(1500, 1501)),
    (4, :short_landing(1500, 1501)),
  ]
}

test "no ramp at all doesn't pass" { expect not Review.of(Plan {}).passes() }

test "a landing alone passes only on ground that's level with the door" {
  expect with_pieces([landing(2400)]) == [(0, :ends_off_ground)]
  spots = [Spot { x: 0, y: 0, height: 450 }]
  expect Review.of(Plan { spots, pieces: [landing(2400)] }).passes()
}

test "the door's sweep makes a landing too tight" {
  var design = switchback()
  design.pieces[0].length = 1500
  expect problems(design) == [(0, :tight_turn(731))]
  design.door.swing = :inward
  expect problems(design) == []
}

test "a run needs a landing at each end" {
  expect with_pieces([run(5400)])
    == [(0, :no_landing_above), (0, :no_landing_below), (0, :door_sweeps_run)]
  expect with_pieces([landing(2400), run(3000, :left), run(3000), landing()])
    == [(1, :no_landing_below), (2, :no_landing_above)]
}

test "the top landing has to span the door" {
  var design = switchback()
  design.pieces[0].shift = 300
  expect problems(design) == []
  design.pieces[0].shift = 301
  expect problems(design) == [(0, :door_hits_rail), (0, :misses_door)]
}

test "a run can't overhang its landing, or be left by its side" {
  top = landing(2400)
  expect with_pieces([top, Piece { ..run(5400, :left), shift: 1 }, landing()])
    == [(1, :narrow_joint(1199, 1200))]
  expect with_pieces([top, run(5400, :left), Piece { ..landing(), turn: :right }])
    == [(2, :turns_off_slope)]
}

test "a step sideways across a landing is a turn" {
  expect not under(Limits { turning_room: 1501 }).has((4, :tight_turn(1200)))

  middle = Piece { ..landing(1300, 2400), shift: 600 }
  var design = Plan { pieces: [landing(2400), run(2700, :left), middle, run(2700), landing()] }
  design.yard.width = 13_000
  design.limits.min_landing = 1300
  expect problems(design) == [(2, :tight_turn(1300))]
  design.pieces[3].shift = -600
  expect problems(design) == []
}

test "a landing further out needs turning room if the door reaches it" {
  limits = Limits { min_landing: 800 }
  var design = Plan {
    door: Door { x: 3000, height: 0 },
    limits,
    pieces: [landing(899, 1200), landing(1400, 1200)],
  }

  expect problems(design).has((1, :tight_turn(1200)))
  design.pieces[0].length = 900
  expect problems(design).all(((i, _)) => i == 0)
}

test "a landing that's left by either side has to be long enough both ways" {
  var design = Plan {
    door: Door { x: 6000, height: 100, swing: :inward },
    limits: Limits { min_landing: 1600 },
    pieces: [landing(1600, 1599), run(1200, each(Turn.left, Turn.right)), landing(1600)],
  }

  expect problems(design) == [(0, :short_landing(1599, 1600))]
  design.pieces[0].width = 1600
  expect problems(design) == []
}

test "the last landing needs turning room if the way out is to one side of an obstacle" {
  (side, turn) = (each(1, -1), each(Turn.straight, Turn.left))
  var design = Plan {
    yard: Yard { depth: 8000 },
    door: Door { x: 4000, height: 100, swing: :inward },
    limits: Limits { min_landing: 1200 },
    pieces: [landing(3700), run(1200, turn), Piece { ..landing(1200, 3600), shift: 1200 * side }],
  }

  // With nothing in front of the run, the landing is crossed in a straight line.
  expect problems(design) == []

  decks = layout.lay_out(design).decks
  ahead = Point {
    x: decks[1].place.far_end().x + 1500 * decks[1].place.heading.dx,
    y: decks[1].place.far_end().y + 1500 * decks[1].place.heading.dy,
  }

  design.obstacles.push(Obstacle { x: ahead.x, y: ahead.y, width: 10, depth: 10 })
  expect problems(design) == [(2, :tight_turn(1200))]
  design.pieces[2].length = 1500
  expect problems(design) == []
}

test "a way out that's blocked isn't also called a tight turn" {
  obstacles = [Obstacle { x: 2000, y: 3000, width: 100, depth: 100 }]
  expect problems(Plan { ..switchback(), obstacles }) == [(4, :no_way_out(:blocked))]
}

test "a step sideways is still a turn if its landing is drawn in two halves" {
  var design = Plan {
    yard: Yard { depth: 12_000 },
    door: Door { height: 300 },
    pieces: [
      landing(2400),
      run(1800),
      Piece { ..landing(1500, 1400), shift: 100 },
      landing(1500, 1400),
      Piece { ..run(1800), shift: 100 },
      landing(),
    ],
  }

  expect problems(design) == [(3, :tight_turn(1400))]

  // Room on either half is enough.
  design.pieces[each(2, 3)].width = 1500
  expect problems(design) == []
}

test "a step sideways to the way out is still a turn if the last landing is drawn in two halves" {
  design = Plan {
    door: Door { x: 4000, height: 100 },
    limits: Limits { min_landing: 700 },
    obstacles: [Obstacle { x: 3850, y: 5000, width: 1200, depth: 500 }],
    pieces: [
      landing(2400),
      run(1200),
      Piece { ..landing(700, 3600), shift: -1200 },
      landing(700, 3600),
    ],
  }

  expect problems(design) == [(3, :short_landing(700, 1200)), (3, :tight_turn(700))]
}

test "the door can't swing into a handrail" {
  var design = Plan {
    yard: Yard { width: 16_000 },
    door: Door { x: 4000, width: 1800, height: 300 },
    pieces: [Piece { ..landing(1799, 3400), shift: -800 }, run(3600, :left), landing()],
  }

  expect problems(design) == [(0, :door_hits_rail)]
  design.pieces[0].length = 1800
  expect problems(design) == []
}

test "the last landing needs turning room if the ground straight ahead is too steep" {
  var design =
    straight([(4350, 10_900, 0), (4350, 12_100, 0), (3150, 10_900, 0), (3150, 12_100, 0)])
  design.limits.min_landing = 1200
  design.pieces[2] = Piece { ..landing(1200, 4800), shift: -1800 }
  expect problems(design) == []

  design.spots.append([
    Spot { x: 1350, y: 10_900, height: 0 },
    Spot { x: 1950, y: 12_100, height: -121 },
  ])
  expect problems(design) == [(2, :tight_turn(1200))]
  design.limits.turning_room = 1200
  expect problems(design) == []
}

test "the floor behind the hinge of a door that folds back isn't turning room" {
  var design = Plan { ..straight(), door: Door { x: 4000 } }
  design.pieces[0] = Piece { ..landing(1500, 2400), shift: 750 }
  expect problems(design) == [(0, :shut_off_by_door(600))]

  design.door.swing = :back_west_hinge
  expect problems(design) == [(0, :tight_turn(863))]
  design.pieces[0].length = 2399
  expect problems(design) == [(0, :tight_turn(1499))]
  design.pieces[0].length = 2400
  expect problems(design) == []
}

test "the door can't fold back through a handrail" {
  door = Door { swing: each(Swing.back_west_hinge, Swing.back_east_hinge) }
  expect problems(Plan { ..straight(), door }) == [(0, :door_hits_rail)]
}

test "a square behind the open door counts only if the way past the door has the least width" {
  (length, gap) = each((1500, 600), (2099, 1199))
  var design = behind_the_door()
  design.pieces[0].length = length
  expect messages(design)
    == ["Landing 1 is a tight turn: the way past the open door is {gap}, and needs 1200."]

  design.pieces[0].length = 2100
  expect messages(design) == []
}

test "a door on its right hinge shuts off a square to its right" {
  (length, gap) = each((1500, 600), (2099, 1199))
  var design = Plan {
    door: Door { x: 1100, swing: :out_east_hinge },
    pieces: [Piece { ..landing(length, 2400), shift: -750 }, run(5400, :left), landing(1500, 1200)],
  }

  expect messages(design)
    == ["Landing 1 is a tight turn: the way past the open door is {gap}, and needs 1200."]

  design.pieces[0].length = 2100
  expect Review.of(design).passes()
}

test "the open door isn't blamed if the square behind it is too small as well" {
  var design = behind_the_door()
  design.limits.turning_room = 1501
  expect problems(design) == [(0, :tight_turn(638))]
}

test "a square on the doorway's side counts, even if the run leaves behind the door" {
  var design = behind_the_door()
  match each(0..3) {
    0 => design.door.swing = :inward
    1 => design.door.swing = :out_east_hinge
    else => (design.door.x, design.pieces[0].shift) = (9000, -750)
  }

  expect messages(design) == []
}

test "a landing at a fold or a step sideways has to be the least width long" {
  var design = narrow_fold()
  (design.pieces[3].turn, design.pieces[3].shift) = each((Turn.back_right, 0), (Turn.straight, 900))
  for length in [1200, 1499, 1199] {
    design.pieces[2].length = length
    expect messages(design).first() == "Landing 3 is {length} long, and needs 1500."
    expect messages(design).size == if length < 1200 { 2 } else { 1 }
  }

  design.pieces[2].length = 1500
  expect messages(design) == []
}

// The runs are in line with each other and with the door, whose landing is 1200 long.
fn straight_through() -> Plan {
  var design = narrow_fold()
  (design.pieces[3].turn, design.pieces[3].shift) = (:straight, -900)
  (design.door.swing, design.pieces[0].length) = (:inward, 1200)
  design
}

test "a landing that's crossed straight may be shorter than the least width" {
  var design = straight_through()
  expect messages(design) == []
  (design.door.swing, design.pieces[0].length) = (:out_west_hinge, 2400)
  expect messages(design) == []
}

test "at the door, the straight line starts at the doorway, and need be no wider" {
  side = each(1, -1)
  var design = straight_through()
  (design.pieces[0].width, design.pieces[1].shift) = (3300, 300 * side)
  expect messages(design) == []
  design.pieces[1].shift = 301 * side
  expect messages(design) == ["Landing 1 is 1200 long, and needs 1500."]
}

test "a last landing has to be the least width long if the way out is a step sideways" {
  var design = straight_through()
  design.pieces[4] = Piece { ..landing(1200, 4500), shift: 1500 }
  expect messages(design) == []
  design.obstacles.push(Obstacle { x: 5400, y: 9500, width: 100, depth: 100 })
  expect messages(design) == ["Landing 5 is 1200 long, and needs 1500."]
}

test "a step sideways over two landings takes the least width, though each has room to turn" {
  var design = narrow_fold()
  design.limits = Limits { ..design.limits, min_landing: 700, turning_room: 700 }
  (design.pieces[2].length, design.pieces[3].turn, design.pieces[3].shift) = (700, :straight, 900)
  design.pieces.insert(3, landing(700, 3300))
  expect messages(design) == ["Landing 4 is 700 long, and needs 800."]
  design.pieces[3].length = 800
  expect messages(design) == []
}

test "a step sideways may be spread over two landings and the run between them" {
  var design = narrow_fold()
  design.limits = Limits { min_width: 1500, min_landing: 400, turning_room: 400 }
  design.pieces = [
    landing(2400),
    Piece { ..run(3000), width: 1500 },
    Piece { ..landing(400, 3300), shift: 900 },
    Piece { ..run(600), width: 3300 },
    landing(400, 3300),
    Piece { ..run(2400), width: 1500, shift: 900 },
    landing(),
  ]

  for length in [400, 499] {
    design.pieces[4].length = length
    expect messages(design) == ["Landing 5 is {length} long, and needs 500."]
  }

  design.pieces[4].length = 500
  expect Review.of(design).passes()
}

// Expects the verdict to be the plain model's, and returns whether it's a pass.
fn agreed_verdict(design: Plan) -> Bool {
  is_good = model.passes(design)
  expect (design, Review.of(design).passes()) == (design, is_good)
  is_good
}

fn compare_with_model(seed: u64, count: Int, generate: fn(edit random.Rng) -> Plan) {
  var rng = random.new(seed)
  for _ in 0..count { _ = agreed_verdict(generate(edit rng)) }
}

// Random plans hardly ever pass, so this wanders among those that do, and tries their neighbours.
test "a ramp passes exactly when the plain model says so" (seed: u64) {
  var rng = random.new(seed), good = tiny_plans.tiny_ramp(), passed = 0
  for _ in 0..300 {
    var design = copy good
    for _ in 0..=rng.below(2) { tiny_plans.change(edit rng, edit design) }
    if agreed_verdict(design) { (good, passed) = (design, passed + 1) }
  }

  expect 0 < passed < 300
}

test "a row of landings passes exactly when the plain model says so" (seed: u64) {
  compare_with_model(seed, 50, tiny_plans.with_row_of_landings)
}

test "landings in a door's swing pass exactly when the plain model says so" (seed: u64) {
  compare_with_model(seed, 50, tiny_plans.with_landings_in_swing)
}

test "a landing at any door passes exactly when the plain model says so" (seed: u64) {
  compare_with_model(seed, 100, tiny_plans.with_one_landing)
}

test "short landings pass exactly when the plain model says so" (seed: u64) {
  compare_with_model(seed, 100, tiny_plans.with_short_landings)
}

test "a ramp that ends on rough ground passes exactly when the plain model says so" (seed: u64) {
  compare_with_model(seed, 50, tiny_plans.with_rough_ground)
}

test "a square of the least width can roll all the way down a ramp that passes" (seed: u64) {
  var rng = random.new(seed), passed = 0
  for _ in 0..300 {
    design = tiny_plans.with_short_landings(edit rng)
    if not Review.of(design).passes() { continue }

    expect (design, rolling.can_get_through(design)) == (design, true)
    passed += 1
  }

  expect passed > 0
}
