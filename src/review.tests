import random
import ./model
import ./plan { Door, Piece, Spot, Swing, Turn, Yard }
import ./rolling
import ./samples { landing, run, straight, switchback }
import ./tiny_plans
import ./verdicts { problems }

fn under(limits: Limits) -> List<(Int, Problem)> { problems(Plan { ..switchback(), limits }) }

fn with_pieces(take pieces: List<Piece>) -> List<(Int, Problem)> { problems(Plan { pieces }) }

test "a ramp that's exactly at every limit passes" {
  limits = Limits { max_rise: 300, max_run: 3600, max_dig: 0 }
  expect Review.of(Plan { ..switchback(), limits }).passes()
}

test "a limit that's missed by the least amount fails" {
  expect under(Limits { steepest: 12.01 }) == [(1, :too_steep), (3, :too_steep)]
  expect under(Limits { max_run: 3599 }) == [(1, :too_long)]
  expect under(Limits { max_rise: 299 }) == [(1, :rises_too_far)]
  expect under(Limits { min_width: 1201 }) == [(1, :too_narrow), (3, :too_narrow), (4, :too_narrow)]
  expect under(Limits { turning_room: 1501 }) == [(0, :tight_turn(1500)), (2, :tight_turn(1500))]
  expect under(Limits { min_landing: 1501 }) == [
    (0, :short_landing(1500, 1501)),
    (2, :short_landing(1500, 1501)),
    (4, :short_landing(1500, 1501)),
  ]
}

test "no ramp at all doesn't pass" { expect not Review.of(Plan {}).passes() }

test "a landing alone passes only on ground that's level with the door" {
  expect with_pieces([landing(2400)]) == [(0, :ends_off_ground)]
  spots = [Spot { x: 0, y: 0, height: 450 }]
  expect Review.of(Plan { spots, pieces: [landing(2400)] }).passes()
}

test "a run needs a landing at each end" {
  expect with_pieces([run(5400)])
    == [(0, :no_landing_above), (0, :no_landing_below), (0, :door_sweeps_run)]
  expect with_pieces([landing(2400), run(3000, :left), run(3000), landing()])
    == [(1, :no_landing_below), (2, :no_landing_above)]
}

test "the top landing has to span the door" {
  var design = switchback()
  design.pieces[0].shift = 300
  expect problems(design) == []
  design.pieces[0].shift = 301
  expect problems(design) == [(0, :door_hits_rail), (0, :misses_door)]
}

test "a run can't overhang its landing, or be left by its side" {
  top = landing(2400)
  expect with_pieces([top, Piece { ..run(5400, :left), shift: 1 }, landing()])
    == [(1, :narrow_joint(1199, 1200))]
  expect with_pieces([top, run(5400, :left), Piece { ..landing(), turn: :right }])
    == [(2, :turns_off_slope)]
}

test "a landing that's left by either side has to be long enough both ways" {
  var design = Plan {
    door: Door { x: 6000, height: 100, swing: :inward },
    limits: Limits { min_landing: 1600 },
    pieces: [landing(1600, 1599), run(1200, each(Turn.left, Turn.right)), landing(1600)],
  }

  expect problems(design) == [(0, :short_landing(1599, 1600))]
  design.pieces[0].width = 1600
  expect problems(design) == []
}

test "the door can't swing into a handrail" {
  var design = Plan {
    yard: Yard { width: 16_000 },
    door: Door { x: 4000, width: 1800, height: 300 },
    pieces: [Piece { ..landing(1799, 3400), shift: -800 }, run(3600, :left), landing()],
  }

  expect problems(design) == [(0, :door_hits_rail)]
  design.pieces[0].length = 1800
  expect problems(design) == []
}

test "the door can't fold back through a handrail" {
  door = Door { swing: each(Swing.back_west_hinge, Swing.back_east_hinge) }
  expect problems(Plan { ..straight(), door }) == [(0, :door_hits_rail)]
}

// Expects the verdict to be the plain model's, and returns whether it's a pass.
fn agreed_verdict(design: Plan) -> Bool {
  is_good = model.passes(design)
  expect (design, Review.of(design).passes()) == (design, is_good)
  is_good
}

fn compare_with_model(seed: u64, count: Int, generate: fn(edit random.Rng) -> Plan) {
  var rng = random.new(seed)
  for _ in 0..count { _ = agreed_verdict(generate(edit rng)) }
}

// Random plans hardly ever pass, so this wanders among those that do, and tries their neighbours.
test "a ramp passes exactly when the plain model says so" (seed: u64) {
  var rng = random.new(seed), good = tiny_plans.tiny_ramp(), passed = 0
  for _ in 0..300 {
    var design = copy good
    for _ in 0..=rng.below(2) { tiny_plans.change(edit rng, edit design) }
    if agreed_verdict(design) { (good, passed) = (design, passed + 1) }
  }

  expect 0 < passed < 300
}

test "a row of landings passes exactly when the plain model says so" (seed: u64) {
  compare_with_model(seed, 50, tiny_plans.with_row_of_landings)
}

test "landings in a door's swing pass exactly when the plain model says so" (seed: u64) {
  compare_with_model(seed, 50, tiny_plans.with_landings_in_swing)
}

test "a landing at any door passes exactly when the plain model says so" (seed: u64) {
  compare_with_model(seed, 100, tiny_plans.with_one_landing)
}

test "short landings pass exactly when the plain model says so" (seed: u64) {
  compare_with_model(seed, 100, tiny_plans.with_short_landings)
}

test "a ramp that ends on rough ground passes exactly when the plain model says so" (seed: u64) {
  compare_with_model(seed, 50, tiny_plans.with_rough_ground)
}

test "a square of the least width can roll all the way down a ramp that passes" (seed: u64) {
  var rng = random.new(seed), passed = 0
  for _ in 0..300 {
    design = tiny_plans.with_short_landings(edit rng)
    if not Review.of(design).passes() { continue }

    expect (design, rolling.can_get_through(design)) == (design, true)
    passed += 1
  }

  expect passed > 0
}
