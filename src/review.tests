import random
import ./model
import ./plan { Spot }
import ./rolling
import ./samples { landing }
import ./tiny_plans
import ./verdicts { problems }

test "no ramp at all doesn't pass" { expect not Review.of(Plan {}).passes() }

test "a landing alone passes only on ground that's level with the door" {
  expect problems(Plan { pieces: [landing(2400)] }) == [(0, :ends_off_ground)]
  spots = [Spot { x: 0, y: 0, height: 450 }]
  expect Review.of(Plan { spots, pieces: [landing(2400)] }).passes()
}

// Expects the verdict to be the plain model's, and returns whether it's a pass.
fn agreed_verdict(design: Plan) -> Bool {
  is_good = model.passes(design)
  expect (design, Review.of(design).passes()) == (design, is_good)
  is_good
}

fn compare_with_model(seed: u64, count: Int, generate: fn(edit random.Rng) -> Plan) {
  var rng = random.new(seed)
  for _ in 0..count { _ = agreed_verdict(generate(edit rng)) }
}

// Random plans hardly ever pass, so this wanders among those that do, and tries their neighbours.
test "a ramp passes exactly when the plain model says so" (seed: u64) {
  var rng = random.new(seed), good = tiny_plans.tiny_ramp(), passed = 0
  for _ in 0..300 {
    var design = copy good
    for _ in 0..=rng.below(2) { tiny_plans.change(edit rng, edit design) }
    if agreed_verdict(design) { (good, passed) = (design, passed + 1) }
  }

  expect 0 < passed < 300
}

test "a row of landings passes exactly when the plain model says so" (seed: u64) {
  compare_with_model(seed, 50, tiny_plans.with_row_of_landings)
}

test "landings in a door's swing pass exactly when the plain model says so" (seed: u64) {
  compare_with_model(seed, 50, tiny_plans.with_landings_in_swing)
}

test "a landing at any door passes exactly when the plain model says so" (seed: u64) {
  compare_with_model(seed, 100, tiny_plans.with_one_landing)
}

test "short landings pass exactly when the plain model says so" (seed: u64) {
  compare_with_model(seed, 100, tiny_plans.with_short_landings)
}

test "a ramp that ends on rough ground passes exactly when the plain model says so" (seed: u64) {
  compare_with_model(seed, 50, tiny_plans.with_rough_ground)
}

test "a square of the least width can roll all the way down a ramp that passes" (seed: u64) {
  var rng = random.new(seed), passed = 0
  for _ in 0..300 {
    design = tiny_plans.with_short_landings(edit rng)
    if not Review.of(design).passes() { continue }

    expect (design, rolling.can_get_through(design)) == (design, true)
    passed += 1
  }

  expect passed > 0
}
