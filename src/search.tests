import random
import ./plan { Door, Limits, Obstacle, Spot, Swing, Turn, Yard }
import ./samples { switchback }
import ./search_model
import ./editing

fn suggestions_for(kept: Plan) -> List<Plan> {
  var search = Search.new(kept)
  while not search.is_done() { search.step() }
  search.found.plans
}

fn afresh(take site: Plan) -> Plan {
  _ = editing.add_landing(edit site, :door)
  site
}

test "kept pieces that pass by themselves are the only suggestion" {
  kept = each(switchback(), afresh(Plan { door: Door { height: 0 } }))
  expect suggestions_for(kept) == [kept]
}

test "nothing is tried if the longest run is under 1000" {
  site = Plan { door: Door { height: 50 }, limits: Limits { max_run: 999 } }
  expect suggestions_for(afresh(site)) == []
  expect suggestions_for(afresh(Plan { ..site, limits: Limits { max_run: 1000 } })).size == 5
}

// The runs are short and the pieces are narrow, so that the plain model can try every ramp. Most
// figures are round, so that areas tie and pieces touch.
fn small_site(edit rng: random.Rng) -> Plan {
  yard = Yard { width: 1500 + 100 * rng.below(30), depth: 1200 + 100 * rng.below(30) }
  door = Door {
    x: 100 * rng.below(yard.width / 100 - 2) + 100,
    width: 100,
    height: rng.below(330) - 30,
    swing: Swing.all[rng.below(5)],
  }

  limits = Limits {
    steepest: if rng.below(2) == 0 { 12 } else { 8.25 },
    max_rise: if rng.below(3) == 0 { 80 + rng.below(40) } else { 760 },
    max_run: 1100 + rng.below(200),
    min_width: [100, 100, 75, 51][rng.below(4)],
    min_landing: [100, 200, 150][rng.below(3)],
    turning_room: [100, 200, 151][rng.below(3)],
    max_dig: [50, 50, 10, 200][rng.below(4)],
    max_lip: rng.below(8),
  }

  var site = Plan { yard, door, limits }
  for _ in 0..rng.below(7) {
    (x, y) = (rng.below(yard.width), rng.below(yard.depth))
    site.spots.push(Spot { x, y, height: rng.below(160) - 100 })
  }

  for _ in 0..rng.below(4) {
    (x, y) = (50 * rng.below(yard.width / 50), 50 * rng.below(yard.depth / 50))
    site.obstacles.push(Obstacle {
      x,
      y,
      width: 50 + 50 * rng.below(9),
      depth: 50 + 50 * rng.below(9),
    })
  }

  afresh(site)
}

// Keeps a run and a landing too, as someone might have drawn them.
fn with_a_start(edit rng: random.Rng, take kept: Plan) -> Plan {
  _ = editing.add_run(edit kept, :door)
  _ = editing.add_landing(edit kept, :door)
  kept.pieces[1].length = 200 + rng.below(900)
  kept.pieces[1].turn = [Turn.straight, :straight, :left, :right][rng.below(4)]
  kept.pieces[2].width = kept.limits.min_width + 50 * rng.below(10)
  kept
}

test "the suggestions are those of a plain model that tries every ramp" (seed: u64) {
  set_time_limit(300s)
  var rng = random.new(seed)
  var kept = small_site(edit rng)
  if rng.below(2) == 0 { kept = with_a_start(edit rng, kept) }
  expect (kept, suggestions_for(kept)) == (kept, search_model.suggestions(kept))
}
