import random
import ./plan { Door, Limits, Obstacle, Spot, Swing, Turn, Yard }
import ./samples { landing, narrow_fold, switchback }
import ./search_model
import ./editing
import ./layout
import ./example

fn suggestions_for(kept: Plan) -> List<Plan> {
  var search = Search.new(kept)
  while not search.is_done() { search.step() }
  search.found.plans
}

fn afresh(take site: Plan) -> Plan {
  _ = editing.add_landing(edit site, :door)
  site
}

test "kept pieces that pass by themselves are the only suggestion" {
  kept = each(switchback(), afresh(Plan { door: Door { height: 0 } }))
  expect suggestions_for(kept) == [kept]
}

test "nothing is tried if the longest run is under 1000" {
  site = Plan { door: Door { height: 50 }, limits: Limits { max_run: 999 } }
  expect suggestions_for(afresh(site)) == []
  expect suggestions_for(afresh(Plan { ..site, limits: Limits { max_run: 1000 } })).size == 5
}

// The runs are short and the pieces are narrow, so that the plain model can try every ramp. Most
// figures are round, so that areas tie and pieces touch.
fn small_site(edit rng: random.Rng) -> Plan {
  yard = Yard { width: 1500 + 100 * rng.below(30), depth: 1200 + 100 * rng.below(30) }
  door = Door {
    x: 100 * rng.below(yard.width / 100 - 2) + 100,
    width: 100,
    height: rng.below(330) - 30,
    swing: Swing.all[rng.below(5)],
  }

  limits = Limits {
    steepest: if rng.below(2) == 0 { 12 } else { 8.25 },
    max_rise: if rng.below(3) == 0 { 80 + rng.below(40) } else { 760 },
    max_run: 1100 + rng.below(200),
    min_width: [100, 100, 75, 51][rng.below(4)],
    min_landing: [100, 200, 150][rng.below(3)],
    turning_room: [100, 200, 151][rng.below(3)],
    max_dig: [50, 50, 10, 200][rng.below(4)],
    max_lip: rng.below(8),
  }

  var site = Plan { yard, door, limits }
  for _ in 0..rng.below(7) {
    (x, y) = (rng.below(yard.width), rng.below(yard.depth))
    site.spots.push(Spot { x, y, height: rng.below(160) - 100 })
  }

  for _ in 0..rng.below(4) {
    (x, y) = (50 * rng.below(yard.width / 50), 50 * rng.below(yard.depth / 50))
    site.obstacles.push(Obstacle {
      x,
      y,
      width: 50 + 50 * rng.below(9),
      depth: 50 + 50 * rng.below(9),
    })
  }

  afresh(site)
}

// Keeps a run and a landing too, as someone might have drawn them.
fn with_a_start(edit rng: random.Rng, take kept: Plan) -> Plan {
  _ = editing.add_run(edit kept, :door)
  _ = editing.add_landing(edit kept, :door)
  kept.pieces[1].length = 200 + rng.below(900)
  kept.pieces[1].turn = [Turn.straight, :straight, :left, :right][rng.below(4)]
  kept.pieces[2].width = kept.limits.min_width + 50 * rng.below(10)
  kept
}

test "the suggestions are those of a plain model that tries every ramp" (seed: u64) {
  set_time_limit(300s)
  var rng = random.new(seed)
  var kept = small_site(edit rng)
  if rng.below(2) == 0 { kept = with_a_start(edit rng, kept) }
  expect (kept, suggestions_for(kept)) == (kept, search_model.suggestions(kept))
}

// The kept landings may be too short to fold on, or to get past the open door.
test "the suggestions below a short landing that was drawn by hand are the plain model's" (
  seed: u64,
) {
  set_time_limit(300s)
  var rng = random.new(seed)
  var kept = Plan { ..small_site(edit rng), spots: [], obstacles: [] }
  kept.limits = Limits { ..kept.limits, min_width: 100, min_landing: 50, turning_room: 50 }
  kept.door.height = rng.below(200)
  if rng.below(2) == 0 { kept = with_a_start(edit rng, kept) }

  edit last = kept.pieces[kept.pieces.size - 1]
  last = Piece {
    ..landing([99, 100, 199, 200][rng.below(4)], 100 + 100 * rng.below(3)),
    shift: 50 * rng.below(3) - 50,
  }

  expect (kept, suggestions_for(kept)) == (kept, search_model.suggestions(kept))
}

// These are too narrow for the corners of a piece or of a way out to find.
test "the suggestions among drains and ridges are the plain model's" (seed: u64) {
  set_time_limit(300s)
  var rng = random.new(seed)
  var kept = Plan { ..small_site(edit rng), spots: [] }
  for y in 5 + rng.below(100)..kept.yard.depth by 170 {
    height = if rng.below(4) == 0 { 150 } else { -150 }
    kept.spots.extend([
      Spot { x: 0, y, height: 0 },
      Spot { x: 0, y: y + 10, height },
      Spot { x: 0, y: y + 20, height: 0 },
    ])
  }

  expect (kept, suggestions_for(kept)) == (kept, search_model.suggestions(kept))
}

// Describes a suggestion's new runs. One that leaves from the near end is the only one with a
// shift.
fn runs_of(design: Plan, kept: Plan) -> Text {
  design.pieces[kept.pieces.size..]
    .filter(piece => piece.kind is :run)
    .map(run => "{run.turn.name}{if run.shift == 0 { "" } else { " near" }} {run.length}")
    .join(", ")
}

fn runs_for(kept: Plan) -> List<Text> { suggestions_for(kept).map(design => runs_of(design, kept)) }

fn feet_for(kept: Plan) -> List<(Int, Int)> {
  suggestions_for(kept).map(design => layout.lay_out(design).foot).map(foot => (foot.x, foot.y))
}

fn climbs_for(kept: Plan) -> List<Int> {
  suggestions_for(kept).map(design => layout.lay_out(design).climb)
}

// The ground falls evenly from 0 at the wall.
fn falling(width: Length, depth: Length, height: Int) -> List<Spot> {
  [
    Spot { x: 0, y: 0, height: 0 },
    Spot { x: width, y: 0, height: 0 },
    Spot { x: 0, y: depth, height },
    Spot { x: width, y: depth, height },
  ]
}

test "a new plan has five suggestions" {
  kept = afresh(Plan {})
  expect kept.pieces == [landing(2400, 1500)]
  expect runs_for(kept) == [
    "left near 5400",
    "straight 2700, left 2700",
    "left near 2700, right 2700",
    "straight 3000, back_right 2400",
    "straight 3000, back_left 2400",
  ]

  expect feet_for(kept) == [(9600, 600), (7050, 6000), (6300, 5700), (600, 1500), (3300, 1500)]
}

test "on falling ground, a run is long enough for where it ends" {
  kept = afresh(Plan {
    yard: Yard { width: 2700, depth: 16_000 },
    door: Door { height: 300 },
    spots: falling(12_000, 16_000, -400),
  })

  expect runs_for(kept) == ["straight 6900", "straight 2200, back_right 1800"]
  expect climbs_for(kept) == [570, 333]
}

test "a run hugs the wall unless that's blocked, and needs room for its way out" {
  site = Plan { yard: Yard { width: 10_800, depth: 2400 } }
  expect runs_for(afresh(site)) == ["left near 5400"]

  blocked = afresh(Plan { ..site, obstacles: [Obstacle { x: 5000, y: 0, width: 500, depth: 500 }] })
  expect runs_for(blocked) == ["left 5400"] and feet_for(blocked) == [(9600, 1800)]
  expect runs_for(afresh(Plan { yard: Yard { width: 10_799, depth: 2400 } })) == []
}

test "the example has smaller ramps from its first landing, and from its second" {
  var kept = example.clinic()
  kept.pieces.truncate(3)
  expect runs_for(kept) == ["back_right 2500", "straight 1200, right 1200, right 1100"]
  expect climbs_for(kept) == [602, 690]

  kept.pieces.truncate(1)
  runs = runs_for(kept)
  expect runs.size == 5 and climbs_for(kept)[..2] == [571, 573]
  expect runs[..2] == ["left 3500, back_right 3400", "left near 2700, right 1500, right 2700"]
}

test "a foot faces along a slope only if its lip is allowed" {
  var kept = afresh(Plan {
    yard: Yard { width: 9000, depth: 9000 },
    door: Door { height: 200 },
    spots: falling(9000, 9000, -360),
  })

  runs = runs_for(kept)
  expect runs.size == 5
    and runs[0] == "straight 1700, back_right 1400"
    and climbs_for(kept)[0] == 248

  kept.limits.max_lip = 24
  expect runs_for(kept)[0] == "left near 2700" and climbs_for(kept)[0] == 224
}

test "suggestions take their sizes from the limits, at a door that folds back" {
  kept = afresh(Plan {
    yard: Yard { width: 8000, depth: 6000 },
    door: Door { x: 4000, height: 500, swing: :back_west_hinge },
    limits: Limits { min_width: 915, min_landing: 1525, turning_room: 1525 },
  })

  runs = runs_for(kept)
  expect (kept.pieces[0].length, kept.pieces[0].width) == (2425, 1800)
  expect runs.size == 4 and runs[0] == "right near 1500, left 2400, left 2100"
  expect feet_for(kept)[0] == (5225, 4992)
}

test "a high door takes two runs, and one below the ground takes a run that slopes up" {
  high = runs_for(afresh(Plan { door: Door { height: 1200 } }))
  expect high.size == 5 and high[0] == "left 7200, back_right 7200"

  low = afresh(Plan { door: Door { height: -40 } })
  expect runs_for(low).size == 5
    and runs_for(low)[0] == "straight 1000"
    and climbs_for(low)[0] == -40
}

test "a landing on the way down may be dug in by the deepest dig, and no more" {
  (bank, first) = each((275, "straight 2700, straight 2700"), (276, "straight 3000, straight 2400"))
  kept = afresh(Plan {
    yard: Yard { width: 2700, depth: 16_000 },
    limits: Limits { max_run: 3000 },
    spots: [
      Spot { x: 0, y: 4000, height: 0 },
      Spot { x: 0, y: 5100, height: bank },
      Spot { x: 0, y: 6200, height: 0 },
    ],
  })

  expect runs_for(kept)[0] == "{first}"
}

test "nothing folds or steps sideways off a kept landing that's shorter than the least width" {
  var kept = narrow_fold()
  kept.pieces.truncate(3)
  expect runs_for(kept) == []
  kept.pieces[2].length = 1500
  expect runs_for(kept).has("back_right 2400")
}
