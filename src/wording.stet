// The words and figures that describe a plan.
import ./editing { Item }
import ./layout { Deck, Layout }
import ./plan { Hundredths, Limits, Plan }
import ./problem { Problem }
import ./review { Review }
import ./units { Units }

// Runs and landings are numbered together, from the door down.
pub fn name(design: Plan, item: Item) -> Text {
  match item {
    :piece(i) => if design.pieces[i].kind is :run { "Run {i + 1}" } else { "Landing {i + 1}" }
    :door => "Door"
    :yard => "Yard"
    :limits => "Limits"
    :obstacle(i) => "Obstacle {i + 1}"
    :spot(i) => "Ground {i + 1}"
  }
}

// Returns an item's main figures, briefly enough for a list.
pub fn figures(design: Plan, ramp: Layout, item: Item) -> Text {
  match item {
    :piece(i) => {
      deck = ramp.decks[i]
      size = "{deck.piece.length}×{deck.piece.width}"
      if deck.piece.kind is :run { "{size} {slope(deck)}" } else { "{size} at {deck.top}" }
    }
    :door => "{design.door.width} wide at {design.door.height}"
    :yard => "{design.yard.width}×{design.yard.depth}"
    :limits => "{steepest(design.limits)}, {design.limits.min_width} wide"
    :obstacle(i) => "{design.obstacles[i].width}×{design.obstacles[i].depth}"
    :spot(i) => "{design.spots[i].height} at {design.spots[i].x},{design.spots[i].y}"
  }
}

// Rounds toward the steeper figure, so that a run that's too steep never reads as the limit.
pub fn slope(deck: Deck) -> Text {
  if deck.rise == 0 { return "level" }
  one_in(deck.piece.length * 100 / deck.rise.abs())
}

fn steepest(limits: Limits) -> Text { one_in(limits.steepest.units) }

fn one_in(hundredths: Int) -> Text {
  "1:{Hundredths.units(hundredths).text().without_trailing_zeros()}"
}

pub fn verdict(judged: Review) -> Text {
  claim (result == "PASSES") == judged.passes()

  if judged.passes() { return "PASSES" }
  if judged.ramp.decks.is_empty() { return "NO RAMP YET" }
  "FAILS: {judged.problem_count().with_noun("problem", "problems")}"
}

pub fn climb(design: Plan, ramp: Layout, units: Units) -> Text {
  total = "Climb {units.write(ramp.climb_in(design.door, units))} {units.symbol}"
  runs = ramp.decks.filter(deck => deck.piece.kind is :run)
  if runs.size < 2 { return total }
  "{total} = {runs.map(deck => units.write(deck.rise_in(units))).join(" + ")}"
}

// Compares the length of the runs with the least that the steepest slope allows.
pub fn length_needed(design: Plan, ramp: Layout) -> Text {
  drawn = design.pieces.filter(piece => piece.kind is :run).sum(piece => Int(piece.length))
  needed = (ramp.climb.abs() * design.limits.steepest.units).ceil_div(100)
  "Runs {drawn}, need {needed}"
}

pub fn problems_of(design: Plan, judged: Review, i: Size) -> List<Text> {
  judged.problems[i].map(found => sentence(design, judged.ramp, i, found))
}

// Describes the first place where a piece is outside the yard, or overlaps something.
pub fn first_overlap(design: Plan, judged: Review) -> Text? {
  for i, problems in judged.problems {
    for found in problems {
      if found is :outside_yard | :hits_obstacle(_) | :hits_piece(_) {
        return sentence(design, judged.ramp, i, found)
      }
    }
  }

  none
}

fn sentence(design: Plan, ramp: Layout, i: Size, found: Problem) -> Text {
  "{name(design, :piece(i))} {complaint(design, ramp, i, found)}."
}

fn complaint(design: Plan, ramp: Layout, i: Size, found: Problem) -> Text {
  (deck, limits) = (ramp.decks[i], design.limits)
  match found {
    :too_narrow => "is {deck.piece.width} wide, and needs {limits.min_width}"
    :too_steep => "slopes {slope(deck)}, which is steeper than {steepest(limits)}"
    :too_long => "is {deck.piece.length} long, and the most is {limits.max_run}"
    :rises_too_far => "rises {deck.rise.abs()}, and the most is {limits.max_rise}"
    :short_landing(length, needed) => "is {length} long, and needs {needed}"
    :tight_turn(room) =>
      "is a tight turn: its clear square is {room}, and needs {limits.turning_room}"
    :shut_off_by_door(way_past) =>
      "is a tight turn: the way past the open door is {way_past}, and needs {limits.min_width}"
    :door_sweeps_run => "is in the door's swing"
    :door_hits_rail => "has a handrail in the door's swing"
    :no_landing_above => "needs a landing above it"
    :no_landing_below => "needs a landing below it"
    :misses_door => "has to lead straight out from the whole width of the door"
    :turns_off_slope => "turns off a slope, with no landing to turn on"
    :narrow_joint(width, needed) => "meets the piece above for only {width} of {needed}"
    :ends_off_ground => "ends {ramp.climb.abs()} from the ground, with no run to reach it"
    :outside_yard => "goes outside the yard"
    :hits_obstacle(index) => "runs into {name(design, :obstacle(index))}"
    :hits_piece(index) => "overlaps {name(design, :piece(index))}"
    :buried(depth) => "is {depth} below the ground, and the most is {limits.max_dig}"
    :lip(height) => "has a lip of {height} at its far end, and the most is {limits.max_lip}"
    :no_way_out(why) => "has no clear way out at its far end: it's {why.description}"
  }
}
