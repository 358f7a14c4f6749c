// The verdict on a whole ramp, and what's proved of one that passes.
import ./crossing
import ./geometry { Point }
import ./layout { Deck, Layout }
import ./plan { Plan }
import ./problem { Problem }
import ./rails
import ./rules
import ./sidestep
import ./turning { Room }
import ./way_out

// `problems` has a list for each deck, and `turns` has the room on each where a wheelchair turns.
pub type Review {
  pub readonly ramp: Layout,
  pub readonly problems: List<List<Problem>>,
  pub readonly turns: List<Room?>,
}
  claim @problems.size == @ramp.decks.size
  claim @turns.size == @ramp.decks.size

pub fn Review.passes(self) -> Bool {
  not @problems.is_empty() and @problems.all(found => found.is_empty())
}

pub fn Review.problem_count(self) -> Int { @problems.sum(found => found.size) }

pub fn Review.of(design: Plan) -> Review {
  claim result.ramp == layout.lay_out(design)

  // **A pass means that every limit is met.**
  claim if result.passes() {
    every i in 0..result.ramp.decks.size {
      rules.meets_limits(design, result.ramp.terrain, result.ramp.decks, i)
    }
  }

  // Nobody is left at a step, at either end of a ramp that passes.
  claim if result.passes() {
    result.ramp.decks.first() is some(first)
      and first.top == design.door.height
      and result.ramp.decks.last() is some(last)
      and last.bottom() == result.ramp.terrain.height_at(last.place.far_end())
  }

  // No wheel meets more than the greatest lip, wherever it leaves the far end.
  claim if result.passes() {
    result.ramp.decks.last() is some(last)
      and way_out.is_within_lip(last, result.ramp.terrain, design.limits.max_lip)
  }

  // There's no step where one piece meets the next.
  claim if result.passes() {
    every i in 1..result.ramp.decks.size {
      is_flush(result.ramp.decks[i - 1], result.ramp.decks[i])
    }
  }

  // Nobody has to move sideways without room to turn, however the floor is cut into landings.
  claim if result.passes() {
    sidestep.needs_no_sidestep(design, result.ramp.terrain, result.ramp.decks)
  }

  // The door opens fully, without meeting a handrail.
  claim if result.passes() {
    every i in 0..result.ramp.decks.size { rails.lets_door_open(result.ramp.decks, i, design.door) }
  }

  // The open door doesn't shut anyone off from the turning square.
  claim if result.passes() {
    result.ramp.decks.first() is some(first) and turning.can_turn_at_door(design, first.place.area)
  }

  // The way across a landing has the least width, whichever way it goes.
  claim if result.passes() {
    every i in 0..result.ramp.decks.size { crossing.has_way_across(design, result.ramp.decks, i) }
  }

  ramp = layout.lay_out(design)
  turns =
    List.filled_by(ramp.decks.size, i => crossing.turn_on(design, ramp.terrain, ramp.decks, i))
  var problems = List.filled_by(
    ramp.decks.size,
    i => rules.problems_of(design, ramp.terrain, ramp.decks, i, turns[i]),
  )
  if edit problems.last() is some(last) and ramp.climb != 0 and not layout.has_run(design.pieces) {
    // Until there's a run to reach the ground, a lip or a steep way out would only say the same.
    last.retain(found => found is not :lip(_) | :no_way_out(:too_steep))
    last.push(:ends_off_ground)
  }

  judged = Review { ramp, problems, turns }
  prove if judged.passes() {
    sidestep.needs_no_sidestep(design, judged.ramp.terrain, judged.ramp.decks)
  } by {
    sidestep.good_decks_need_no_sidestep(design, judged.ramp.terrain, judged.ramp.decks)
  }

  judged
}

// Wherever the two touch, the upper one has finished its descent and the lower one hasn't begun.
spec fn is_flush(above: Deck, below: Deck) -> Bool {
  below.top == above.top - above.rise and every point: Point {
    if above.place.area.has(point) and below.place.area.has(point) {
      (above.rise == 0 or layout.distance_down(above.place, point) == above.piece.length)
        and layout.distance_down(below.place, point) == 0
    }
  }
}
