// Proves that nobody has to move sideways without room to turn, on a ramp whose pieces each meet
// the rules. None of it runs.
import ./crossing
import ./geometry { Rect }
import ./ground { Terrain }
import ./layout { Deck }
import ./plan { Plan }
import ./rules
import ./way_out

// Pieces with nowhere to turn between them are in line, and so is a way out that's clear.
pub spec fn needs_no_sidestep(design: Plan, terrain: Terrain, decks: [Deck]) -> Bool {
  width = design.limits.min_width
  (every to in 0..decks.size {
    every from in 0..to {
      if crossing.is_cramped_between(design, decks, from, to) {
        geometry.are_in_line(
          decks[from].place.area,
          decks[to].place.area,
          decks[to].place.heading,
          width,
        )
      }
    }
  })
    and decks.last() is some(last)
    and any exit: Rect {
      way_out.is_way_out(exit, design, terrain, decks, last) and every from in 0..decks.size {
        if crossing.is_cramped_between(design, decks, from, decks.size) {
          geometry.are_in_line(exit, decks[from].place.area, last.place.heading, width)
        }
      }
    }
}

pub proof fn good_decks_need_no_sidestep(design: Plan, terrain: Terrain, decks: [Deck]) {
  require decks.size > 0 and layout.is_chain(decks)
  require every i in 0..decks.size { rules.meets_limits(design, terrain, decks, i) }

  claim needs_no_sidestep(design, terrain, decks)

  prove every to in 1..decks.size {
    every from in 0..to {
      if crossing.is_cramped_between(design, decks, from, to) {
        geometry.are_in_line(
          decks[from].place.area,
          decks[to].place.area,
          decks[to].place.heading,
          design.limits.min_width,
        ) and decks[to].place.heading == decks[from + 1].place.heading
      }
    }
  } by {
    if crossing.is_cramped_between(design, decks, from, to) {
      stay_in_line(design, terrain, decks, from, to)
    }
  }

  spec last = decks.size - 1
  prove rules.meets_limits(design, terrain, decks, last)
  if crossing.is_cramped(design, decks[last]) {
    prove crossing.is_crossed_without_turning(design, terrain, decks, last)
    prove every start in 0..last {
      if crossing.is_start_of_line(design, decks, start, last) {
        way_out.is_straight(
          crossing.areas_of(decks[start..last]),
          decks[last].place,
          design.limits.min_width,
        )
          and every from in 0..last {
            if crossing.is_cramped_between(design, decks, from, decks.size) { start <= from }
          }
      }
    } by {
      if crossing.is_start_of_line(design, decks, start, last) {
        line_is_straight(design, terrain, decks, start, last)
      }
    }
  }
}

// Cramped landings are left straight on, so each is judged against all of those above it.
proof fn stay_in_line(design: Plan, terrain: Terrain, decks: [Deck], from: Int, to: Int) {
  require 0 <= from < to < decks.size and layout.is_chain(decks)
  require every i in 0..decks.size { rules.meets_limits(design, terrain, decks, i) }
  require crossing.is_cramped_between(design, decks, from, to)

  claim geometry.are_in_line(
    decks[from].place.area,
    decks[to].place.area,
    decks[to].place.heading,
    design.limits.min_width,
  )
  claim decks[to].place.heading == decks[from + 1].place.heading

  if from + 1 < to {
    stay_in_line(design, terrain, decks, from, to - 1)
    prove every j in from + 1..to { decks[j + 1].piece.turn is :straight }
  }
}

proof fn line_is_straight(design: Plan, terrain: Terrain, decks: [Deck], start: Int, i: Int) {
  require layout.is_chain(decks) and crossing.is_start_of_line(design, decks, start, i)
  require every j in 0..decks.size { rules.meets_limits(design, terrain, decks, j) }

  claim way_out.is_straight(
    crossing.areas_of(decks[start..i]),
    decks[i].place,
    design.limits.min_width,
  )

  prove every to in start + 1..=i {
    every from in start..to {
      geometry.are_in_line(
        decks[from].place.area,
        decks[to].place.area,
        decks[i].place.heading,
        design.limits.min_width,
      )
    }
  } by {
    stay_in_line(design, terrain, decks, from, to)
    stay_in_line(design, terrain, decks, from, i)
  }
}
