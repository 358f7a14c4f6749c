import random
import ./plan { Door, Limits, Obstacle, Yard }
import ./review { Review }
import ./samples { landing }

fn is_clear(design: Plan) -> Bool {
  not Review.of(design).problems.any(
    found => found.any(
      problem => problem is :outside_yard
        | :hits_obstacle(_)
        | :hits_piece(_)
        | :no_way_out(:blocked | :outside_yard)
    )
  )
}

// Returns every ramp on the route that's visited, as the total grows until it says to stop.
fn fits(kept: Plan, route: Route) -> List<List<Length>> {
  var found = List<List<Length>>(), total = route.legs.size * shortest_run
  while Clearance.of(kept).each_fit(route, [], total, (lengths, _) => found.push(copy lengths)) {
    total += length_step
  }

  found
}

test "the ramps that fit are exactly those that the verdict finds clear" (seed: u64) {
  var rng = random.new(seed)
  var kept = Plan {
    yard: Yard { width: 2500 + 50 * rng.below(40), depth: 1500 + 50 * rng.below(60) },
    door: Door { x: 1200, width: 100 },
    limits: Limits { max_run: 1450, min_width: 100, min_landing: 150, turning_room: 200 },
    pieces: [landing(300, 200)],
  }

  for _ in 0..rng.below(8) {
    (x, y) = (50 * rng.below(80), 300 + 50 * rng.below(60))
    kept.obstacles.push(Obstacle { x, y, width: 50, depth: 50 })
  }

  all = routes.all_from(kept.pieces[0], kept.limits)
  for _ in 0..5 {
    route = all[rng.below(all.size)]
    var choices: List<List<Length>> = [[]]
    for _ in route.legs {
      choices = choices.flat_map(above => List.filled_by(5, i => above + [Length(1000 + 100 * i)]))
    }

    expect fits(kept, route).sorted() == choices.filter(lengths => is_clear(Plan {
      ..kept,
      pieces: kept.pieces + route.pieces(lengths),
    }))
  }
}
