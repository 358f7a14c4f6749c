// The ways in which a suggestion can go on from the last kept landing.
import ./landings
import ./plan { Length, Limits, Piece, Turn }

pub const shortest_run = 1000
pub const length_step = 100

const most_runs = 3

// A new run, and the landing below it.
pub data Leg { run: Piece, landing: Piece }

// The runs are all of the shortest length, until they're given their own.
pub data Route { legs: List<Leg> }

// Returns them in the order that settles a tie: fewer runs, earlier turns, and then the near end.
pub fn all_from(top: Piece, limits: Limits) -> List<Route> {
  var routes = List<Route>(), choices: List<List<Turn>> = [[]]
  for _ in 0..most_runs {
    choices = choices.flat_map(above => Turn.all.map(turn => above + [turn]))
    for turns in choices {
      // A fold that's wider than any piece can be wouldn't fit in a yard either.
      route = Route.of(turns, limits) else continue
      if turns[0] is :left | :right { routes.push(route.at_near_end_of(top)) }
      routes.push(route)
    }
  }

  routes
}

fn Route.of(turns: [Turn], limits: Limits) -> Route? {
  var legs = List<Leg>()
  for i, turn in turns {
    run = Piece { kind: :run, length: shortest_run, width: limits.min_width, turn }
    landing = try landing_before(turns.get(i + 1) else :straight, limits)
    legs.push(Leg { run, landing })
  }

  Route { legs }
}

// Returns the landing below a run of the least width, given how it will be left.
fn landing_before(turn: Turn, limits: Limits) -> Piece? {
  width = limits.min_width
  match turn {
    :straight => Piece { kind: :landing, length: limits.min_landing, width }
    :right => landings.for_right_corner(width, limits)
    :back_right => landings.for_right_fold(width, limits)
    :back_left | :left => (try landing_before(turn.mirrored(), limits)).mirrored(width)
  }
}

fn Route.at_near_end_of(self, top: Piece) -> Route {
  var legs = copy @legs
  edit run = legs[0].run
  slack = top.length - run.width
  run.shift = if run.turn is :right { slack } else { -slack }
  Route { legs }
}

// Only one ramp of each shape is offered.
pub fn Route.shape(self) -> List<Turn> {
  turns = @legs.map(leg => leg.run.turn)
  [turns[0]] + turns[1..].filter(turn => turn is not :straight)
}

// Returns the area of its pieces, if its runs add up to this length.
pub fn Route.area(self, total: Int) -> Int {
  total * @legs[0].run.width + @legs.sum(leg => leg.landing.length * leg.landing.width)
}

pub fn Route.pieces(self, lengths: [Length]) -> List<Piece> {
  var pieces = List<Piece>()
  for i, leg in @legs {
    pieces.extend([Piece { ..leg.run, length: lengths[i] }, leg.landing])
  }

  pieces
}
