import ./editing
import ./geometry { Rect }
import ./plan { Plan }
import ./samples { landing }
import ./layout

// A landing of 1200 to 2700 from the yard's left, and 2400 long.
const top = landing(2400)

// The odd width leaves a millimetre over on each landing.
const odd_limits = Limits { min_width: 915, min_landing: 1400, turning_room: 1500 }

fn Route.turns(self) -> List<Turn> { @legs.map(leg => leg.run.turn) }

fn route_of(turns: [Turn], limits: Limits) -> Route {
  Route.of(turns, limits) else panic("its landings aren't too large")
}

// Returns where the new pieces lie, for each route that has these turns.
fn areas(turns: [Turn]) -> List<List<Rect>> {
  all_from(top, odd_limits).filter(route => route.turns() == turns).map(route => {
    design = Plan { pieces: [top] + route.pieces([2000, 1000, 1000]) }
    layout.lay_out(design).decks[1..].map(deck => deck.place.area)
  })
}

test "routes are listed by their runs, and then by their turns from the top" {
  routes = all_from(top, Limits {})
  expect routes.size == 7 + 7 * 5 + 7 * 25
  expect routes.map(route => (route.legs.size, route.turns().map(turn => Int(turn)))).is_sorted()
}

test "a first run to the side leaves from the near end, or else the far one" {
  expect areas([:left]).map(ramp => ramp[0]) == [
    Rect { west: 2700, north: 0, east: 4700, south: 915 },
    Rect { west: 2700, north: 1485, east: 4700, south: 2400 },
  ]

  expect areas([:right]).map(ramp => ramp[0].north) == [0, 1485]
}

test "a landing that's last or crossed straight is the smallest, in line with its run" {
  ramp = areas(each([Turn.straight][..], [Turn.straight, Turn.straight][..]))[0]
  expect ramp[1] == Rect { ..ramp[0], north: 4400, south: 5800 }
}

test "a corner is a square that's flush with the outer sides of both runs" {
  (right, left) = (areas([:straight, :right])[0], areas([:straight, :left])[0])
  expect right[1] == Rect { ..right[0], west: right[0].east - 1500, north: 4400, south: 5900 }
  expect left[1] == Rect { ..left[0], east: left[0].west + 1500, north: 4400, south: 5900 }
  expect right[2].south == 5900 and left[2].south == 5900
}

test "a fold is as f makes it, to either side" {
  turn = each(Turn.back_right, Turn.back_left)
  route = route_of([:straight, turn], odd_limits)
  var design = Plan {
    door: plan.Door { x: if turn is :back_right { 10_500 } else { 300 } },
    limits: odd_limits,
    pieces: [top] + route_of([:straight], odd_limits).pieces([2000]),
  }

  _ = editing.fold(edit design, :piece(1))
  expect design.pieces[1..] == route.pieces([1000, 1000])
}

test "there are no folds if one would be over 100 m wide" {
  expect all_from(top, Limits { min_width: 50_000 }).size == 7 + 7 * 3 + 7 * 9
}

test "a shape has the first turn, and the later ones that aren't straight" {
  expect route_of([:straight, :straight, :left], Limits {}).shape() == [:straight, :left]
  expect route_of([:left, :straight], Limits {}).shape() == [:left]
}

test "a route's area is that of its pieces" {
  for route in all_from(top, odd_limits) {
    pieces = route.pieces([1100, 1100, 1100])
    expect route.area(1100 * route.legs.size) == pieces.sum(piece => piece.length * piece.width)
  }
}
