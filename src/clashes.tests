import ./layout
import ./plan { Yard }
import ./samples { landing, switchback, with_post_at }

fn clashes(design: Plan, i: Size) -> List<Problem> {
  ramp = layout.lay_out(design)
  clashes_of(design, ramp.terrain, ramp.decks, i)
}

test "a ramp may touch the yard's edge, but not cross it" {
  expect clashes(Plan { ..switchback(), yard: Yard { width: 7800, depth: 3700 } }, 2) == []
  expect clashes(Plan { ..switchback(), yard: Yard { width: 7799 } }, 2) == [:outside_yard]
  expect clashes(Plan { ..switchback(), yard: Yard { depth: 3699 } }, 2) == [:outside_yard]
}

test "a ramp may touch an obstacle, but not cover any of it" {
  expect clashes(with_post_at(4000, 1100), 1) == []
  expect clashes(with_post_at(4000, 1101), 1) == [:hits_obstacle(0)]
}

test "a run that folds back can't lie on the one above" {
  var design = switchback()
  design.pieces[3].shift = 100
  expect clashes(design, 3) == []
  design.pieces[3].shift = 101
  expect clashes(design, 3) == [:hits_piece(1)]
}

test "a mound that comes up through a run is found" {
  spots = [Spot { x: 4500, y: 1800, height: 351 }, Spot { x: 3000, y: 3100, height: 0 }]
  expect clashes(Plan { ..switchback(), spots }, 1).any(found => found is :buried(_))

  // Low ground all around it leaves the mound's top as the only place that's too high.
  ring = [(4400, 1800), (4600, 1800), (4500, 1700), (4500, 1900)]
  var design = Plan {
    ..switchback(),
    spots: spots + ring.map(((x, y)) => Spot { x, y, height: 0 }),
  }

  expect clashes(design, 1) == [:buried(51)]
  design.limits.max_dig = 51
  expect clashes(design, 1) == []
}

fn spot_at(point: Point, height: i16) -> Spot { Spot { x: point.x, y: point.y, height } }

test "a bank that comes over an edge is found, though the corners are clear" {
  var design = Plan { pieces: [landing(), landing(1000, 1000)] }
  area = layout.lay_out(design).decks[1].place.area
  side = each(Heading.all)
  edge = area.side(side)

  // It's measured just off the deck, beside a quarter of the edge, and falls to the deck's middle.
  design.spots.push(spot_at(area.center(), 450))
  from = each(1, 260, 510, 749)
  for at in from..=from + 250 by 10 {
    Point { x, y } = edge.point_at(at)
    design.spots.push(spot_at(Point { x: x + side.dx, y: y + side.dy }, 600))
  }

  for at in 0..=1000 by 10 {
    if at < from or at > from + 250 { design.spots.push(spot_at(edge.point_at(at), 450)) }
  }

  expect clashes(design, 1).any(found => found is :buried(_))
}
