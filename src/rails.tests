import ./plan { Kind, Limits, Piece, Spot, Turn }
import ./samples { switchback }

fn posts(design: Plan) -> List<Post> {
  ramp = layout.lay_out(design)
  posts_of(design, ramp.terrain, ramp.decks, rails_of(ramp.decks))
}

fn heights_at(design: Plan, x: Int, y: Int) -> List<Int> {
  posts(design).filter(post => post.point == Point { x, y }).map(post => post.height)
}

test "rails guard every edge but the wall, the joints and the way out" {
  rails = rails_of(layout.lay_out(switchback()).decks)
  expect rails.map(rail => "{rail.deck} {rail.side} {rail.length}") == [
    "0 east 1200", "0 south 1500", "0 west 2400",
    "1 north 3613", "1 south 3613",
    "2 north 1500", "2 east 2500", "2 south 1500", "2 west 100",
    "3 north 1807", "3 south 1807",
    "4 north 1500", "4 south 1500",
  ]
}

test "posts shorten down a run, and one stands where two rails meet" {
  expect [2700, 3900, 5100, 6300].flat_map(x => heights_at(switchback(), x, 1200))
    == [1350, 1250, 1150, 1050]
}

test "posts have the spacing and the height that were entered" {
  design = Plan { ..switchback(), limits: Limits { post_spacing: 900, rail_height: 1000 } }
  expect [2700, 3600, 4500, 5400, 6300].flat_map(x => heights_at(design, x, 1200))
    == [1450, 1375, 1300, 1225, 1150]
}

test "a post in a hollow is longer" {
  spots = [Spot { x: 3900, y: 1200, height: -80 }, Spot { x: 3000, y: 3100, height: 0 }]
  expect heights_at(Plan { ..switchback(), spots }, 3900, 1200) == [1330]
}

type Small = Int where 1 <= it <= 8
data Sketch { kind: Kind, length: Small, width: Small, turn: Turn, shift: Small }

fn sketched(sketches: [Sketch]) -> Plan {
  Plan {
    pieces: sketches.first_items(6).map(each => Piece {
      kind: each.kind,
      length: each.length * 400,
      width: each.width * 400,
      turn: each.turn,
      shift: (each.shift - 4) * 200,
    }),
  }
}

fn Line.covers(self, point: Point) -> Bool {
  end = @point_at(@length)
  Rect { west: @start.x, north: @start.y, east: end.x, south: end.y }.has(point)
}

test "a landing's edge has a rail exactly where there's a drop" (sketches: List<Sketch>) {
  decks = layout.lay_out(sketched(sketches)).decks
  rails = rails_of(decks)
  for i, deck in decks {
    if deck.piece.kind is :run { continue }
    for side in Heading.all {
      edge = deck.place.area.side(side)
      for distance in 100..edge.length by 200 {
        point = edge.point_at(distance)
        outside = Point { x: point.x + side.dx, y: point.y + side.dy }
        is_way_on =
          [i - 1, i + 1].any(j => decks.get(j) is some(next) and next.place.area.has(outside))
        is_exit = i == decks.size - 1 and side == deck.place.heading
        is_wall = point.y == 0 and outside.y < 0
        has_rail = rails.any(rail => rail.deck == i and rail.line.covers(point))
        expect has_rail == not (is_way_on or is_exit or is_wall)
      }
    }
  }
}

test "no rail spans more than the spacing between posts" (sketches: List<Sketch>) {
  var design = sketched(sketches)
  design.limits.post_spacing = each(399, 1500)
  all = posts(design)
  for rail in rails_of(layout.lay_out(design).decks) {
    start = rail.line.start
    along = all
      .filter(post => rail.line.covers(post.point))
      .map(post => post.point.x - start.x + post.point.y - start.y)
      .sorted()
    expect along.first() == 0 and along.last() == rail.line.length
    for k in 1..along.size { expect along[k] - along[k - 1] <= design.limits.post_spacing }
  }
}
