import ./plan { Swing }

const door = Door { x: 1000, width: 900, swing: :out_west_hinge }

fn room(landing: Rect, entrance: Door) -> Int {
  largest_room(landing, entrance)?.breadth(:north) else 0
}

test "a door that opens outward takes its width off the landing" {
  landing = Rect { west: 700, north: 0, east: 2200, south: 1500 }
  expect room(landing, Door { ..door, swing: :inward }) == 1500
  expect room(Rect { ..landing, south: 2399 }, door) == 1499
  expect room(Rect { ..landing, south: 2400 }, door) == 1500
}

test "there's room beside the door, past its hinge or its latch" {
  expect room(Rect { west: -500, north: 0, east: 1900, south: 1500 }, door) == 1500
  expect room(Rect { west: 1000, north: 0, east: 3400, south: 1500 }, door) == 1500
}

test "the sweep is round, so the hinge's side matters" {
  landing = Rect { west: 1000, north: 0, east: 3040, south: 2220 }
  expect room(landing, door) == 1500
  expect room(landing, Door { ..door, swing: :out_east_hinge }) < 1500
}

type Small = Int where 1 <= it <= 12

test "no larger square fits anywhere" (x: Small, leaf: Small, swing: Swing, size: (Small, Small)) {
  entrance = Door { x, width: leaf, swing }
  landing = Rect { west: 3, north: each(-2, 0, 2), east: 3 + size.0, south: 2 + size.1 }
  side = room(landing, entrance) + 1
  for west in landing.west..=landing.east - side {
    for north in landing.north..=landing.south - side {
      expect sweeps(entrance, Rect { west, north, east: west + side, south: north + side })
    }
  }
}
