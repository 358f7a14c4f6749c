import ./plan { Piece, Swing }
import ./review { Review }
import ./samples { behind_the_door, landing, run, straight, switchback }
import ./verdicts { messages, problems }

const door = Door { x: 1000, width: 900, swing: :out_west_hinge }

fn room(area: Rect, entrance: Door) -> Int { largest_room(area, entrance)?.breadth(:north) else 0 }

test "a door that opens outward takes its width off the landing" {
  area = Rect { west: 700, north: 0, east: 2200, south: 1500 }
  expect room(area, Door { ..door, swing: :inward }) == 1500
  expect room(Rect { ..area, south: 2399 }, door) == 1499
  expect room(Rect { ..area, south: 2400 }, door) == 1500
}

test "there's room beside the door, past its hinge or its latch" {
  expect room(Rect { west: -500, north: 0, east: 1900, south: 1500 }, door) == 1500
  expect room(Rect { west: 1000, north: 0, east: 3400, south: 1500 }, door) == 1500
}

test "the sweep is round, so the hinge's side matters" {
  area = Rect { west: 1000, north: 0, east: 3040, south: 2220 }
  expect room(area, door) == 1500
  expect room(area, Door { ..door, swing: :out_east_hinge }) < 1500
}

type Small = Int where 1 <= it <= 12

test "no larger square fits anywhere" (x: Small, leaf: Small, swing: Swing, size: (Small, Small)) {
  entrance = Door { x, width: leaf, swing }
  area = Rect { west: 3, north: each(-2, 0, 2), east: 3 + size.0, south: 2 + size.1 }
  side = room(area, entrance) + 1
  for west in area.west..=area.east - side {
    for north in area.north..=area.south - side {
      expect sweeps(entrance, Rect { west, north, east: west + side, south: north + side })
    }
  }
}

test "the door's sweep makes a landing too tight" {
  var design = switchback()
  design.pieces[0].length = 1500
  expect problems(design) == [(0, :tight_turn(731))]
  design.door.swing = :inward
  expect problems(design) == []
}

test "the floor behind the hinge of a door that folds back isn't turning room" {
  var design = Plan { ..straight(), door: Door { x: 4000 } }
  design.pieces[0] = Piece { ..landing(1500, 2400), shift: 750 }
  expect problems(design) == [(0, :shut_off_by_door(600))]

  design.door.swing = :back_west_hinge
  expect problems(design) == [(0, :tight_turn(863))]
  design.pieces[0].length = 2399
  expect problems(design) == [(0, :tight_turn(1499))]
  design.pieces[0].length = 2400
  expect problems(design) == []
}

test "a square behind the open door counts only if the way past the door has the least width" {
  (length, gap) = each((1500, 600), (2099, 1199))
  var design = behind_the_door()
  design.pieces[0].length = length
  expect messages(design)
    == ["Landing 1 is a tight turn: the way past the open door is {gap}, and needs 1200."]

  design.pieces[0].length = 2100
  expect messages(design) == []
}

test "a door on its right hinge shuts off a square to its right" {
  (length, gap) = each((1500, 600), (2099, 1199))
  var design = Plan {
    door: Door { x: 1100, swing: :out_east_hinge },
    pieces: [Piece { ..landing(length, 2400), shift: -750 }, run(5400, :left), landing(1500, 1200)],
  }

  expect messages(design)
    == ["Landing 1 is a tight turn: the way past the open door is {gap}, and needs 1200."]

  design.pieces[0].length = 2100
  expect Review.of(design).passes()
}

test "the open door isn't blamed if the square behind it is too small as well" {
  var design = behind_the_door()
  design.limits.turning_room = 1501
  expect problems(design) == [(0, :tight_turn(638))]
}

test "a square on the doorway's side counts, even if the run leaves behind the door" {
  var design = behind_the_door()
  match each(0..3) {
    0 => design.door.swing = :inward
    1 => design.door.swing = :out_east_hinge
    else => (design.door.x, design.pieces[0].shift) = (9000, -750)
  }

  expect messages(design) == []
}
