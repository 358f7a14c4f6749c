import ./plan { Obstacle, Spot, Yard }
import ./review { Review }
import ./samples { landing, run, straight, switchback, with_post_at }
import ./verdicts { problems }

fn with_corner_at(height: Int) -> Plan {
  straight([(1950, 11_200, 0), (2700, 11_200, 0), (1200, 11_200, height)])
}

test "the ground under each wheel has to be within the greatest lip" {
  sign = each(1, -1)
  for height in [20, 21, 200] {
    expect Review.of(with_corner_at(sign * height)).ramp.climb == 450
  }

  expect problems(with_corner_at(sign * 20)) == []
  expect problems(with_corner_at(sign * 21)) == [(2, :lip(21))]
  expect problems(with_corner_at(-200)) == [(2, :lip(200)), (2, :no_way_out(:too_steep))]
  expect problems(with_corner_at(200)).has((2, :lip(200)))
}

test "the ground at the corner of a wide landing has to be within the greatest lip" {
  var design = straight([(5450, 11_200, 0), (7000, 11_200, 0), (8450, 11_200, -900)])
  (design.door.x, design.pieces[2].width) = (5000, 6000)
  expect problems(design) == [(2, :lip(900))]
}

test "a narrow drain that crosses the far end is found, though it was measured elsewhere" {
  section = [(1280, 0), (1300, -60), (1320, 0), (2700, 0)]
  design = straight(section.map(((x, height)) => (x, 9000, height)))
  expect problems(design) == [(2, :lip(60))]
}

test "the way out has to be clear of obstacles, the ramp and the building" {
  expect problems(with_post_at(1700, 3000)) == []
  expect problems(with_post_at(1701, 3000)) == [(4, :no_way_out(:blocked))]

  var design = Plan { pieces: [landing(2400), run(5400, :left), landing(), landing(1000)] }
  design.pieces[3].turn = :left
  expect problems(design) == [(3, :short_landing(1000, 1500)), (3, :no_way_out(:blocked))]

  design = switchback()
  design.pieces[4].shift = 101
  expect problems(design).has((4, :no_way_out(:blocked)))
}

test "the way out may touch the yard's edge, but not cross it" {
  expect problems(Plan { ..straight(), yard: Yard { depth: 12_400 } }) == []
  expect problems(Plan { ..straight(), yard: Yard { depth: each(12_399, 11_200) } })
    == [(2, :no_way_out(:outside_yard))]
}

fn with_way_out_to(height: Int) -> Plan { straight([(1950, 11_200, 0), (1950, 12_400, height)]) }

test "the way out may fall or rise by the lip and the steepest slope, and no more" {
  expect problems(with_way_out_to(each(-120, 120))) == []
  expect problems(with_way_out_to(each(-800, -121, 121))) == [(2, :no_way_out(:too_steep))]
}

test "a hollow in the middle of the way out is found, though its edges are level" {
  corners = [(1350, 11_200, 0), (2550, 11_200, 0), (1350, 12_400, 0), (2550, 12_400, 0)]
  expect problems(straight([(1950, 11_800, -70)][..] + corners[..])) == []
  expect problems(straight([(1950, 11_800, -71)][..] + corners[..]))
    == [(2, :no_way_out(:too_steep))]
}

test "a narrow drain that crosses the way out is found, though it was measured elsewhere" {
  design = straight([(0, 11_700, 0), (0, 11_800, -150), (0, 11_900, 0)])
  expect problems(design) == [(2, :no_way_out(:too_steep))]
}
