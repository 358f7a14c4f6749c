import ./plan { Door, Piece, Swing, Turn, Yard }
import ./review { Review }
import ./samples { landing, run, straight, switchback }
import ./verdicts { problems }

fn under(limits: Limits) -> List<(Int, Problem)> { problems(Plan { ..switchback(), limits }) }

fn with_pieces(take pieces: List<Piece>) -> List<(Int, Problem)> { problems(Plan { pieces }) }

test "a ramp that's exactly at every limit passes" {
  limits = Limits { max_rise: 300, max_run: 3600, max_dig: 0 }
  expect Review.of(Plan { ..switchback(), limits }).passes()
}

test "a limit that's missed by the least amount fails" {
  expect under(Limits { steepest: 12.01 }) == [(1, :too_steep), (3, :too_steep)]
  expect under(Limits { max_run: 3599 }) == [(1, :too_long)]
  expect under(Limits { max_rise: 299 }) == [(1, :rises_too_far)]
  expect under(Limits { min_width: 1201 }) == [(1, :too_narrow), (3, :too_narrow), (4, :too_narrow)]
  expect under(Limits { turning_room: 1501 }) == [(0, :tight_turn(1500)), (2, :tight_turn(1500))]
  expect under(Limits { min_landing: 1501 }) == [
    (0, :short_landing(1500, 1501)),
    (2, :short_landing(1500, 1501)),
    (4, :short_landing(1500, 1501)),
  ]
}

test "a run needs a landing at each end" {
  expect with_pieces([run(5400)])
    == [(0, :no_landing_above), (0, :no_landing_below), (0, :door_sweeps_run)]
  expect with_pieces([landing(2400), run(3000, :left), run(3000), landing()])
    == [(1, :no_landing_below), (2, :no_landing_above)]
}

test "the top landing has to span the door" {
  var design = switchback()
  design.pieces[0].shift = 300
  expect problems(design) == []
  design.pieces[0].shift = 301
  expect problems(design) == [(0, :door_hits_rail), (0, :misses_door)]
}

test "a run can't overhang its landing, or be left by its side" {
  top = landing(2400)
  expect with_pieces([top, Piece { ..run(5400, :left), shift: 1 }, landing()])
    == [(1, :narrow_joint(1199, 1200))]
  expect with_pieces([top, run(5400, :left), Piece { ..landing(), turn: :right }])
    == [(2, :turns_off_slope)]
}

test "a landing that's left by either side has to be long enough both ways" {
  var design = Plan {
    door: Door { x: 6000, height: 100, swing: :inward },
    limits: Limits { min_landing: 1600 },
    pieces: [landing(1600, 1599), run(1200, each(Turn.left, Turn.right)), landing(1600)],
  }

  expect problems(design) == [(0, :short_landing(1599, 1600))]
  design.pieces[0].width = 1600
  expect problems(design) == []
}

test "the door can't swing into a handrail" {
  var design = Plan {
    yard: Yard { width: 16_000 },
    door: Door { x: 4000, width: 1800, height: 300 },
    pieces: [Piece { ..landing(1799, 3400), shift: -800 }, run(3600, :left), landing()],
  }

  expect problems(design) == [(0, :door_hits_rail)]
  design.pieces[0].length = 1800
  expect problems(design) == []
}

test "the door can't fold back through a handrail" {
  door = Door { swing: each(Swing.back_west_hinge, Swing.back_east_hinge) }
  expect problems(Plan { ..straight(), door }) == [(0, :door_hits_rail)]
}
