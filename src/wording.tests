import ./plan { Door, Obstacle }
import ./samples { switchback }

// No two of these are the same, so a message can't name the wrong one unnoticed.
const limits = Limits {
  steepest: 12.5,
  max_rise: 201,
  max_run: 3002,
  min_width: 1203,
  min_landing: 1504,
  turning_room: 1605,
  max_dig: 6,
  max_lip: 17,
}

fn about_run(found: Problem) -> Text {
  design = Plan { ..switchback(), limits, obstacles: [Obstacle { x: 0, y: 0, width: 1, depth: 1 }] }

  complaint(design, layout.lay_out(Plan { ..design, limits: Limits {} }), 1, found)
}

test about_run {
  :too_narrow                => "is 1200 wide, and needs 1203"
  :too_steep                 => "slopes 1:12, which is steeper than 1:12.5"
  :too_long                  => "is 3600 long, and the most is 3002"
  :rises_too_far             => "rises 300, and the most is 201"
  :short_landing(7, 14)      => "is 7 long, and needs 14"
  :tight_turn(8)             => "is a tight turn: its clear square is 8, and needs 1605"
  :shut_off_by_door(13)      => "is a tight turn: the way past the open door is 13, and needs 1203"
  :narrow_joint(9, 10)       => "meets the piece above for only 9 of 10"
  :buried(11)                => "is 11 below the ground, and the most is 6"
  :lip(12)                   => "has a lip of 12 at its far end, and the most is 17"
  :no_way_out(:blocked)      => "has no clear way out at its far end: it's blocked"
  :no_way_out(:outside_yard) => "has no clear way out at its far end: it's outside the yard"
  :no_way_out(:too_steep)    => "has no clear way out at its far end: it's too steep"
  :hits_obstacle(0)          => "runs into Obstacle 1"
  :hits_piece(0)             => "overlaps Landing 1"
}

test "the verdict counts every problem of every piece" {
  expect verdict(Review.of(Plan { pieces: [samples.run(5400)] })) == "FAILS: 3 problems"
}

test "the length that's needed is rounded up, whichever way the ramp slopes" {
  design = Plan { ..switchback(), limits, door: Door { height: each(451, -451) } }
  expect length_needed(design, layout.lay_out(design)) == "Runs 5400, need 5638"
}
