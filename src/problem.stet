// What can be wrong with a run or a landing. A number is what was measured, in millimetres.

pub type Problem =
  | too_narrow
  | too_steep
  | too_long
  | rises_too_far
  | short_landing(length: Int, needed: Int)
  | tight_turn(room: Int)
  | shut_off_by_door(way_past: Int)
  | door_sweeps_run
  | door_hits_rail
  | no_landing_above
  | no_landing_below
  | misses_door
  | turns_off_slope
  | narrow_joint(width: Int, needed: Int)
  | ends_off_ground
  | outside_yard
  | hits_obstacle(index: Size)
  | hits_piece(index: Size)
  | buried(depth: Int)
  | lip(height: Int)
  | no_way_out(Hindrance)

pub table Hindrance | description: Str {
  blocked           | "blocked"
  outside_yard      | "outside the yard"
  too_steep         | "too steep"
}
