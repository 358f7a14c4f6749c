// Estimates the ground's height between the spots where it was measured.
import ./geometry { Point }
import ./plan { Spot }

pub type Terrain { spots: List<Spot> }

pub fn Terrain.of(spots: [Spot]) -> Terrain { Terrain { spots: copy spots } }

// Returns the average of the spots' heights, each weighted by the inverse square of its distance,
// to the nearest millimetre. With no spots, the ground is level at 0.
pub fn Terrain.height_at(self, point: Point) -> Int {
  spots = @spots
  if spots.is_empty() { return 0 }

  is_measured = spots.any(spot => spot.point() == point)
  var weighted_sum = 0.0, total_weight = 0.0
  for spot in spots {
    distance = spot.point().squared_distance(point)
    if is_measured and distance > 0 { continue }

    weight = if is_measured { 1.0 } else { 1.0 / F64(distance) }
    weighted_sum += weight * F64(spot.height)
    total_weight += weight
  }

  (weighted_sum / total_weight).round().to_int() else panic("an average of heights is a height")
}
