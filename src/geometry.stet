// Points and rectangles on the plan, in millimetres. The building's wall runs along y = 0, on the
// north side of the yard, so x grows to the east and y grows away from the building.

pub data Point { x: Int, y: Int }

pub fn Point.squared_distance(self, other: Point) -> Int {
  (@x - other.x) * (@x - other.x) + (@y - other.y) * (@y - other.y)
}
