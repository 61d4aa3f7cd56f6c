// A place in a picture, with y pointing down.
pub data Point { x: F64 = 0.0, y: F64 = 0.0 }
pub Point is vector

pub fn point(x: F64, y: F64) -> Point { Point { x, y } }

pub fn Point.distance_to(self, other: Point) -> F64 { (other.x - @x).hypot(other.y - @y) }

// The point that's `distance` along the way to `goal`, or `goal` itself if that's nearer.
pub fn Point.toward(self, goal: Point, distance: F64) -> Point {
  gap = @distance_to(goal)
  if gap <= distance { goal } else { self + (goal - self) * (distance / gap) }
}
