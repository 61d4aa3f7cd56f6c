// A place in a picture, with y pointing down.
pub data Point { x: F64 = 0.0, y: F64 = 0.0 }
pub Point is vector

pub fn point(x: F64, y: F64) -> Point { Point { x, y } }

pub fn Point.distance_to(self, other: Point) -> F64 { (other.x - @x).hypot(other.y - @y) }

// It's zero inside the box.
pub fn Point.distance_to_box(self, middle: Point, width: F64, height: F64) -> F64 {
  across = max((@x - middle.x).abs() - width / 2.0, 0.0)
  down = max((@y - middle.y).abs() - height / 2.0, 0.0)
  across.hypot(down)
}

// The point that's `distance` along the way to `goal`, or `goal` itself if that's nearer.
pub fn Point.toward(self, goal: Point, distance: F64) -> Point {
  gap = @distance_to(goal)
  if gap <= distance { goal } else { self + (goal - self) * (distance / gap) }
}
