// The whole picture of the square.
import ./market { Prop, draw_cobbles, draw_pigeons, draw_prop }
import ./pen { Pen }
import ./street { draw_street }

pub fn draw_scene(pen: Pen, seconds: F64) {
  draw_street(pen, 0.0, seconds)
  draw_cobbles(pen)
  draw_pigeons(pen, seconds)
  for prop in Prop.all { draw_prop(pen, prop, seconds) }
}
