// The near side of the square, with the cobbles and stalls among which people stand when they
// aren't queuing.
import browser
import ./pen { Pen, box, cream, disc, gold, green, ink, line, oval, placed, red, shape }
import ./point { point }
import ./street { height, width }

const top = 408.0

// These are drawn in among the people, from the back to the front.
pub table Prop | x: F64 | y: F64 {
  fish_stall   | 84.0   | 500.0
  fountain     | 500.0  | 540.0
  flower_stall | 916.0  | 500.0
  bollard      | 322.0  | 440.0
  pillar_box   | 690.0  | 442.0
  bench        | 880.0  | 562.0
}

pub fn draw_cobbles(pen: Pen) {
  box(pen, -5.0, top, width + 10.0, height, "#e2cfa6")
  box(pen, -5.0, top, width + 10.0, 6.0, "#d3c29b")
  oval(pen, 500.0, 536.0, 150.0, 46.0, "#d9c496", edge: 0.0)
  var cobbles = ""
  for i in 0..48 {
    cobbles.add(
      "M{i * i * 397 % 991} {426 + i * 89 % 228} q6 -5 12 0 q6 -5 12 0 m-18 6 q6 -5 12 0 "
    )
  }

  line(pen, cobbles, color: "#cbb587", width: 1.2)
}

pub fn draw_prop(pen: Pen, prop: Prop, seconds: F64) {
  placed(pen, point(prop.x, prop.y), () => match prop {
    :fish_stall => draw_fish_stall(pen)
    :flower_stall => draw_flower_stall(pen)
    :fountain => draw_fountain(pen, seconds)
    :bollard => draw_bollard(pen)
    :pillar_box => draw_pillar_box(pen)
    :bench => draw_bench(pen)
  })
}

pub fn draw_shadow(pen: Pen, across: F64) {
  oval(pen, 0.0, 0.0, across, across / 6.0 + 1.5, "rgb(60 40 20 / 0.18)", edge: 0.0)
}

fn draw_stall(pen: Pen, color: Str) {
  draw_shadow(pen, 68.0)
  for x in [-56.0, 52.0] { box(pen, x, -84.0, 4.0, 84.0, "#8a6240") }
  box(pen, -60.0, -34.0, 120.0, 26.0, "#b98a58")
  line(pen, "M-60 -21 h120", width: 0.8)
  for stripe in 0..7 {
    (eave, ridge) = (stripe * 19 - 66, stripe * 15 - 52)
    path = "M{ridge} -104 h15 L{eave + 19} -82 q-9.5 12 -19 0 Z"
    shape(pen, path, if stripe % 2 == 0 { color } else { cream }, edge: 1.1)
  }
}

fn draw_fish_stall(pen: Pen) {
  draw_stall(pen, "#5585ad")
  for x in [-46, -14, 18] {
    shape(pen, "M{x} -40 q11 -10 22 0 l7 -5 v10 l-7 -5 q-11 10 -22 0 Z", "#c3d3da", edge: 1.1)
  }
}

fn draw_flower_stall(pen: Pen) {
  draw_stall(pen, "#cf7280")
  for i, color in [red, gold, "#fffdf4", "#8d6bb0", "#e98a5a", gold, "#e9a0b4"] {
    (x, y) = (F64(i) * 14.0 - 42.0, -46.0 - F64(i % 2) * 7.0)
    line(pen, "M{x} {y} V-35", color: green, width: 2.0)
    disc(pen, x, y, 5.5, color, edge: 1.0)
  }
}

fn draw_fountain(pen: Pen, seconds: F64) {
  draw_shadow(pen, 70.0)
  shape(pen, "M-60 -22 v16 a60 14 0 0 0 120 0 v-16 Z", "#cbb98f")
  oval(pen, 0.0, -22.0, 60.0, 14.0, "#eadcb9")
  oval(pen, 0.0, -22.0, 51.0, 9.5, "#8fc3cf", edge: 1.0)
  shape(pen, "M-9 -22 q6 -14 4 -30 h10 q-2 16 4 30 q-9 4 -18 0 Z", "#eadcb9")
  shape(pen, "M-22 -60 q22 22 44 0 Z", "#eadcb9")
  pen.save()
  pen.set_line_dash([5.0, 6.0])
  pen.line_dash_offset = -seconds * 22.0
  line(
    pen,
    "M0 -62 C-6 -96 -36 -84 -38 -24 M0 -62 C6 -96 36 -84 38 -24",
    color: "#6fb0c4",
    width: 2.4,
  )
  pen.restore()
}

fn draw_bollard(pen: Pen) {
  draw_shadow(pen, 12.0)
  shape(pen, "M-6 0 l3 -14 V-30 h6 V-14 l3 14 Z", green)
  disc(pen, 0.0, -33.0, 5.5, green)
}

fn draw_pillar_box(pen: Pen) {
  draw_shadow(pen, 15.0)
  box(pen, -10.0, -38.0, 20.0, 38.0, red)
  shape(pen, "M-13 -37 q13 -13 26 0 Z", red)
  box(pen, -11.0, -6.0, 22.0, 6.0, ink)
  line(pen, "M-5 -29 h10", width: 2.4)
}

fn draw_bench(pen: Pen) {
  draw_shadow(pen, 50.0)
  line(pen, "M-36 0 v-38 M36 0 v-38", width: 3.5)
  for y in [-40.0, -31.0, -18.0] { box(pen, -44.0, y, 88.0, 6.0, "#5d8a6c", edge: 1.1) }
}

// The pigeons know nothing about the bank, and go on pecking.
pub fn draw_pigeons(pen: Pen, seconds: F64) {
  for i, home in [
    point(420.0, 566.0), point(566.0, 574.0), point(596.0, 560.0), point(110.0, 550.0),
  ] {
    wander = seconds * 0.3 + F64(i) * 2.1
    peck = max((seconds * 5.0 + F64(i) * 1.7).sin() - 0.4, 0.0) * 9.0
    placed(pen, home + point(wander.sin() * 16.0, 0.0), () => {
      pen.scale(if wander.cos() > 0.0 { 1.0 } else { -1.0 }, 1.0)
      line(pen, "M-1 0 v-4 M2 0 v-4", color: red, width: 1.0)
      shape(pen, "M-12 -11 l7 1 q9 -4 12 2 q-2 7 -11 4 Z", "#9aa1ad", edge: 1.0)
      shape(pen, "M9 {peck - 13.0} l4 1.5 l-4 1 Z", gold, edge: 0.6)
      disc(pen, 6.5, peck - 12.0, 3.2, "#77808f", edge: 1.0)
    })
  }
}
