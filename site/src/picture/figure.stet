// Draws one person, standing on the origin, or just their head.
import browser
import ./foreground { draw_shadow }
import ./looks { Look }
import ./pen { Pen, box, cream, disc, gold, ink, line, oval, placed, red, shape }
import ./point { Point, point }

// `gaze` is -1 to look left and 1 to look right. `stride` swings between those as they walk.
pub data Pose { gaze: F64 = 0.0, stride: F64 = 0.0, is_worried: Bool = false }

// From someone's feet to the middle of their head.
pub const to_head = Point { y: -58.0 }

pub fn draw_figure(pen: Pen, look: Look, pose: Pose) {
  draw_shadow(pen, look.girth + 5.0)
  for side in [-1.0, 1.0] {
    foot = side * 4.5 + side * pose.stride * 7.0
    line(pen, "M{side * 4.0} -20 L{foot} -2", width: 4.5)
    oval(pen, foot + pose.gaze * 2.0, -1.5, 4.5, 2.2, ink, edge: 0.0)
  }

  placed(pen, point(0.0, -pose.stride.abs() * 2.0), () => {
    draw_body(pen, look, pose)
    placed(pen, to_head, () => draw_head(pen, look, pose))
  })
}

// A head and shoulders in a circle of radius 26 round the origin.
pub fn draw_portrait(pen: Pen, look: Look, background: Str, is_worried: Bool = false) {
  disc(pen, 0.0, 0.0, 26.0, background, edge: 0.0)
  pen.save()
  pen.clip()
  placed(pen, point(0.0, 65.0), () => draw_figure(pen, look, Pose { is_worried }), scale: 1.08)
  pen.restore()
  disc(pen, 0.0, 0.0, 26.0, "transparent")
}

fn draw_body(pen: Pen, look: Look, pose: Pose) {
  wide = look.girth
  (hem, flare) = if look.dress is :suit | :apron { (-16.0, wide) } else { (-9.0, wide + 4.0) }
  shape(
    pen,
    "M{-flare} {hem} Q{-wide - 2.0} -49 0 -49 Q{wide + 2.0} -49 {flare} {hem} q{-flare} 4 {-2.0 * flare} 0 Z",
    look.coat,
  )
  match look.dress {
    :apron | :pinafore =>
      shape(pen, "M-5 -41 h10 L{wide - 4.0} {hem} H{4.0 - wide} Z", cream, edge: 1.0)
    :collar => box(pen, -3.0, -46.0, 6.0, 5.0, cream, edge: 0.0)
    :suit => shape(pen, "M-5 -47 h10 l-5 13 Z", cream, edge: 0.8)
    :skirt => for x in [-5.0, 0.0, 5.0] {
      disc(pen, x, -41.0 - x.abs() / 3.0, 1.8, cream, edge: 0.6)
    }
  }

  for side in [-1.0, 1.0] {
    disc(
      pen,
      side * (wide - 0.5),
      -24.0 + side * pose.stride * 3.0,
      3.0,
      look.skin.color,
      edge: 1.0,
    )
  }
}

fn draw_head(pen: Pen, look: Look, pose: Pose) {
  has_long_hair = look.dress is :skirt | :pinafore
  for side in [-1.0, 1.0] {
    oval(pen, side * 10.5, 0.0, 4.5, if has_long_hair { 9.0 } else { 4.5 }, look.hair, edge: 1.0)
  }

  disc(pen, 0.0, 0.0, 12.5, look.skin.color)
  placed(pen, point(pose.gaze * 2.8, 0.0), () => draw_face(pen, look, pose.is_worried))
  draw_hat(pen, look)
}

fn draw_face(pen: Pen, look: Look, is_worried: Bool) {
  for side in [-1.0, 1.0] {
    disc(pen, side * 7.0, 4.5, 2.3, "rgb(220 80 70 / 0.25)", edge: 0.0)
    if look.face == :spectacles {
      disc(pen, side * 4.4, 0.0, 3.7, "rgb(255 255 255 / 0.55)", edge: 0.9)
    }

    disc(pen, side * 4.4, 0.0, 1.4, ink, edge: 0.0)
    if is_worried { line(pen, "M{side * 2.2} -5 L{side * 7.0} -3.2", width: 1.0) }
  }

  if look.face == :beard {
    shape(pen, "M-9 4 q9 -1 18 0 q-1 13 -9 14 q-8 -1 -9 -14 Z", look.hair, edge: 1.0)
  }

  line(pen, if is_worried { "M-2.6 8.4 q2.6 -2.4 5.2 0" } else { "M-3 6.6 q3 3 6 0" }, width: 1.1)
  if look.face == :moustache {
    shape(pen, "M0 3 q5 -1.5 9 3.5 q-5 1.5 -9 -1 q-4 2.5 -9 1 q4 -5 9 -3.5 Z", look.hair, edge: 0.8)
  }
}

fn draw_hat(pen: Pen, look: Look) {
  match look.hat {
    :bare => shape(pen, "M-13 -2 C-16 -19 16 -19 13 -2 Q8 -7 2 -9 Q-5 -5 -13 -2 Z", look.hair)
    :cloche => shape(pen, "M-16 -3 l3 -5 C-13 -23 13 -23 13 -8 l3 5 Q0 -9 -16 -3 Z", look.felt)
    :cap => shape(pen, "M-17 -6 l5 -3 C-12 -20 17 -20 14 -6 Q0 -8 -17 -6 Z", look.felt)
    :scarf => shape(
      pen,
      "M-13 -2 Q-15 -14 -2 -15 l-5 -7 l7 4 l7 -4 l-5 7 Q15 -14 13 -2 Q0 -12 -13 -2 Z",
      look.felt,
    )
    :toque =>
      shape(pen, "M-10 -7 v-9 c-10 -6 0 -16 5 -11 c2 -6 9 -6 11 0 c6 -4 13 6 4 11 v9 Z", look.felt)
    :bowler => draw_brimmed(pen, "M-10 -8 C-12 -25 12 -25 10 -8 Z", 15.0, look.felt)
    :shovel => draw_brimmed(pen, "M-10 -8 C-10 -20 10 -20 10 -8 Z", 20.0, look.felt)
    :topper => draw_brimmed(pen, "M-9 -8 l-2 -20 h22 l-2 20 Z", 15.0, look.felt)
    :boater => {
      draw_brimmed(pen, "M-10 -8 v-10 h20 v10 Z", 18.0, look.felt)
      box(pen, -9.4, -13.5, 18.8, 3.0, red, edge: 0.0)
    }
    :helmet => {
      draw_brimmed(pen, "M-11 -8 C-12 -34 12 -34 11 -8 Z", 14.0, look.felt)
      disc(pen, 0.0, -17.0, 3.0, "#dfe3e8", edge: 0.8)
    }
    :nurse => {
      shape(pen, "M-11 -6 l-3 -12 q14 -5 28 0 l-3 12 q-11 -4 -22 0 Z", look.felt)
      line(pen, "M-2.5 -14 h5 M0 -16.5 v5", color: "#3d6491", width: 1.8)
    }
    :plumed => {
      shape(pen, "M3 -18 C0 -40 20 -44 24 -32 C14 -36 12 -26 9 -16 Z", "#58a79b", edge: 1.0)
      draw_brimmed(pen, "M-11 -8 C-13 -26 13 -26 11 -8 Z", 23.0, look.felt)
      for (x, color) in [(-7.0, red), (-1.0, gold), (5.0, red)] {
        disc(pen, x, -13.0, 3.0, color, edge: 0.8)
      }
    }
  }
}

fn draw_brimmed(pen: Pen, crown: Str, brim: F64, felt: Str) {
  shape(pen, crown, felt)
  oval(pen, 0.0, -8.0, brim, 2.4, felt)
}
