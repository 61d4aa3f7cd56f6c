// The far side of the square: the sky, the bank, the shops and the road.
import browser
import math { tau }
import ./pen { Pen, box, cream, disc, gold, green, ink, lettering, line, oval, placed, red, shape }
import ./point { point }

pub const width = 1000.0
pub const height = 660.0

// The buildings stand on this line, and are drawn upward from it.
const ground = 286.0

const stone = "#eadcb9"
const shaded_stone = "#cbb98f"
const glass = "#bcd6d6"

table Shop    | left: F64 | tall: F64 | wall: Str | paint: Str | sign: Str {
  tea_rooms   | 336.0     | 196.0     | "#eec3b4" | "#9a4f5c"  | "TEA ROOMS"
  post_office | 502.0     | 218.0     | "#c98467" | "#8f2f25"  | "POST OFFICE"
  baker       | 668.0     | 188.0     | "#f1dc9f" | "#496b56"  | "CRUMB & SON"
  chemist     | 834.0     | 208.0     | "#b9cbd0" | "#39506e"  | "CHEMIST"
}

const shop_width = 166.0

pub fn draw_street(pen: Pen, minute: F64, seconds: F64) {
  draw_sky(pen, seconds)
  for shop in Shop.all {
    placed(pen, point(shop.left, ground), () => draw_shop(pen, shop))
  }

  placed(pen, point(170.0, ground), () => draw_bank(pen, minute))
  draw_road(pen)
  placed(pen, point(112.0, 326.0), () => draw_bus_stop(pen))
}

fn draw_sky(pen: Pen, seconds: F64) {
  box(pen, 0.0, 0.0, width, ground, "#aed2da", edge: 0.0)

  cloud = "M-52 12 a15 15 0 0 1 14 -20 a22 22 0 0 1 41 -7 a17 17 0 0 1 29 9 a10 10 0 0 1 10 18 Z"
  for i, y in [34.0, 58.0, 26.0, 48.0] {
    x = (F64(i) * 310.0 + seconds * (3.0 + F64(i))) % (width + 160.0) - 80.0
    placed(pen, point(x, y), () => shape(pen, cloud, "#fffdf4", edge: 0.0), opacity: 0.85)
  }

  shape(pen, "M730 130 V62 h6 l16 -52 l16 52 h6 V130 Z", "#8fb0b8", edge: 0.0)
}

fn draw_shop(pen: Pen, shop: Shop) {
  top = -shop.tall
  box(pen, 118.0, top - 14.0, 18.0, 30.0, "#a8644d")
  box(pen, 0.0, top + 30.0, shop_width, shop.tall - 30.0, shop.wall)
  shape(pen, "M-3 {top + 34.0} l12 -34 H{shop_width - 9.0} l12 34 Z", "#6f6468")
  for x in [20.0, 69.0, 118.0] { draw_window(pen, x, top + 44.0, 28.0, shop.tall - 158.0) }

  box(pen, 6.0, -106.0, shop_width - 12.0, 22.0, shop.paint)
  lettering(pen, shop.sign, shop_width / 2.0, -94.0, 13.0, color: cream)
  box(pen, 14.0, -76.0, 90.0, 56.0, "#dbe5da")
  line(pen, "M44 -76 v56 M74 -76 v56", color: "#a9b5a8")
  box(pen, 116.0, -76.0, 36.0, 76.0, shop.paint)
  box(pen, 123.0, -66.0, 22.0, 24.0, glass)
  for stripe in 0..8 {
    color = if stripe % 2 == 0 { shop.paint } else { cream }
    shape(pen, "M{7 + stripe * 19} -84 h19 v10 q-9.5 9 -19 0 Z", color, edge: 1.0)
  }
}

fn draw_window(pen: Pen, x: F64, y: F64, across: F64, down: F64) {
  box(pen, x, y, across, down, glass)
  line(pen, "M{x + across / 2.0} {y} v{down} M{x} {y + down / 2.0} h{across}", width: 1.0)
  box(pen, x - 3.0, y + down, across + 6.0, 3.5, cream, edge: 1.0)
}

fn draw_bank(pen: Pen, minute: F64) {
  box(pen, -158.0, -190.0, 316.0, 190.0, shaded_stone)
  for x in [-112.0, 72.0] { draw_window(pen, x, -136.0, 40.0, 84.0) }
  shape(pen, "M-28 -10 V-104 a28 28 0 0 1 56 0 V-10 Z", "#28503f")
  line(pen, "M0 -132 V-10")
  box(pen, -24.0, -112.0, 48.0, 24.0, cream, edge: 1.0)
  lettering(pen, "OPEN AT", 0.0, -105.0, 9.0)
  lettering(pen, "NOON", 0.0, -95.0, 10.0, color: red)
  for x in [-140.0, -50.0, 50.0, 140.0] {
    box(pen, x - 10.0, -156.0, 20.0, 146.0, stone)
    line(pen, "M{x - 4.0} -148 v130 M{x + 4.0} -148 v130", color: shaded_stone)
    for y in [-160.0, -18.0] { box(pen, x - 14.0, y, 28.0, 8.0, stone) }
  }

  box(pen, -164.0, -10.0, 328.0, 10.0, stone)
  box(pen, -162.0, -190.0, 324.0, 30.0, stone)
  lettering(pen, "DITHERING  SAVINGS  BANK", 0.0, -174.0, 18.0, color: "#5d4a26")
  shape(pen, "M-168 -190 L0 -272 L168 -190 Z", stone)
  shape(pen, "M-132 -197 L0 -262 L132 -197 Z", shaded_stone, edge: 1.0)
  placed(pen, point(0.0, -226.0), () => draw_clock(pen, minute))
}

fn draw_clock(pen: Pen, minute: F64) {
  disc(pen, 0.0, 0.0, 28.0, gold)
  disc(pen, 0.0, 0.0, 23.5, "#fffdf4")
  for hour in 0..12 { line(pen, ray(F64(hour) / 12.0, 19.0, 21.5), width: 1.2) }
  line(pen, ray((11.0 + minute / 60.0) / 12.0, 0.0, 12.0), width: 3.0)
  line(pen, ray(minute / 60.0, 0.0, 19.0), color: red, width: 2.2)
  disc(pen, 0.0, 0.0, 2.0, ink)
}

// A path outward from the origin, a part of the way round clockwise from the top.
fn ray(turn: F64, from: F64, to: F64) -> Text {
  (across, up) = ((turn * tau).sin(), (turn * tau).cos())
  "M{across * from} {-up * from} L{across * to} {-up * to}"
}

fn draw_road(pen: Pen) {
  box(pen, -5.0, ground, width + 10.0, 42.0, "#ddd2b8")
  for slab in 0..21 {
    line(pen, "M{slab * 50} {ground + 1.0} l-8 40", color: "#c6b99b", width: 1.0)
  }

  box(pen, -5.0, 334.0, width + 10.0, 74.0, "#a79e90")
  box(pen, -5.0, 328.0, width + 10.0, 6.0, "#c3b79c")
  oval(pen, 800.0, 394.0, 18.0, 5.0, "#8d8577", edge: 0.0)
}

fn draw_bus_stop(pen: Pen) {
  box(pen, -2.5, -96.0, 5.0, 96.0, green)
  box(pen, -19.0, -120.0, 38.0, 32.0, "#fffdf4", corner: 5.0)
  lettering(pen, "BUS", 0.0, -110.0, 13.0, color: green)
  lettering(pen, "STOP", 0.0, -97.0, 10.0, color: green)
}
