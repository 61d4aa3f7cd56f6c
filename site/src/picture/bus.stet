// The Number 9, which turns up at noon behind the geese that held it up.
import browser
import ./pen { Pen, box, cream, disc, gold, green, ink, lettering, line, placed, shape }
import ./point { point }

// These count seconds from noon.
const stops_at = 3.0
pub const boards_at = 4.0
const leaves_at = 5.0

const stop = 190.0
const lane = 386.0

pub fn draw_arrival(pen: Pen, seconds: F64) {
  for i in 0..3 {
    waddle = (seconds * 16.0 + F64(i) * 2.0).sin()
    at = point(190.0 + seconds * 130.0 - F64(i) * 44.0, lane + 6.0 - waddle.abs() * 2.0)
    placed(pen, at, () => draw_goose(pen, waddle))
  }

  has_passengers = seconds >= boards_at
  placed(pen, point(distance_along(seconds), lane), () => draw_bus(pen, has_passengers))
}

// It brakes to the stop, and then pulls away no faster than a goose.
fn distance_along(seconds: F64) -> F64 {
  if seconds < stops_at {
    return stop - 42.0 * (stops_at - seconds) * (stops_at - seconds)
  }

  driving = max(seconds - leaves_at, 0.0)
  stop + 130.0 * (driving - min(driving, 1.0) + min(driving, 1.0) * min(driving, 1.0) / 2.0)
}

fn draw_bus(pen: Pen, has_passengers: Bool) {
  shape(pen, "M-150 -60 v-52 q0 -18 18 -18 H92 q16 0 20 18 l8 52 Z", cream)
  shape(pen, "M-150 -66 H146 q12 0 12 12 v38 H-150 Z", green)
  for i in 0..6 {
    left = F64(i) * 41.0 - 138.0
    box(pen, left, -114.0, 34.0, 38.0, "#bcd6d6", corner: 4.0)
    if i == 5 or (has_passengers and i is 1 | 3) {
      shape(pen, "M{left + 5.0} -77 q1 -11 8 -12 a8 8 0 1 1 8 0 q7 1 8 12 Z", "#5f7475", edge: 0.0)
    }
  }

  box(pen, 70.0, -148.0, 26.0, 18.0, ink, corner: 3.0)
  lettering(pen, "9", 83.0, -138.0, 16.0, color: cream)
  lettering(pen, "DITHERING & DISTRICT", -8.0, -48.0, 13.0, color: gold)
  disc(pen, 154.0, -52.0, 6.0, gold)
  for x in [-98.0, 108.0] {
    disc(pen, x, -17.0, 19.0, ink)
    disc(pen, x, -17.0, 8.0, cream)
  }
}

fn draw_goose(pen: Pen, waddle: F64) {
  line(pen, "M0 -9 L{waddle * 4.0} 0 M0 -9 L{-waddle * 4.0} 0", color: "#d9822b", width: 2.0)
  shape(pen, "M16 -37 l8 3 l-8 2 Z", "#e8963a", edge: 0.8)
  shape(
    pen,
    "M-18 -22 q12 4 25 0 q2 -6 1 -13 a4.5 4.5 0 0 1 9 0 q-3 4 -2 14 q1 13 -15 13 q-14 0 -18 -14 Z",
    "white",
    edge: 1.1,
  )
  disc(pen, 13.0, -35.5, 0.9, ink, edge: 0.0)
}
