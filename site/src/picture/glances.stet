// Shows decisions as they're made: a bubble over whoever thought again, and a line to each person
// whom they weighed.
import browser
import ../rules/cast { Who }
import ../rules/grounds { SeenStep, Step }
import ../rules/notebook { Note }
import ../rules/record { Decision }
import ../rules/square { Square }
import ./crowd { Crowd }
import ./figure { to_head }
import ./pen { Pen, blue, disc, green, ink, lettering, line, placed, red, shape }
import ./point { Point, point }

const lifetime = 2.4

data Glance { decision: Decision, age: F64 = 0.0 }

pub type Glances { showing: List<Glance> = [], decisions_seen: Int = 0 }

pub fn Glances.new() -> Glances { Glances {} }

pub fn Glances.follow(edit self, square: Square, seconds: F64) {
  for edit glance in @showing { glance.age += seconds }
  @showing.retain(glance => glance.age < lifetime)
  for decision in square.record[@decisions_seen..] {
    // Minutes that were skipped aren't shown, and nor is a look round at nothing.
    is_recent = decision.minute >= square.minute - 2
    is_notable = decision.step is not none or not decision.grounds.sightings.is_empty()
    if not is_recent or not is_notable { continue }
    @showing.retain(glance => glance.decision.who() != decision.who())
    @showing.push(Glance { decision })
  }

  @decisions_seen = square.record.size
}

pub fn Glances.draw(self, pen: Pen, crowd: Crowd) {
  for glance in @showing {
    decision = glance.decision
    placed(pen, Point {}, opacity: (lifetime - glance.age) * 1.5, () => {
      for seen in decision.grounds.sightings {
        if decision.step is some(step) and (seen.step == :joined) == (step == :joined) {
          draw_sight_line(pen, crowd, decision.who(), seen.who, seen.step)
        }
      }

      above = crowd.walkers[decision.who()].at + point(16.0, -96.0)
      placed(
        pen,
        above,
        () => draw_bubble(pen, decision.step),
        scale: min(0.4 + glance.age * 5.0, 1.0),
      )
    })
  }
}

// A line to everyone whom the person in the note can see.
pub fn draw_field_of_view(pen: Pen, crowd: Crowd, note: Note) {
  for other in note.can_see {
    step = note.grounds.sightings.first_where(seen => seen.who == other)?.step
    draw_sight_line(pen, crowd, note.grounds.who, other, step)
  }
}

table color_of(step: SeenStep?) -> Str {
  some(:joined)                  => red
  some(:left) or some(:spoke_up) => green
  none                           => blue
}

// A dotted arc over the hats, from the watcher to a ring round the face that they're watching.
fn draw_sight_line(pen: Pen, crowd: Crowd, watcher: Who, watched: Who, step: SeenStep?) {
  (eye, face) = (crowd.walkers[watcher].at + to_head, crowd.walkers[watched].at + to_head)
  top = (eye + face) * 0.5 + point(0.0, -50.0 - eye.distance_to(face) * 0.22)
  (from, to) = (eye.toward(top, 16.0), face.toward(top, 19.0))
  arc = "M{from.x} {from.y} Q{top.x} {top.y} {to.x} {to.y}"
  ring = "M{face.x - 19.0} {face.y} a19 19 0 1 0 38 0 a19 19 0 1 0 -38 0"
  line(pen, arc + ring, color: "rgb(255 253 244 / 0.85)", width: 6.0)
  line(pen, ring, color: color_of(step), width: 2.6)
  pen.set_line_dash([1.0, 6.0])
  line(pen, arc, color: color_of(step), width: 3.4)
  pen.set_line_dash(List<F64>())
}

fn draw_bubble(pen: Pen, step: Step?) {
  shape(pen, "M-9 9 a13 13 0 1 1 6 3.6 l-9 5 Z", "#fffdf4")
  match step {
    some(:joined) => lettering(pen, "!", 0.0, 1.0, 20.0, color: red)
    some(:left) => line(pen, "M-6 0 l4 5 l8 -10", color: green, width: 3.0)
    none => for x in [-6.0, 0.0, 6.0] { disc(pen, x, 0.0, 1.7, ink, edge: 0.0) }
  }
}
