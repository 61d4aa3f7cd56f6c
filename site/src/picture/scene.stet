// The whole picture of the square, and the little that it has to remember between frames.
import ../rules/cast { Who }
import ../rules/morning { Morning }
import ../rules/notebook { note_on }
import ../words/roles { known_role }
import ./bus { boards_at, draw_arrival }
import ./crowd { Crowd, Walker }
import ./figure { draw_figure }
import ./foreground { Prop, draw_cobbles, draw_pigeons, draw_prop }
import ./glances { Glances, draw_field_of_view }
import ./looks { Look, look_of }
import ./pen { Pen, box, cream, gold, green, lettering, oval, placed, shape, width_of }
import ./point { point }
import ./street { draw_street }

const long_enough_to_cross = 10.0

type Thing = prop(Prop) | person(Who) | clerk

pub type Scene {
  pub readonly crowd: Crowd,
  glances: Glances = Glances(),
  seconds: F64 = 0.0,
  clock_minute: F64 = 0.0,
  since_noon: F64 = 0.0,
}

pub fn Scene.new(morning: Morning) -> Scene { Scene { crowd: Crowd(morning) } }

// For someone who has asked for less motion, the scenery keeps still and people arrive at once.
pub fn Scene.follow(edit self, morning: Morning, seconds: F64, is_still: Bool) {
  if not is_still { @seconds += seconds }
  @clock_minute += (F64(morning.square.minute) - @clock_minute) * min(seconds * 8.0, 1.0)
  if morning.is_over() {
    @since_noon = if is_still { boards_at } else { @since_noon + seconds }
  }

  @crowd.follow(morning, if is_still { long_enough_to_cross } else { seconds })
  @glances.follow(morning.square, seconds)
}

pub fn Scene.draw(self, pen: Pen, morning: Morning, chosen: Who?, hovered: Who?) {
  draw_street(pen, @clock_minute, @seconds)
  draw_cobbles(pen)
  draw_pigeons(pen, @seconds)
  if not morning.is_over() {
    if hovered is some(who) { @draw_spotlight(pen, who, cream) }
    if chosen is some(who) { @draw_spotlight(pen, who, gold) }
  }

  @draw_from_back_to_front(pen, morning)
  @draw_names(pen, morning)
  @glances.draw(pen, @crowd)
  if morning.is_over() {
    draw_arrival(pen, @since_noon)
    return
  }

  who = hovered else chosen else return
  if note_on(morning, who) is some(note) { draw_field_of_view(pen, @crowd, note) }
  if chosen is some(pointed_at) { @draw_pointer(pen, pointed_at) }
}

fn Scene.draw_from_back_to_front(self, pen: Pen, morning: Morning) {
  var things = Prop.all.map(prop => (prop.y, Thing.prop(prop)))
  for who, walker in @crowd.walkers {
    if not @has_boarded(morning, who) { things.push((walker.at.y, :person(who))) }
  }

  things.push((@crowd.clerk.at.y, :clerk))
  for (_, thing) in things.sorted_by(((y, _)) => y) {
    match thing {
      :prop(prop) => draw_prop(pen, prop, @seconds)
      :person(who) =>
        draw_walker(pen, @crowd.walkers[who], look_of(who), morning.square.queue.has(who))
      :clerk => draw_walker(pen, @crowd.clerk, looks.clerk, false)
    }
  }
}

fn Scene.has_boarded(self, morning: Morning, who: Who) -> Bool {
  @since_noon >= boards_at and morning.scrap_of(who) == :ticket
}

fn draw_walker(pen: Pen, walker: Walker, look: Look, is_worried: Bool) {
  placed(pen, walker.at, () => draw_figure(pen, look, walker.pose(is_worried)))
}

fn Scene.draw_names(self, pen: Pen, morning: Morning) {
  for who, walker in @crowd.walkers {
    if @has_boarded(morning, who) { continue }
    placed(pen, walker.name_at(), () => draw_name(pen, who.title, known_role(morning, who).color))
    if morning.square.is_speaking_up(who) { placed(pen, walker.at, () => draw_placard(pen)) }
  }

  placed(pen, @crowd.clerk.name_at(), () => draw_name(pen, "You", "white"))
}

fn draw_name(pen: Pen, name: Str, color: Str) {
  across = width_of(pen, name, 12.5) + 10.0
  box(pen, -across / 2.0, -9.0, across, 18.0, color, edge: 0.8, corner: 4.0)
  lettering(pen, name, 0.0, 0.5, 12.5)
}

// Whoever is speaking up holds one in front of them, where it hides none of their neighbours.
fn draw_placard(pen: Pen) {
  box(pen, -26.0, -42.0, 52.0, 28.0, green, corner: 3.0)
  lettering(pen, "BANK IS", 0.0, -33.0, 10.5, color: cream)
  lettering(pen, "SOUND", 0.0, -21.5, 10.5, color: cream)
}

fn Scene.draw_spotlight(self, pen: Pen, who: Who, color: Str) {
  feet = @crowd.walkers[who].at
  oval(pen, feet.x, feet.y - 1.0, 27.0, 9.0, color)
}

fn Scene.draw_pointer(self, pen: Pen, who: Who) {
  above = @crowd.walkers[who].at + point(0.0, -92.0 + (@seconds * 4.0).sin() * 2.5)
  placed(pen, above, () => shape(pen, "M0 0 l-9 -14 h18 Z", gold))
}
