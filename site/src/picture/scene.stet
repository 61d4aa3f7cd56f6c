// The whole picture of the square.
import ../rules/cast { Who }
import ../rules/morning { Morning }
import ../words/roles { known_role }
import ./crowd { Crowd, Walker }
import ./figure { draw_figure }
import ./looks
import ./market { Prop, draw_cobbles, draw_pigeons, draw_prop }
import ./pen { Pen, box, cream, lettering, placed, width_of }
import ./point { point }
import ./street { draw_street }

type Thing = prop(Prop) | person(Who) | clerk

pub fn draw_scene(pen: Pen, morning: Morning, crowd: Crowd, seconds: F64) {
  draw_street(pen, F64(morning.square.minute), seconds)
  draw_cobbles(pen)
  draw_pigeons(pen, seconds)
  for (_, thing) in from_back_to_front(crowd) {
    match thing {
      :prop(prop) => draw_prop(pen, prop, seconds)
      :person(who) =>
        draw_walker(pen, crowd.walkers[who], looks.look_of(who), morning.square.queue.has(who))
      :clerk => draw_walker(pen, crowd.clerk, looks.clerk, false)
    }
  }

  for who, walker in crowd.walkers {
    // Names in the queue take turns on two lines, since they're wider than their owners.
    is_lower = morning.square.queue.people.find(who) is some(place) and place % 2 == 1
    placed(
      pen,
      walker.at + point(0.0, if is_lower { 35.0 } else { 14.0 }),
      () => draw_name(pen, who.title, known_role(morning, who).color),
    )
  }

  placed(pen, crowd.clerk.at + point(0.0, 14.0), () => draw_name(pen, "You", cream))
}

fn from_back_to_front(crowd: Crowd) -> List<(F64, Thing)> {
  var things = Prop.all.map(prop => (prop.y, Thing.prop(prop)))
  for who, walker in crowd.walkers { things.push((walker.at.y, :person(who))) }
  things.push((crowd.clerk.at.y, :clerk))
  things.sorted_by(((y, _)) => y)
}

fn draw_walker(pen: Pen, walker: Walker, look: looks.Look, is_worried: Bool) {
  placed(pen, walker.at, () => draw_figure(pen, look, walker.pose(is_worried)))
}

fn draw_name(pen: Pen, name: Str, color: Str) {
  across = width_of(pen, name, 12.5) + 10.0
  box(pen, -across / 2.0, -9.0, across, 18.0, color, edge: 0.8, corner: 4.0)
  lettering(pen, name, 0.0, 0.5, 12.5)
}
