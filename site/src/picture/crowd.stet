// Where everyone is on the screen. The rules move people at once, and here they walk there.
import ../rules/cast { Who }
import ../rules/morning { Morning }
import ./figure { Pose }
import ./looks { post_of }
import ./point { Point, point }
import ./street

const walking_speed = 250.0
const front_of_queue = Point { x: 152.0, y: 320.0 }
const queue_spacing = 45.0
const beside_the_bank = Point { x: 56.0, y: 322.0 }

// How far from a figure or its name tag a click still counts.
const reach = 40.0

pub data Walker {
  at: Point,
  gaze: F64 = 0.0,
  walked: F64 = 0.0,
  is_walking: Bool = false,
  is_name_lower: Bool = false,
}

// The middle of their name tag.
pub fn Walker.name_at(self) -> Point {
  @at + point(0.0, if @is_name_lower { 36.0 } else { 15.0 })
}

// How far `spot` is from them, and then from their name tag, which settles a tie because tags are
// drawn on top. A tag's width depends on the font, but a guess will do, since the nearest wins.
fn Walker.gaps_to(self, spot: Point, name: Str) -> (F64, F64) {
  to_figure = spot.distance_to_box(@at + point(0.0, -42.0), 26.0, 84.0)
  to_tag = spot.distance_to_box(@name_at(), 6.4 * F64(name.size) + 10.0, 18.0)
  (min(to_figure, to_tag), to_tag)
}

pub fn Walker.pose(self, is_worried: Bool) -> Pose {
  Pose { gaze: @gaze, stride: if @is_walking { (@walked / 13.0).sin() } else { 0.0 }, is_worried }
}

// Walks toward `goal`, and on arriving turns to look at `sight`.
fn Walker.walk(edit self, goal: Point, sight: Point, seconds: F64) {
  next = @at.toward(goal, walking_speed * seconds)
  @is_walking = next != goal
  looking_at = if @is_walking { goal } else { sight }
  @gaze += (((looking_at.x - @at.x) / 20.0).clamp(-1.0, 1.0) - @gaze) * min(seconds * 10.0, 1.0)
  @walked += @at.distance_to(next)
  @at = next
}

pub data Crowd { walkers: Map<Who, Walker>, clerk: Walker = Walker { at: beside_the_bank } }

pub fn Crowd.new(morning: Morning) -> Crowd {
  Crowd { walkers: Map.of(morning.square.present(), who => (who, Walker { at: post_of(who) })) }
}

pub fn place_in_queue(place: Int) -> Point {
  front_of_queue + point(F64(place) * queue_spacing, 0.0)
}

fn place_of(morning: Morning, who: Who) -> Point {
  morning.square.queue.people.find(who).map(place => place_in_queue(place)) else post_of(who)
}

pub fn Crowd.follow(edit self, morning: Morning, seconds: F64) {
  for who in morning.square.present() {
    sight = if morning.talking_to == who { @clerk.at } else { beside_the_bank }
    edit walker = @walkers.get_or_insert(who, Walker { at: way_in(who) })
    walker.walk(place_of(morning, who), sight, seconds)

    // Names in the queue take turns on two lines, since they're wider than their owners.
    walker.is_name_lower = morning.square.queue.people.find(who) is some(place)
      and place % 2 == 1
      and not walker.is_walking
  }

  if morning.talking_to is some(who) {
    other = place_of(morning, who)
    @clerk.walk(
      other + point(-36.0, if morning.square.queue.has(who) { 118.0 } else { 2.0 }),
      other,
      seconds * 2.0,
    )
  } else {
    @clerk.walk(beside_the_bank, point(street.width, 0.0), seconds * 1.5)
  }
}

// Passersby come in from whichever side is nearer to their post.
fn way_in(who: Who) -> Point {
  point(if post_of(who).x < street.width / 2.0 { -30.0 } else { street.width + 30.0 }, 390.0)
}

pub fn Crowd.person_near(self, spot: Point) -> Who? {
  near = @walkers.map((who, walker) => (who, walker.gaps_to(spot, who.title)))
  near.filter(((_, gaps)) => gaps.0 <= reach).min_by(((_, gaps)) => gaps).map(((who, _)) => who)
}
