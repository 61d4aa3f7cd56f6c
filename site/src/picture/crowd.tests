import ../rules/days { Day }
import ../rules/monday
import ../rules/plays { Turn, played_until_noon }

test "people walk to their places in the queue, in its order" {
  var morning = Morning(monday.setup())
  var crowd = Crowd(morning)
  morning.pass_time()
  crowd.follow(morning, 0.1)
  expect crowd.walkers[:maud].is_walking

  crowd.follow(morning, 10.0)
  expect [Who.wren, :lomax, :posy, :maud].map(who => crowd.walkers[who].at.x)
    == [152.0, 197.0, 242.0, 287.0]
  expect crowd.walkers[:alfie].at == post_of(:alfie) and not crowd.walkers[:maud].is_walking
}

test "a click finds the nearest person, and nobody on bare cobbles" {
  var morning = Morning(monday.setup())
  morning.pass_time()
  var crowd = Crowd(morning)
  crowd.follow(morning, 10.0)
  expect crowd.person_near(point(268.0, 280.0)) == Who.maud
  expect crowd.person_near(point(260.0, 280.0)) == Who.posy
  expect crowd.person_near(point(330.0, 560.0)) is none
}

test "the longest queue that can be dealt fits on the pavement" {
  expect place_in_queue(Who.all.size - 2).x < street.width - 20.0
}

// Points on someone as they're drawn, from their hat down to the corners of their name tag.
fn spots_on(who: Who, feet: Point, place: Int?) -> List<Point> {
  line = if place is some(number) and number % 2 == 1 { 36.0 } else { 15.0 }
  end = 3.2 * F64(who.title.size) + 5.0
  var spots: List<Point> = [point(0.0, -84.0), point(0.0, -58.0), point(0.0, -2.0)]
  for x in [-12.0, 12.0] { spots.extend([point(x, -70.0), point(x, -30.0)]) }
  for x in [-end, 0.0, end] { spots.extend([point(x, line - 8.0), point(x, line + 8.0)]) }
  spots.map(spot => feet + spot)
}

test "a click on any part of someone, or of their name tag, finds them" (
  day: Day,
  turns: List<Turn>,
) {
  morning = played_until_noon(day, turns)
  var crowd = Crowd(morning)
  crowd.follow(morning, 10.0)
  for who, walker in crowd.walkers {
    for spot in spots_on(who, walker.at, morning.square.queue.people.find(who)) {
      expect crowd.person_near(spot) == who
    }
  }
}
