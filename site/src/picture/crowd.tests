import ../rules/days { Address }
import ../rules/monday
import ../rules/players { opening }
import ../rules/plays { Turn, played_until_noon }

test "people walk to their places in the queue, in its order" {
  var morning = Morning(monday.setup())
  var crowd = Crowd(morning)
  morning.pass_time()
  crowd.follow(morning, 0.1)
  expect crowd.walkers[:maud].is_walking

  crowd.follow(morning, 10.0)
  expect [Who.wren, :lomax, :posy, :maud].map(who => crowd.walkers[who].at.x)
    == [152.0, 197.0, 242.0, 287.0]
  expect crowd.walkers[:alfie].at == post_of(:alfie) and not crowd.walkers[:maud].is_walking
}

test "a click finds the nearest person, and nobody on bare cobbles" {
  morning = opening(monday.setup())
  var crowd = Crowd(morning)
  crowd.follow(morning, 10.0)
  expect crowd.person_near(point(268.0, 280.0)) == Who.maud
  expect crowd.person_near(point(260.0, 280.0)) == Who.posy
  expect crowd.person_near(point(330.0, 560.0)) is none
}

test "the longest queue that can be dealt fits on the pavement" {
  expect place_in_queue(Who.all.size - 2).x < street.width - 20.0
}

// The corners of someone's name tag as it's drawn, top left and bottom right.
fn tag_of(who: Who, crowd: Crowd, morning: Morning) -> (Point, Point) {
  is_lower = morning.square.queue.people.find(who) is some(place) and place % 2 == 1
  middle = crowd.walkers[who].at + point(0.0, if is_lower { 36.0 } else { 15.0 })
  corner = point(3.2 * F64(who.title.size) + 5.0, 8.0)
  (middle - corner, middle + corner)
}

test "a click on any part of someone, or of their name tag, finds them" (
  address: Address,
  turns: List<Turn>,
) {
  morning = played_until_noon(address, turns)
  var crowd = Crowd(morning)
  crowd.follow(morning, 10.0)
  for who, walker in crowd.walkers {
    (first, last) = tag_of(who, crowd, morning)
    for x in [first.x, walker.at.x, last.x] {
      for y in [first.y, last.y] { expect crowd.person_near(point(x, y)) == who }
    }

    for x in [-12.0, 0.0, 12.0] {
      for y in [-84.0, -70.0, -58.0, -30.0, -2.0] {
        // A tag can cover the edge of a neighbour's hat.
        spot = walker.at + point(x, y)
        covering = crowd.walkers.keys().first_where(other => {
          (from, to) = tag_of(other, crowd, morning)
          from.x <= spot.x <= to.x and from.y <= spot.y <= to.y
        })

        expect crowd.person_near(spot) == (covering else who)
      }
    }
  }
}
