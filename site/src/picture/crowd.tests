import ../rules/monday

test "people walk to their places in the queue, in its order" {
  var morning = Morning(monday.setup())
  var crowd = Crowd(morning)
  morning.pass_time()
  crowd.follow(morning, 0.1)
  expect crowd.walkers[:maud].is_walking

  crowd.follow(morning, 10.0)
  expect [Who.wren, :lomax, :posy, :maud].map(who => crowd.walkers[who].at.x)
    == [152.0, 197.0, 242.0, 287.0]
  expect crowd.walkers[:alfie].at == post_of(:alfie) and not crowd.walkers[:maud].is_walking
}

test "a click finds the nearest person, and nobody on bare cobbles" {
  var morning = Morning(monday.setup())
  morning.pass_time()
  var crowd = Crowd(morning)
  crowd.follow(morning, 10.0)
  expect crowd.person_near(point(268.0, 280.0)) == Who.maud
  expect crowd.person_near(point(260.0, 280.0)) == Who.posy
  expect crowd.person_near(point(330.0, 560.0)) is none
}

test "the longest queue that can be dealt fits on the pavement" {
  expect place_in_queue(Who.all.size - 2).x < street.width - 20.0
}
