test "the others close up in the same order when someone leaves the middle" {
  var queue = Queue()
  for who in [Who.posy, :maud, :tom, :alfie] { queue.join(who) }
  queue.leave(:maud)
  expect queue.people == [:posy, :tom, :alfie]
}

test "someone who comes back goes to the end" {
  var queue = Queue()
  for who in [Who.posy, :maud, :tom] { queue.join(who) }
  queue.leave(:posy)
  queue.join(:posy)
  expect queue.people == [:maud, :tom, :posy]
}
