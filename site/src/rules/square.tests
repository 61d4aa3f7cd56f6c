import ./evidence { Hunch }

// Posy has had a fright. The aunt can see her, the baker can see the aunt, and Tom can see nobody.
fn small_square() -> Square {
  var parts = Parts()
  parts[:crumb] = Part { scrap: :hunch(:vault), can_see: [:maud] }
  parts[:posy] = Part { scrap: :scare(:suitcase), arrives_at: 2 }
  parts[:maud] = Part { scrap: :hunch(:nothing), can_see: [:posy] }
  parts[:tom] = Part { scrap: :hunch(:nothing) }
  Square(parts)
}

fn pass(edit square: Square, minutes: Int) {
  for _ in 0..minutes { square.pass_minute() }
}

test "a panic spreads one step a minute, and only along lines of sight" {
  var square = small_square()
  pass(edit square, 2)
  expect square.queue.people == []
  pass(edit square, 1)
  expect square.queue.people == [:posy]
  pass(edit square, 1)
  expect square.queue.people == [:posy, :maud]
  pass(edit square, 10)
  expect square.queue.people == [:posy, :maud, :crumb]
}

test "nobody thinks again while nothing changes" {
  var square = small_square()
  pass(edit square, 6)
  decisions = square.record.map(decision => (decision.minute, decision.who()))
  expect decisions == [(0, :crumb), (0, :maud), (0, :tom), (2, :posy), (3, :maud), (4, :crumb)]
  pass(edit square, 30)
  expect square.record.size == 6
}

test "a word makes someone think again, but only the first time that they hear it" {
  var square = small_square()
  pass(edit square, 6)
  for _ in 0..2 {
    square.tell(:tom, :fact(:late_bus))
    pass(edit square, 1)
    expect square.record.size == 7
  }

  expect square.grounds_of(:tom).balance() == -2
}

test "moving the aunt moves whoever was copying her" {
  var square = small_square()
  pass(edit square, 6)
  square.tell(:maud, :fact(:late_bus))
  pass(edit square, 2)
  expect square.queue.people == [:posy]
  expect square.grounds_of(:crumb).sightings == [Sighting { who: :maud, step: :left }]
}

test "someone who leaves and comes back stands at the end, and both moves stay in the record" {
  var square = small_square()
  pass(edit square, 6)
  square.tell(:maud, :fact(:late_bus))
  square.tell(:tom, :announcement)
  pass(edit square, 2)
  expect square.queue.people == [:posy, :tom]
  square.tell(:maud, :announcement)
  square.tell(:maud, :fact(:explanation(:sacks)))
  pass(edit square, 2)
  expect square.queue.people == [:posy, :tom, :maud, :crumb]
  expect square.record.filter(decision => decision.who() == :maud).map(decision => decision.step)
    == [none, Step.joined, Step.left, Step.joined]
}

test "a move that's undone before someone's turn comes gives them nothing to think about" {
  var parts = Parts()
  parts[:posy] = Part { scrap: :ticket }
  parts[:maud] = Part { scrap: :hunch(:nothing), can_see: [:posy] }
  parts[:crumb] = Part { scrap: :hunch(:vault), can_see: [:maud] }
  var square = Square(parts)
  pass(edit square, 1)
  square.tell(:maud, :fact(:late_bus))
  pass(edit square, 1)
  expect square.queue.people == [:posy, :crumb] and square.has_news(:crumb)
  square.tell(:maud, :announcement)
  square.tell(:maud, :fact(:explanation(:sacks)))
  pass(edit square, 3)
  expect square.queue.people == [:posy, :crumb, :maud]
  expect square.record.count(decision => decision.who() == :crumb) == 1
}

test "a passenger stands in the queue, but isn't a depositor" {
  var parts = Parts()
  parts[:wren] = Part { scrap: :ticket }
  parts[:tom] = Part { scrap: :hunch(:nothing), can_see: [:wren] }
  var square = Square(parts)
  pass(edit square, 3)
  expect square.queue.people == [:wren, :tom] and square.depositors() == [:tom]
}

test "in a quiet square, everyone stands where their evidence puts them" (
  parts: List<(Who, Scrap, Set<Who>)>,
  words: List<(Who, Word)>,
) {
  var square =
    Square(Map.of(parts, ((who, scrap, seen)) => (who, Part { scrap, can_see: seen.keys() })))
  for (who, word) in words {
    square.tell(who, word)
    before = square.record.size
    square.pass_minute()
    if square.record.size > before { continue }
    for person in square.present() {
      expect square.queue.has(person) == square.grounds_of(person).favour_queuing()
    }
  }
}

test "a speaker who queues and leaves again has merely given up, and can speak up anew" {
  var square = small_square()
  pass(edit square, 1)
  square.speak_up(:maud)
  pass(edit square, 1)
  expect square.grounds_of(:crumb).balance() == -7

  // Posy arrives, and the aunt follows her in.
  pass(edit square, 3)
  expect square.grounds_of(:crumb).balance() == 1 and not square.can_speak_up(:maud)
  square.tell(:maud, :fact(:late_bus))
  pass(edit square, 2)
  expect square.grounds_of(:crumb).balance() == -4 and square.can_speak_up(:maud)
  square.speak_up(:maud)
  expect square.grounds_of(:crumb).balance() == -7 and square.has_news(:crumb)
}
