import ./days { Address }
import ./evidence { Scrap, Word }
import ./plays { Turn, played_until_noon }
import ./square { Part }

test "the paper's figures are those that a plain count gives" (
  address: Address,
  turns: List<Turn>,
) {
  square = played_until_noon(address, turns).square
  var depositors = Set<Who>(), with_hunches = Set<Who>(), counts = List<Peak>()
  for decision in square.record {
    who = decision.grounds.who
    scrap = square.parts[who].scrap
    if decision.step == :left { _ = depositors.swap_remove(who) }
    if decision.step == :joined and scrap != :ticket { depositors.add(who) }
    if decision.step == :joined and scrap is :hunch(_) { with_hunches.add(who) }
    counts.retain(count => count.minute <= decision.minute)
    counts.push(Peak { depositors: depositors.size, minute: decision.minute + 1 })
  }

  most = counts.map(count => count.depositors).max()
  expect counts.first_where(count => count.depositors == most) == peak(square)
  expect copiers(square) == with_hunches
  expect Set.of(square.depositors()) == depositors
}

fn followers_of(square: Square, leader: Who) -> Set<Who> {
  Set.of(
    influences(square, :joined)
      .filter(link => link.cause is :move(seen) and square.record[seen].who() == leader)
      .map(link => square.record[link.move].who())
  )
}

test "nobody was more copied than the person whom the paper names" (
  address: Address,
  turns: List<Turn>,
) {
  square = played_until_noon(address, turns).square
  named = largest_following(square) else panic("somebody is copied on every morning")
  expect Set.of(named.followers) == followers_of(square, named.leader)
  for other in square.present() {
    expect (followers_of(square, other).size, other.respect)
      <= (named.followers.size, named.leader.respect)
  }
}

test "one coming and another going in the same minute make no new peak" {
  expect peak(played_until_noon(:day(2994), [:announce]).square)
    == Peak { depositors: 13, minute: 26 }
}

// In a dealt town people seldom come and go in the same minute, so these towns are drawn freely.
test "the peak is the highest count that the clock stopped on, and the first time that it did" (
  people: List<(Who, Scrap, Set<Who>)>,
  minutes: List<List<(Who, Word)>>,
) {
  var square =
    Square(Map.of(people, ((who, scrap, seen)) => (who, Part { scrap, can_see: seen.keys() })))
  var shown: List<Peak> = [Peak { depositors: 0, minute: 0 }]
  for words in minutes {
    for (who, word) in words { square.tell(who, word) }
    square.pass_minute()
    shown.push(Peak { depositors: square.depositors().size, minute: square.minute })
  }

  most = shown.map(count => count.depositors).max()
  expect shown.first_where(count => count.depositors == most) == peak(square)
}
