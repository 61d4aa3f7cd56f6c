import ../rules/grounds { Sighting }

const aunt_and_baker: List<Sighting> = [
  Sighting { who: :crumb, step: :joined },
  Sighting { who: :maud, step: :joined },
  Sighting { who: :plum, step: :left },
]

test "a copier names only those who are still in the queue" {
  grounds = Grounds { who: :alfie, scrap: :hunch(:nothing), sightings: aunt_and_baker }
  expect testimony(Note { grounds, can_see: [], lead: none })
    == "Wotcher! I know nothing whatever about it. Still, Mr Crumb and Aunt Maud wouldn't queue for nothing."
}

test "someone who had a fright names the witness" {
  grounds = Grounds { who: :alfie, scrap: :scare(:tears) }
  expect testimony(Note { grounds, can_see: [], lead: :tom })
    .ends_with("Ask Old Tom, who was there too.")
}

test "the reply says whether the word worked, and if not then why" {
  told = Grounds { who: :alfie, scrap: :hunch(:nothing), heard: [:fact(:late_bus)] }
  expect reply(told, :late_bus, true).starts_with("Is that all?")
  expect reply(told, :late_bus, false) == "I'm glad to hear it."
  expect reply(Grounds { ..told, sightings: aunt_and_baker }, :late_bus, true)
    .ends_with("Aunt Maud hasn't budged.")
  expect reply(Grounds { ..told, scrap: :scare(:sacks) }, :late_bus, true)
    .ends_with("explain the sacks.")
  expect reply(told, :explanation(:sacks), true).starts_with("What's all this about the sacks?")
}

test "someone whose fright had no witness says so, and nobody else does" {
  alone = "Nobody else in this square was there to see it."
  (scrap, lead, says_so) = each<(Scrap, Who?, Bool)>(
    (Scrap.scare(:tears), none, true),
    (Scrap.scare(:tears), some(Who.tom), false),
    (Scrap.explanation(:tears), none, false),
  )
  note = Note { grounds: Grounds { who: :alfie, scrap }, can_see: [], lead }
  expect testimony(note).ends_with(alone) == says_so
}
