import ./evidence { Hunch }

const aunt_queuing = Sighting { who: :maud, step: :joined }

test "one respected aunt outweighs a doubt that the paper boy doesn't" {
  doubter = Grounds { who: :crumb, scrap: :hunch(:vault) }
  expect Grounds { ..doubter, sightings: [aunt_queuing] }.balance() == 1
  expect Grounds { ..doubter, sightings: [Sighting { who: :alfie, step: :joined }] }.balance() == -2
}

test "a tie keeps someone out of the queue" {
  alfie = Sighting { who: :alfie, step: :joined }
  expect not Grounds { who: :crumb, scrap: :hunch(:brass), sightings: [alfie] }.favour_queuing()
  expect Grounds { who: :crumb, scrap: :hunch(:nothing), sightings: [alfie] }.favour_queuing()
}

test "anyone who is seen to give up counts one against" {
  sightings: List<Sighting> = [aunt_queuing, Sighting { who: :okafor, step: :left }]
  expect Grounds { who: :crumb, scrap: :hunch(:brass), sightings }.balance() == 2
}

test "a hunch never sends anyone to an empty pavement" (who: Who, hunch: Hunch) {
  expect not Grounds { who, scrap: :hunch(hunch) }.favour_queuing()
}

test "an explanation calms the person who had the scare, and alarms anyone else" {
  heard: List<Word> = [:fact(:explanation(:suitcase))]
  expect Grounds { who: :crumb, scrap: :scare(:suitcase), heard }.balance() == -3
  expect Grounds { who: :crumb, scrap: :scare(:sacks), heard }.balance() == 5
  expect Grounds { who: :crumb, scrap: :hunch(:nothing), heard }.balance() == 1
  expect Grounds { who: :crumb, scrap: :explanation(:suitcase), heard }.balance() == -6
}

test "the announcement soothes the trusting and worries the wary" {
  expect Grounds { who: :crumb, scrap: :hunch(:nothing), heard: [:announcement] }.balance() == -1
  expect Grounds { who: :maud, scrap: :hunch(:nothing), heard: [:announcement] }.balance() == 1
}

test "a passenger waits whatever the clerk says" (who: Who, heard: List<Word>) {
  expect Grounds { who, scrap: :ticket, heard }.favour_queuing()
}
