// An address that was sent to a friend has to go on giving the same town.
import crc { crc32 }
import ../words/guidance { advice_line }
import ./advice { advice_for }
import ./days { last_day, last_market, setup_for, setup_for_market }
import ./evidence { Scrap }
import ./morning { Setup }
import ./players { opening }
import ./plays { Turn, take_turn }

fn scrap_name(scrap: Scrap) -> Text {
  match scrap {
    :ticket => "ticket"
    :hunch(hunch) => hunch.name
    :scare(rumour) => "saw {rumour.name}"
    :explanation(rumour) => "explains {rumour.name}"
  }
}

// All that there is to a town, with its people in the order in which they think.
fn described(setup: Setup) -> List<Text> {
  people = setup.parts.map((who, part) => {
    watched = part.can_see.map(other => other.name).join(" ")
    "{who.name} at {part.arrives_at}, {scrap_name(part.scrap)}, sees [{watched}]"
  })

  ["{setup.turns} turns, till {setup.till}"] + people
}

test "a day is the same whenever it's played, and differs from the next" {
  expect setup_for(7) == setup_for(7)
  expect setup_for(7) != setup_for(8)
}

// If this test or the next fails, then a change to the dealer, the weights, the hints or std's
// generator has given an old address a new town.
test "Tuesday is the town that it has always been" {
  expect described(setup_for(2)) == [
    "5 turns, till 2",
    "tom at 0, ticket, sees []",
    "tubb at 2, ticket, sees []",
    "dobbs at 6, saw telegram, sees []",
    "alfie at 0, explains telegram, sees [gudgeon]",
    "thrale at 0, tea_leaves, sees [tubb tom]",
    "plum at 0, flood, sees [thrale dobbs tom maud]",
    "maud at 0, auditor, sees [thrale plum]",
    "okafor at 15, cousin, sees [maud tubb]",
    "gudgeon at 0, vault, sees [maud okafor dobbs]",
    "wren at 22, interest, sees [dobbs thrale]",
    "posy at 25, grandfather, sees [maud]",
    "quill at 28, pillars, sees [maud]",
    "lomax at 0, cat, sees [okafor maud grimes]",
    "grimes at 0, calendar, sees [quill maud]",
  ]
}

test "every address gives the town that it has always given" {
  set_time_limit(5m)
  var checksums = List.filled(last_day / 1000 + 1, u32(0))
  for day in 1..=last_day {
    checksums[day / 1000] = crc32(checksums[day / 1000], described(setup_for(day)).join("\n"))
  }

  // There is one for each thousand days.
  expect checksums.map(checksum => checksum.hex(8)) == [
    "9fdb1f6c", "39ede319", "4ff18230", "7fa45591", "293c54ce", "11bcd2c4", "49edd003", "7cd0d4c8",
    "924c6c7e", "cd83ca2a",
  ]
}

test "every market day has a town of its own, and it's the one that it has always had" {
  set_time_limit(3m)
  towns = List.filled_by(last_market, i => described(setup_for_market(i + 1)).join("\n"))
  expect Set.of(towns).size == 999
  expect crc32(0, towns.join("\n")).hex(8) == "3fcd6ece"
}

// Each hint that's given, and then each decision that was made.
fn transcript(setup: Setup, first_turn: Turn) -> List<Text> {
  var morning = opening(setup), hints = List<Text>()
  for turn in 0..setup.turns {
    hints.push(advice_line(advice_for(morning)))
    take_turn(edit morning, if turn == 0 { first_turn } else { :take_hint })
  }

  hints + morning.square.record.map(decision => {
    "{decision.minute} {decision.who().name} {decision.grounds.balance()}"
  })
}

// The checksum was taken before anyone could speak up.
test "if nobody speaks up, the first thousand days play and hint as they always have" {
  set_time_limit(2m)
  var checksum = u32(0)
  for day in 1..=1000 {
    setup = setup_for(day)
    for first_turn in [Turn.take_hint, :announce, :visit(:maud)] {
      checksum = crc32(checksum, transcript(setup, first_turn).join("\n"))
    }
  }

  expect checksum.hex(8) == "e7b5a37c"
}
