// An address that was sent to a friend has to go on giving the same town.
import crc { crc32 }
import ./days { last_day, setup_for }
import ./evidence { Scrap }
import ./morning { Setup }

fn scrap_name(scrap: Scrap) -> Text {
  match scrap {
    :ticket => "ticket"
    :hunch(hunch) => hunch.name
    :scare(rumour) => "saw {rumour.name}"
    :explanation(rumour) => "explains {rumour.name}"
  }
}

// All that there is to a town, with its people in the order in which they think.
fn described(setup: Setup) -> List<Text> {
  people = setup.parts.map((who, part) => {
    watched = part.can_see.map(other => other.name).join(" ")
    "{who.name} at {part.arrives_at}, {scrap_name(part.scrap)}, sees [{watched}]"
  })

  ["{setup.turns} turns, till {setup.till}"] + people
}

// If this test or the next fails, then a change to the dealer, the weights, the hints or std's
// generator has given an old address a new town.
test "Tuesday is the town that it has always been" {
  expect described(setup_for(2)) == [
    "5 turns, till 2",
    "tom at 0, ticket, sees []",
    "tubb at 2, ticket, sees []",
    "dobbs at 6, saw telegram, sees []",
    "alfie at 0, explains telegram, sees [gudgeon]",
    "thrale at 0, tea_leaves, sees [tubb tom]",
    "plum at 0, flood, sees [thrale dobbs tom maud]",
    "maud at 0, auditor, sees [thrale plum]",
    "okafor at 15, cousin, sees [maud tubb]",
    "gudgeon at 0, vault, sees [maud okafor dobbs]",
    "wren at 22, interest, sees [dobbs thrale]",
    "posy at 25, grandfather, sees [maud]",
    "quill at 28, pillars, sees [maud]",
    "lomax at 0, cat, sees [okafor maud grimes]",
    "grimes at 0, calendar, sees [quill maud]",
  ]
}

test "every address gives the town that it has always given" {
  set_time_limit(5m)
  var checksums = List.filled(last_day / 1000 + 1, u32(0))
  for day in 1..=last_day {
    checksums[day / 1000] = crc32(checksums[day / 1000], described(setup_for(day)).join("\n"))
  }

  // There is one for each thousand days.
  expect checksums.map(checksum => checksum.hex(8)) == [
    "9fdb1f6c", "39ede319", "4ff18230", "7fa45591", "293c54ce", "11bcd2c4", "49edd003", "7cd0d4c8",
    "924c6c7e", "cd83ca2a",
  ]
}
