import test_tabs { css }
import ../helpers { approach, open_page, step_outside, tally }
import ../rules/cast { Who }
import ../rules/evidence { Hunch, Rumour, Scrap, Word }
import ../rules/grounds { Sighting }
import ../words/phrases { signed }

test "the handbook gives the weights that people really go by" with test_tabs {
  tab = open_page()
  tab.click("Rules")
  handbook = tab.texts(css("dialog p, dialog dd, dialog li")).join(" ")
  hunches = Hunch.all.map(hunch => Int(Scrap.hunch(hunch).weight())).sorted()
  queuers = Who.all.map(who => Int(Sighting { who, step: :joined }.weight())).sorted()
  expect handbook.contains("a hunch ({signed(hunches[hunches.size - 1])} to {signed(hunches[0])})")
  expect handbook.contains("the queue counts for {queuers[0]} to {queuers[queuers.size - 1]},")
  speakers = Who.all.map(who => -Int(Sighting { who, step: :spoke_up }.weight())).sorted()
  expect handbook.contains(
    "respect, {speakers[0]} to {speakers[speakers.size - 1]}, against queuing"
  )
  for who in Who.all {
    expect handbook.contains("give up counts {-Sighting { who, step: :left }.weight()} against")
    announcement = Word.announcement.weight(who, :hunch(:nothing))
    expect handbook.contains(
      if who.is_wary {
        "and {announcement} for with the wary"
      } else {
        "counts {-announcement} against with the trusting"
      }
    )
    for rumour in Rumour.all {
      (scare, explanation) = (Scrap.scare(rumour), Word.fact(:explanation(rumour)))
      expect handbook.contains("saw something ({signed(scare.weight())})")
      expect handbook.contains("really was ({signed(Scrap.explanation(rumour).weight())})")
      expect handbook.contains("The bus counts {-Word.fact(:late_bus).weight(who, scare)} against")
      expect handbook.contains("An explanation counts {-explanation.weight(who, scare)} against")
      expect handbook.contains(
        "anyone else it counts {explanation.weight(who, :hunch(:nothing))} for"
      )
    }
  }
}

test "the handbook warns that noon doesn't wait for a wave" with test_tabs {
  tab = open_page()
  tab.click("Rules")
  expect tab.has_text(
    css("dialog"),
    "A wave takes minutes to spread, and whoever is still standing there counts.",
  )
}

test "the handbook tells of Never mind, and with whom it works" with test_tabs {
  tab = open_page()
  tab.click("Rules")
  expect tab.has_text(
    css("dialog"),
    "If you've spoken to them before, Never mind or Escape backs out without spending the turn",
  )
}

test "the handbook can be read in the middle of a conversation, which then goes on" with test_tabs {
  tab = step_outside()
  approach(tab, "Posy")
  tab.click("Rules")
  expect tab.texts(css("dialog dt")).size == 5
  tab.press("escape")
  tab.click("“Good morning, then.”")
  expect tab.count(css("dialog")) == 0 and tally(tab)[1] == "4"
}
