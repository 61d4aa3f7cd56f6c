// Market days, on the page.
import test_tabs { css }
import ../helpers {
  approach, current_morning, follow_lesson, queue, read_paper, speak_up, step_outside, talk, tally,
}
import ../rules/advice { advice_for }
import ../rules/cast { Who }
import ../rules/days { Market, setup_for_market }
import ../rules/evidence { Rumour }
import ../rules/morning { Morning }
import ../rules/players { follow_advice, opening }
import ../words/dialogue { fact_line }
import ../words/lines { subject, truth }

with test_tabs

// The fright that had no witness, and whoever had it.
fn lone_fright(morning: Morning) -> (Who, Rumour) {
  parts = morning.square.parts
  for who, part in parts {
    :scare(rumour) = part.scrap else continue
    if not parts.any((_, other) => other.scrap == :explanation(rumour)) { return (who, rumour) }
  }

  panic("a market day has one")
}

test "a market day keeps its town through a reload, and waiting is a run" {
  set_time_limit(120s)
  market = each(1, 500, 999)
  town = opening(setup_for_market(market)).square.queue.people.map(who => "{who.title}")
  tab = step_outside(address: "/?market={market}")
  expect queue(tab) == town and current_morning(tab) == ["Market day No. {market}"]
  tab.reload()
  tab.click("Skip ahead")
  expect queue(tab) == town and tab.count(css(".roster li")) == 20
  expect tally(tab)[..2] == ["11.25", "7"] and tally(tab)[3] == "3"

  read_paper(tab)
  expect tab.texts(css(".paper h2")) == ["Run on the Savings Bank"]
  expect tab.texts(css(".dateline span"))[0].equals_no_case_ascii("Market day No. {market}")
  (who, rumour) = lone_fright(opening(setup_for_market(market)))
  expect tab.has_text(
    css(".story"),
    "{who.title} took fright at {subject(rumour)}. {truth(rumour)}, though nobody in the square could have said so.",
  )
}

test "following the hints on a market day has someone speak up, and gets a star" {
  set_time_limit(3m)
  market = each(1, 500, 999)
  tab = step_outside(address: "/?market={market}")
  var morning = opening(setup_for_market(market))
  while morning.turns_left() > 0 and advice_for(morning).person() is some(who) {
    tab.click("Ask the head cashier for a hint")
    expect tab.has_text(css(".counsel"), who.title)
    is_request = tab.has_text(css(".counsel"), "Ask {who.title} to speak up for the bank.")
    follow_advice(edit morning)
    talk(tab, who.title, words: match morning.deeds.last() {
      _ if is_request => speak_up
      some(:talk(_, some(fact))) => fact_line(fact)
      _ => "Good morning, then."
    })
  }

  read_paper(tab)
  expect tab.texts(css(".paper h2")) is ["Savings Bank Stands Firm"] | ["Bus Late"]
  expect tab.has_text(css(".story"), "spoke up for the bank")
}

test "whoever had the fright with no witness says so, and their card remembers it" {
  (who, _) = lone_fright(opening(setup_for_market(1)))
  tab = step_outside(address: "/?market=1")
  approach(tab, who.title)
  expect tab.has_text(css("blockquote"), "Nobody else in this square was there to see it.")
  tab.click("“Good morning, then.”")
  expect tab.has_text(css(".sight"), "Says that nobody else here saw it.")
}

test "the paper's turns have somebody speak up, and get two stars that no weekday is given" {
  set_time_limit(4m)
  tab = step_outside(address: "/?market={each(1, 3, 500, 999)}")
  read_paper(tab)
  follow_lesson(tab)
  expect tab.texts(css(".paper h2")) == ["Bus Late"]
  expect tab.has_text(css(".story"), "spoke up for the bank, which helped to move")
  tab.click("Wednesday")
  expect tab.texts(css("nav small")) == ["☆☆", "☆☆", "☆☆", "☆☆", "☆☆"]
}
