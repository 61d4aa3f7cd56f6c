import test_tabs { BrowserTab, css, wait }
import ../helpers { bowls, bus, open_page, read_paper, step_outside, talk }

with test_tabs

fn stars_shown(tab: BrowserTab) -> List<Text> { tab.texts(css("nav small")) }

test "the best outcome is kept through a worse try and a reload" {
  tab = step_outside()
  talk(tab, "Miss Wren")
  talk(tab, "Aunt Maud", words: bus)
  read_paper(tab)
  expect stars_shown(tab) == ["★☆", "☆☆", "☆☆", "☆☆", "☆☆"]

  tab.click("Try this morning again")
  tab.click("Skip ahead")
  read_paper(tab)
  tab.reload()
  expect stars_shown(tab)[0] == "★☆"

  tab.click("Skip ahead")
  talk(tab, "Alfie")
  talk(tab, "Posy", words: bowls)
  read_paper(tab)
  tab.click("On to Tuesday")
  expect stars_shown(tab) == ["★★", "☆☆", "☆☆", "☆☆", "☆☆"]
  expect tab.address() == "/?day=2" and tab.is_visible("The bus is late again")
}

test "the sound starts off, and a morning plays through with it on" {
  tab = open_page()
  expect tab.attribute("Sound", "aria-pressed") == "false"
  tab.click("Sound")
  wait(20s)
  read_paper(tab)
  expect tab.attribute("Sound", "aria-pressed") == "true"
    and tab.is_visible("Run on the Savings Bank")
}
