import test_tabs { BoundingBox, BrowserTab, css, wait }
import ../helpers { announce, bus, click_at, read_paper, spend_turn, step_outside, talk }
import ../picture/point { Point }
import ../rules/cast { Who }
import ../rules/days { Day, setup_for }
import ../rules/players { opening }

with test_tabs

const canvas = "#diagram"

// Where a day's diagram puts someone, moved by `offset`, in pixels from the canvas's corner.
fn spot(tab: BrowserTab, who: Who, offset: Point = Point {}, day: Day = 1) -> Point {
  morning = opening(setup_for(day))
  chart = Chart(morning.square, :joined)
  move =
    morning.square.record.find_where(decision => decision.who() == who and decision.step == :joined)
  (chart.nodes[:move(move else panic("they join on that day"))] + offset)
    * (tab.bounding_box(css(canvas)).width / chart.width)
}

fn click_diagram(tab: BrowserTab, at: Point) { click_at(tab, css(canvas), at.x, at.y) }

fn is_red(tab: BrowserTab, at: Point) -> Bool {
  color = tab.color_at(css(canvas), at.x, at.y)
  color.a > 200 and color.r > 150 and color.g < 90
}

fn has_arrow_into(tab: BrowserTab, who: Who) -> Bool {
  is_red(tab, spot(tab, who, offset: point(-35.0, 0.0)))
}

// An arrow between neighbouring columns passes halfway between its ends.
fn has_arrow(tab: BrowserTab, from: Who, to: Who) -> Bool {
  is_red(tab, (spot(tab, from) + spot(tab, to)) * 0.5)
}

test "the paper lists who joined because of whom" {
  tab = step_outside()
  read_paper(tab)
  expect tab.texts(css("#moves li")) == [
    "11.01 Miss Wren for the bus",
    "11.04 Mr Lomax for the bus",
    "11.09 Posy because of the suitcase",
    "11.10 Aunt Maud because of Miss Wren and Posy",
    "11.11 Mr Crumb because of Aunt Maud",
    "11.15 Mrs Tubb because of Posy",
    "11.16 Mrs Haddock because of Mr Crumb and Mrs Tubb",
    "11.18 Canon Plum because of Aunt Maud",
    "11.19 Miss Lark because of Canon Plum",
    "11.25 Colonel Brace because of Canon Plum and Mr Crumb",
    "11.26 Old Tom because of Colonel Brace",
  ]
  tab.click("Who left because of whom")
  expect tab.is_visible("Nobody left the queue.")
}

test "the diagram draws the real influences, and no others" {
  tab = step_outside()
  read_paper(tab)
  expect [Who.maud, :tubb, :tom].all(who => has_arrow_into(tab, who))
  expect not [Who.wren, :lomax, :posy].any(who => has_arrow_into(tab, who))
  expect has_arrow(tab, :maud, :plum)
    and has_arrow(tab, :plum, :lark)
    and has_arrow(tab, :brace, :tom)
  expect not has_arrow(tab, :lomax, :maud) and not has_arrow(tab, :lark, :tom)
}

test "picking someone in the diagram shows their scales as they were, and fades the rest" {
  tab = step_outside()
  talk(tab, "Miss Wren")
  talk(tab, "Aunt Maud", words: bus)
  read_paper(tab)
  click_diagram(tab, spot(tab, :plum))
  expect tab.texts(css(".mind h3:first-child"))[0] == "Canon Plum, at 11.18"
  expect tab.texts(css(".mind li")) == ["Aunt Maud queuing +4", "Own hunch −3"]
  expect has_arrow(tab, :maud, :plum) and not has_arrow(tab, :plum, :lark)

  tab.click("Who left because of whom")
  expect tab.count(css(".mind")) == 0
  tab.click("11.41 Aunt Maud because of your word about the bus")
  expect tab.texts(css(".mind .against li")) == ["Own hunch −1", "Told of the bus −2"]
}

test "picking a line shows its scales, and picking it again puts them away" {
  tab = step_outside()
  spend_turn(tab, announce)
  read_paper(tab)
  tab.click("Who left because of whom")
  lines = tab.texts(css("#moves li"))
  expect lines == [
    "11.36 Canon Plum because of the announcement",
    "11.36 Miss Lark because of the announcement and Canon Plum",
    "11.36 Colonel Brace because of Canon Plum",
    "11.36 Old Tom because of Colonel Brace",
  ]

  note = "Each arrow is something that was on the scales"
  tab.click(lines[0])
  expect tab.texts(css(".mind li"))
    == ["Aunt Maud queuing +4", "Own hunch −3", "The announcement −1"]
  expect tab.texts(css(".balance")) == ["On balance 0, not enough to queue"]
  expect not tab.has_text(css(".inquiry"), note)
  tab.click(lines[0])
  expect tab.count(css(".mind")) == 0 and tab.has_text(css(".inquiry"), note)
}

test "the scales open under the line or the diagram on a phone, and beside them where there's room" {
  tab = step_outside()
  tab.resize(375, 667)
  read_paper(tab)
  line = "11.26 Old Tom because of Colonel Brace"
  tab.click(line)
  expect tab.bounding_box(css(".mind")).y > tab.bounding_box(line).y

  tab.resize(1024, 667)
  list = tab.bounding_box(css("#moves"))
  expect tab.bounding_box(css(".mind")).x > list.x + list.width

  tab.resize(375, 667)
  click_diagram(tab, spot(tab, :plum))
  expect tab.texts(css(".mind > h3")) == ["Canon Plum, at 11.18"]
  expect tab.bounding_box(css(".mind")).y < tab.bounding_box(css("#moves")).y
}

test "leaving the paper with someone picked starts the next morning cleanly" {
  tab = step_outside()
  read_paper(tab)
  tab.click("11.26 Old Tom because of Colonel Brace")
  tab.click(each("Try this morning again", "On to Tuesday"))
  wait(1s)
  expect tab.count(css(".paper")) == 0 and tab.texts(css("#turns")) == ["5"]
}

test "a click finds the right person when the diagram is zoomed in" {
  tab = step_outside()
  read_paper(tab)
  tab.click("Zoom in")
  wait(1s)
  click_diagram(tab, spot(tab, :crumb))
  expect tab.texts(css(".mind > h3")) == ["Mr Crumb, at 11.11"]
}

test "a click anywhere on Dr Okafor's name shows the scales, and only the buttons zoom" {
  set_time_limit(120s)
  tab = step_outside(address: "/?day=2")
  tab.resize(each(1280, 1024, 1920), 800)
  read_paper(tab)
  width = tab.bounding_box(css(canvas)).width
  for across in [-27.0, 0.0, 27.0] {
    click_diagram(tab, spot(tab, :okafor, offset: point(across, 37.0), day: 2))
    wait(1s)
    expect tab.texts(css(".mind > h3")) == ["Dr Okafor, at 11.16"]
    expect tab.bounding_box(css(canvas)).width == width
    tab.click(css("#moves [aria-pressed=true]"))
  }

  for (button, scale) in [
    ("Zoom in", 2.0), ("Zoom in", 4.0), ("Zoom out", 2.0), ("Show all", 1.0),
  ] {
    tab.click(button)
    wait(1s)
    expect (tab.bounding_box(css(canvas)).width - scale * width).abs() < 1.0
  }
}

fn overlap(one: BoundingBox, other: BoundingBox) -> Bool {
  max(one.x, other.x) < min(one.x + one.width, other.x + other.width)
    and max(one.y, other.y) < min(one.y + one.height, other.y + other.height)
}

// Some morning has a face or a caption in any corner, so the whole canvas has to be clear.
test "no button lies over either diagram, at any width" {
  set_time_limit(120s)
  tab = step_outside()
  talk(tab, "Miss Wren")
  talk(tab, "Aunt Maud", words: bus)
  read_paper(tab)
  for step in Step.all {
    tab.click("Who {step.name} because of whom")
    for width in [320, 375, 600, 860, 861, 1024, 1280, 1920] {
      tab.resize(width, 800)
      diagram = tab.bounding_box(css(canvas))
      expect tab.bounding_boxes(css("button")).filter(button => overlap(button, diagram)) == []
    }
  }
}
