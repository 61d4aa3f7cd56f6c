import test_tabs { BrowserTab, css, wait }
import ../helpers { bus, click_square, name_button, step_outside, talk, tally }

with test_tabs

const aunts_coat = "7b4a8c"
const tubbs_coat = "8fa66b"

// The color at a point of the square, which is drawn 1000 units wide.
fn color_at(tab: BrowserTab, x: F64, y: F64) -> Text {
  scale = tab.bounding_box(css("#square")).width / 1000.0
  color = tab.color_at(css("#square"), x * scale, y * scale)
  "{color.r.hex(2)}{color.g.hex(2)}{color.b.hex(2)}"
}

// The coat of whoever stands at a place in the queue, counting from zero.
fn coat_at(tab: BrowserTab, place: Int) -> Text {
  color_at(tab, 152.0 + 45.0 * F64(place) + 11.5, 286.0)
}

// The places near the front of the queue that have a red ring under the chin.
fn ringed_places(tab: BrowserTab) -> List<Int> {
  [0, 1, 2, 3, 4, 5].filter(place => color_at(tab, 152.0 + 45.0 * F64(place), 281.0) == "b5382a")
}

test "the picture shows the aunt leave her place, and Mrs Tubb close up into it" {
  tab = step_outside()
  wait(6s)
  expect coat_at(tab, 3) == aunts_coat and coat_at(tab, 5) == tubbs_coat
  talk(tab, "Miss Wren")
  talk(tab, "Aunt Maud", words: bus)
  wait(6s)
  expect coat_at(tab, 3) == tubbs_coat and color_at(tab, 342.0, 560.0) == aunts_coat
}

test "with less motion, people are in their places at once" {
  tab = step_outside()
  tab.set_reduced_motion(true)
  wait(500ms)
  expect coat_at(tab, 3) == aunts_coat and coat_at(tab, 5) == tubbs_coat
}

test "once someone has been asked, a ring marks each face that they can see, and no other" {
  tab = step_outside()
  tab.click(name_button("Aunt Maud"))
  wait(6s)
  expect ringed_places(tab) == []
  talk(tab, "Aunt Maud")
  wait(6s)
  expect ringed_places(tab) == [0, 2]
}

test "a click on the aunt's name tag, or on her hat, picks her" {
  tab = step_outside()
  click_square(tab, 287.0, each(356.0, 232.0))
  expect tab.texts(css("#card h2")) == ["Aunt Maud"]
}

test "a click on someone in the picture shows their card, which gives nothing away" {
  tab = step_outside()
  click_square(tab, 287.0, 280.0)
  expect tab.texts(css("#card hgroup > *"))
    == ["Aunt Maud", "everybody's aunt · counts for 4", "Not asked yet"]
  expect tab.count(css(".scales")) == 0 and tally(tab)[1] == "5"
  click_square(tab, 330.0, 560.0)
  expect tab.count(css("#card")) == 0
}
