import test_tabs
import ../helpers { name_button, step_outside, talk }

with test_tabs

test "the names give away nothing about anyone who hasn't been asked" {
  tab = step_outside()
  names = ["Miss Wren", "Posy", "Alfie", "Aunt Maud"]
  for asked, role in ["Wants the bus", "Had a fright", "Knows better", "Only copies"] {
    for name in names[asked..] {
      expect tab.attribute(name_button(name), "aria-description") == "Not asked yet"
    }

    talk(tab, names[asked])
    expect tab.attribute(name_button(names[asked]), "aria-description") == role
  }
}
