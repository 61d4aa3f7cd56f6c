// The guards against a press that was meant for a button that has just gone.
//
// - A late press on Skip ahead. When the clock stops by itself that button goes, and another may
//   slide into its place, so for a moment no turn can be spent.
// - A double click on "Have a word". The replies appear under the pointer, so they ignore the
//   second half.
// - A double click on Never mind. Stet drops the second half, but it would still take the focus.

// How long a press may still be on its way.
const reaction_time = 500ms

pub type StrayPress = late_press | second_never_mind

// Only one is due at a time. No conversation can begin until a late press has had its time, and
// after Never mind the clock pauses for as long before its first minute.
var on_its_way: StrayPress? = none

pub live is_late_press_due = @on_its_way == StrayPress.late_press

pub action look_out_for(press: StrayPress) {
  restart if running

  @on_its_way = press
  await sleep(reaction_time)
  @on_its_way = none
}

// Handles a click on a button that may have appeared between the halves of a double click.
pub fn unless_double_click(event: PointerEvent, press: fn()) {
  if not is_second_half(event) { press() }
}

// Handles the mouse going down anywhere on the page.
pub fn keep_focus(event: PointerEvent) {
  if is_second_half(event) and @on_its_way == StrayPress.second_never_mind {
    event.prevent_default()
  }
}

fn is_second_half(event: PointerEvent) -> Bool { event.click_count > 1 }
