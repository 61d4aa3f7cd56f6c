// Whether the window is too narrow for a column of scales beside the paper's diagram.

// inquiry.css changes its layout at the same width.
const narrow_window = "(max-width: 860px)"

pub var is_narrow = Window.matches_media(narrow_window)

task follow_width {
  loop {
    await Window.wait_for(["resize"])
    @is_narrow = Window.matches_media(narrow_window)
  }
}
