// A narrow screen stacks the plat above the words, and draws it on a smaller sheet.

// The style sheets use the same width.
const narrow = "(max-width: 760px)"

pub var is_narrow = Window.matches_media(narrow)

task follow_window {
  loop {
    await Window.wait_for(["resize"])
    @is_narrow = Window.matches_media(narrow)
  }
}
