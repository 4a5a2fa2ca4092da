// Where rings are close together, a press picks the one whose middle is nearest.
import test_tabs { BrowserTab, css, wait }
import ./playing { log, open_game }

with test_tabs

// Unlike `tap`, this fails if the button doesn't have its own middle.
fn tap_middle(tab: BrowserTab, button: Str) {
  box = tab.bounding_box(button)
  tab.finger_down(button, box.width / 2.0, box.height / 2.0)
  tab.finger_up()
}

test "on a small screen, two taps on the middle of a ring snip that ring" {
  set_time_limit(120s)
  (width, height, heap, hook) = each(
    (740, 360, 1, "the silver cup from the penny-farthing"),
    (740, 360, 1, "the copper kettle from the racing bike"),
    (320, 568, 35, "the tyre from the delivery bike"),
  )
  tab = open_game(heap: heap, has_touch: true)
  tab.resize(width, height)
  for _ in 0..2 { tap_middle(tab, "Snip {hook}") }
  wait(2s)
  expect log(tab) == ["Blue snipped {hook}."]
}
