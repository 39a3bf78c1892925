import test_tabs { BrowserTab, wait }
import ../cast
import ../tabs { color_at, drag_mouse, move_to, open_page }
import ../vector { xy }

with test_tabs

// The glow is yellow, and the sky is blue. This point is beside the top of the peg.
fn is_peg_over_yellow_glowing(tab: BrowserTab) -> Bool {
  color = color_at(tab, xy(308.0, 277.0))
  color.r > color.b + 40
}

test "a peg glows only once the sponge in the hand is within its reach" {
  tab = open_page()
  drag_mouse(tab, cast.on_stack, xy(294.0, 150.0))
  expect not is_peg_over_yellow_glowing(tab)
  move_to(tab, xy(294.0, 340.0))
  wait(1500ms)
  expect is_peg_over_yellow_glowing(tab)
}
