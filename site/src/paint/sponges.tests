import test_tabs { wait }
import ../cast
import ../land { Pool }
import ../tabs { color_at, drag_mouse, move_to, open_page }
import ../vector { xy }

with test_tabs

test "a sponge is painted wet only where the water has reached" {
  tab = open_page()
  drag_mouse(tab, cast.on_stack, xy(Pool.blue.middle(), 578.0))
  move_to(tab, xy(Pool.blue.middle(), 450.0))
  wait(500ms)
  (top, bottom) = (color_at(tab, xy(478.0, 425.0)), color_at(tab, xy(478.0, 472.0)))
  expect bottom.b - bottom.r > top.b - top.r + 25
  other = color_at(tab, xy(924.0, 547.0))
  expect other.r > other.b + 50
}

test "a full sponge on the grass is painted lower than a dry one, and wider at its foot" {
  set_time_limit(2m)
  tab = open_page()
  drag_mouse(tab, cast.on_peg, xy(Pool.blue.middle(), 650.0))
  tab.press("s")
  wait(4s)
  move_to(tab, xy(1100.0, 520.0))
  wait(2s)
  tab.pointer_up()
  wait(3s)

  // A dry one is 66 pixels high and 110 wide.
  is_blue = List
    .filled_by(200, x => color_at(tab, xy(1000.0 + F64(x), 567.0)))
    .map(color => color.b > color.g + 30)
  left = is_blue.find(true) else panic("no blue sponge")
  right = is_blue.find_last_where(it => it) else panic("no blue sponge")
  expect right - left > 114
  (top, above) = (
    color_at(tab, xy(1000.0 + F64(left + 30), 525.0)),
    color_at(tab, xy(1000.0 + F64(left + 30), 517.0)),
  )
  expect top.b > top.g + 30 and above.b < above.g
}
