import test_tabs { wait }
import ../tabs { canvas, color_at, open_page }
import ../vector { xy }

with test_tabs

test "a very wide window has no piece of an old picture beside the scenery" {
  tab = open_page()
  tab.resize(1920, 380)
  wait(500ms)
  expect tab.color_at(canvas, 100.0, 100.0).a == 0
}

// A wrong frame is soon painted over, so its traces can be found only where the scenery ends.
test "whatever size the window was before, nothing is painted beyond the scenery" {
  tab = open_page()
  for (width, height) in [(390, 760), (1600, 900), (844, 390), (2560, 700)] {
    tab.resize(width, height)
    tab.resize(2400, 400)
    for x in [far_left - 300.0, far_left - 20.0, far_right + 20.0, far_right + 300.0] {
      for y in [150.0, 450.0, 750.0] { expect color_at(tab, xy(x, y)).a == 0 }
    }

    expect color_at(tab, xy(far_left + 20.0, 450.0)).a == 255
  }
}
