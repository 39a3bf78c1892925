import test_tabs { BrowserTab, TestColor, wait }
import ../donkey { Donkey }
import ../land
import ../tabs { color_at, donkey_carries, open_page, unload_donkey }
import ../vector { xy }

with test_tabs

// Under water he's still grayer than it is. In the air he's never as green as the hills.
fn is_water(color: TestColor) -> Bool { color.b > color.r + 45 }
fn is_scenery(color: TestColor) -> Bool { is_water(color) or color.g > color.r + 5 }

// The x at which the bank is as deep as `y`.
fn bank_at(y: F64) -> F64 {
  var x = land.Pool.river.left
  while land.ground_at(x) < y { x += 1.0 }
  x
}

// He gets there in about four seconds.
fn three_seconds_after_kneeling(is_loaded: Bool) -> BrowserTab {
  tab = open_page()
  tab.resize(1280, 800)
  if not is_loaded {
    unload_donkey(tab)
    expect donkey_carries(tab).starts_with("0.0 kg")
  }

  tab.press("r")
  wait(7s)
  tab
}

test "when he lies in the river, his tail isn't in the bank or his nose at the picture's edge" {
  set_time_limit(2m)
  tab = three_seconds_after_kneeling(true)
  expect is_scenery(color_at(tab, xy(1660.0, 565.0)))
  expect is_water(color_at(tab, xy(bank_at(703.0) + 5.0, 703.0)))
}

fn where_he_lies() -> F64 {
  var donkey = Donkey {}
  donkey.set_out()
  while donkey.errand != :kneeling { donkey.step() }
  donkey.x
}

// The ground is painted over him, so whatever it hid would show in the water beside it.
test "loaded or not, he lies with his legs under him, and clear of the bank and the edge" {
  set_time_limit(4m)
  (tab, x) = (three_seconds_after_kneeling(each(false, true)), where_he_lies())

  // His tail moves.
  for _ in 0..3 {
    for y in 608..738 by 4 {
      expect is_water(color_at(tab, xy(bank_at(F64(y)) + 3.0, F64(y) - 3.0)))
    }

    wait(500ms)
  }

  // His body reaches from 75 behind the basket's middle to 127 in front of it.
  for y in [708.0, 718.0, 728.0, 736.0] {
    for beyond in [0.0, 10.0, 20.0] {
      expect is_water(color_at(tab, xy(x + 139.0 + beyond, y)))
      behind = xy(x - 81.0 - beyond, y)
      if y < land.ground_at(behind.x) - 3.0 { expect is_water(color_at(tab, behind)) }
    }
  }

  for y in 520..580 by 6 {
    expect is_scenery(color_at(tab, xy(land.scene_width - 40.0, F64(y))))
  }
}

fn is_blanket(color: TestColor) -> Bool { color.r > 150 and color.g < 90 and color.b < 70 }

test "the donkey is painted lower under a heavier load" {
  set_time_limit(2m)
  tab = open_page()
  wait(1s)
  (high, low) = (xy(1060.0, 420.0), xy(1060.0, 474.0))
  expect is_blanket(color_at(tab, high)) and not is_blanket(color_at(tab, low))
  tab.press("r")
  wait(18s)
  expect is_blanket(color_at(tab, low)) and not is_blanket(color_at(tab, high))
}
