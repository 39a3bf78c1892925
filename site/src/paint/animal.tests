import test_tabs { BrowserTab, TestColor, wait }
import ../land
import ../tabs { color_at, donkey_carries, drag, open_page, top_of_basket }
import ../vector { xy }

with test_tabs

// Under water he's still grayer than it is. In the air he's never as green as the hills.
fn is_water(color: TestColor) -> Bool { color.b > color.r + 45 }
fn is_scenery(color: TestColor) -> Bool { is_water(color) or color.g > color.r + 5 }

// The x at which the bank is as deep as `y`.
fn bank_at(y: F64) -> F64 {
  var x = land.Pool.river.left
  while land.ground_at(x) < y { x += 1.0 }
  x
}

// He gets there in about four seconds.
fn three_seconds_after_kneeling(is_loaded: Bool) -> BrowserTab {
  tab = open_page()
  tab.resize(1280, 800)
  if not is_loaded {
    for from in [top_of_basket, xy(1028.0, 362.0), xy(1142.0, 362.0)] {
      drag(tab, from, xy(from.x - 900.0, 100.0))
      tab.pointer_up()
    }

    expect donkey_carries(tab).starts_with("0.0 kg")
  }

  tab.press("r")
  wait(7s)
  tab
}

test "when he lies in the river, his tail isn't in the bank or his nose at the picture's edge" {
  set_time_limit(2m)
  tab = three_seconds_after_kneeling(true)
  expect is_scenery(color_at(tab, xy(1660.0, 565.0)))
  expect is_water(color_at(tab, xy(bank_at(703.0) + 5.0, 703.0)))
}
