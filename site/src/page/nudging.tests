// A sponge that's moved a little in his basket stays there.
import test_tabs { wait }
import ../cast
import ../tabs { canvas, choose_by_keys, chosen, move_to, open_page, open_phone }
import ../vector { xy }

with test_tabs

const all_three = "0.9 kg, and his knees are straight."

test "a lower sponge that's slid 30 pixels toward its neighbor stays in the basket, and stays dry" {
  set_time_limit(2m)
  (from, way, grain) =
    each((cast.on_lower_left, 30.0, "Medium"), (cast.on_lower_right, -30.0, "Coarse"))
  tab = open_page()
  tab.resize(1280, 800)
  wait(1s)
  move_to(tab, from)
  tab.pointer_down()
  for step in 1..=3 {
    move_to(tab, from + xy(way * F64(step) / 3.0, 0.0))
    wait(111ms)
  }

  tab.pointer_up()
  wait(4s)
  expect tabs.donkey_carries(tab) == all_three and chosen(tab) == "{grain} sponge, 0.3 kg: dry"
}

test "on a phone, a finger that slips on a lower sponge leaves it in the basket" {
  set_time_limit(2m)
  tab = open_phone()
  wait(1s)
  box = tab.bounding_box(canvas)
  tab.finger_down(canvas, 236.0 - box.x, 380.0 - box.y)
  tab.finger_move(canvas, 248.0 - box.x, 380.0 - box.y)
  wait(200ms)
  expect tabs.donkey_carries(tab).starts_with("0.6 kg")
  tab.finger_up()
  wait(4s)
  expect tabs.donkey_carries(tab) == all_three
}

test "a lower sponge that an arrow key nudges stays in the basket" {
  set_time_limit(2m)
  tab = open_page()
  tab.resize(1280, 800)
  tab.set_frame_rate(20)
  choose_by_keys(tab, cast.lower_left)
  tab.key_down("ArrowRight")
  wait(100ms)
  tab.key_up("ArrowRight")
  wait(200ms)
  expect tabs.donkey_carries(tab).starts_with("0.6 kg")
  tab.press("space")
  wait(4s)
  expect tabs.donkey_carries(tab) == all_three
}
