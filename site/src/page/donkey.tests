// What the page tells of the donkey's load and his trips.
import test_tabs { wait }
import ../cast
import ../tabs { chosen, donkey_carries, drag_mouse, open_page }
import ../vector { xy }

with test_tabs

test "the donkey's load follows what's put on him and taken off" {
  tab = open_page()
  expect donkey_carries(tab) == "0.9 kg, and his knees are straight."
  drag_mouse(tab, cast.on_load, xy(1085.0, 160.0))
  expect donkey_carries(tab) == "0.6 kg, and his knees are straight."
  expect chosen(tab) == "Fine sponge, 0.3 kg: dry"
  tab.pointer_up()
  wait(1500ms)
  expect donkey_carries(tab) == "0.9 kg, and his knees are straight."
}

test "the page tells of all three sponges in every frame of a trip to the river" {
  set_time_limit(2m)
  tab = open_page()
  tab.click("To the river!")
  var tenths = 9
  for _ in 0..130 {
    wait(100ms)
    now = donkey_carries(tab).cut(' ').0.replace(".", "").to_int() else panic("no weight")
    expect tenths - 1 <= now <= tenths + 3
    tenths = now
  }

  expect tenths > 30
}

test "the donkey goes to the river once, however often he's asked, and comes back heavy" {
  set_time_limit(2m)
  tab = open_page()
  tab.click("To the river!")
  wait(8s)
  expect tab.is_disabled("To the river!")
  tab.press("r")
  wait(9s)
  expect tab.is_enabled("To the river!") and donkey_carries(tab).ends_with("bent.")
}
