// The Fill the sacks button.
import test_tabs { BrowserTab, css, wait }
import ../camera
import ../cast
import ../land { Pool }
import ../tabs {
  canvas, chosen, color_at, dip_by_keys, donkey_carries, drag_mouse, figure, is_sacking, move_to,
  open_page, open_phone, stars, swap_sponges_for_sacks,
}
import ../vector { xy }

with test_tabs

test "there's nothing to fill at first, or after he's taken the sponges to the river" {
  set_time_limit(2m)
  tab = open_page()
  expect tab.is_disabled("Fill the sacks") and tab.has_text(css(".fable"), "Fill the sacks")
  tab.click("To the river!")
  wait(17s)
  expect tab.is_enabled("To the river!") and tab.is_disabled("Fill the sacks")
}

// Sends him, and waits until he's home.
fn make_trip(tab: BrowserTab) {
  tab.press("r")
  expect tab.is_disabled("To the river!")
  while tab.is_disabled("To the river!") {
    expect tab.is_disabled("Fill the sacks")
    wait(500ms)
  }
}

test "once he's home the sacks can be filled in his basket, and he can melt them again" {
  set_time_limit(5m)
  tab = open_page()
  swap_sponges_for_sacks(tab)
  make_trip(tab)
  expect donkey_carries(tab) == "0.2 kg, and his knees are straight."
  expect chosen(tab) == "Salt sack, 0.1 kg: empty"

  tab.click("Fill the sacks")
  wait(2s)
  expect donkey_carries(tab) == "4.2 kg, and his knees are bent."
  expect chosen(tab) == "Salt sack, 2.1 kg: 100% full of salt" and stars(tab) == ["Melt the salt"]
  expect figure(tab, :sacks, :salt) == 4000 and figure(tab, :river, :salt) == 0
  expect tab.is_disabled("Fill the sacks") and tab.count("Undo") == 0
  for x in [1028.0, 1142.0] { expect is_sacking(color_at(tab, xy(x, 428.0 - 58.0))) }

  make_trip(tab)
  expect donkey_carries(tab).starts_with("0.2 kg") and figure(tab, :river, :salt) == 4000
}

test "a sack that's been dipped and hung up again is filled on its peg" {
  set_time_limit(2m)
  tab = open_page()
  drag_mouse(tab, cast.on_tree[0], xy(1514.0, 680.0))
  wait(1s)
  move_to(tab, xy(1514.0, 190.0))
  wait(1500ms)
  tab.pointer_up()
  wait(2s)
  expect 35 < tabs.percent_full(tab) < 65

  tab.click("Fill the sacks")
  wait(2s)
  for x in [1514.0, 1622.0] {
    expect chosen(tab) == "Salt sack, 2.1 kg: 100% full of salt"
    expect List
      .filled_by(8, i => xy(x, 180.0 + 5.0 * F64(i)))
      .any(at => is_sacking(color_at(tab, at)))
    tab.press("n")
  }
}

fn water_and_dye(tab: BrowserTab) -> List<List<Int>> {
  tabs.census(tab).map(line => [line[0], line[2], line[3], line[4]])
}

test "filling the sacks leaves the bowl as green and as full as it was" {
  set_time_limit(5m)
  tab = open_page()
  tab.click("Wring")
  wait(2s)
  drag_mouse(tab, cast.on_peg, xy(Pool.yellow.middle(), 645.0))
  tab.press("s")
  wait(3s)
  move_to(tab, xy(Pool.bowl.middle(), 500.0))
  wait(1500ms)
  tab.press("w")
  wait(1s)
  move_to(tab, xy(Pool.yellow.middle(), 280.0))
  wait(1500ms)
  tab.pointer_up()
  drag_mouse(tab, cast.on_tree[0], xy(1514.0, 680.0))
  wait(5s)
  move_to(tab, xy(1100.0, 530.0))
  wait(1500ms)
  tab.pointer_up()
  wait(1s)
  expect chosen(tab) == "Salt sack, 0.1 kg: empty"

  in_bowl = xy(Pool.bowl.middle() + 30.0, 684.0)
  (figures, color, earned) = (water_and_dye(tab), color_at(tab, in_bowl), stars(tab))
  expect color.g > color.r + 50 and color.g > color.b + 30 and earned.has("Make green")
  tab.click("Fill the sacks")
  wait(2s)
  expect chosen(tab) == "Salt sack, 2.1 kg: 100% full of salt"
  expect (water_and_dye(tab), color_at(tab, in_bowl), stars(tab)) == (figures, color, earned)
}

test "on a phone, a tap fills the sacks, and so do Tab and Enter" {
  set_time_limit(2m)
  tab = open_phone()
  dip_by_keys(tab)
  if each(false, true) {
    tab.tap("Fill the sacks")
  } else {
    for _ in 0..8 {
      if not tab.is_focused("Fill the sacks") { tab.press("tab") }
    }

    tab.press("enter")
  }

  wait(400ms)
  expect chosen(tab) == "Salt sack, 2.1 kg: 100% full of salt"
}

test "a second finger can fill the sack that the first is holding" {
  set_time_limit(2m)
  tab = open_phone()
  tab.tap("Look right")
  wait(1s)
  view = camera.Camera { ..tabs.view_of(tab), focus: land.scene_width }
  for i, y in [cast.on_tree[0].y, 680.0, 400.0] {
    at = (xy(cast.on_tree[0].x, y) - view.origin()) * view.scale()
    if i == 0 { tab.finger_down(canvas, at.x, at.y) } else { tab.finger_move(canvas, at.x, at.y) }
    if i > 0 { wait(1500ms) }
  }

  expect tabs.percent_full(tab) < 95
  tab.finger_down("Fill the sacks", 20.0, 20.0, finger: 2)
  tab.finger_up(finger: 2)
  wait(400ms)
  expect chosen(tab) == "Salt sack, 2.1 kg: 100% full of salt" and tab.count(css(".grabbing")) == 1
}
