// The salt, as it's played on the page.
import test_tabs { BrowserTab, TestColor, css, wait }
import ../camera
import ../land { Pool }
import ../tabs {
  canvas, chosen, color_at, donkey_carries, drag, expect_columns_to_add_up, figure, move_to,
  on_tree, open_page, open_phone, top_of_basket,
}
import ../vector { xy }

with test_tabs

fn is_sacking(color: TestColor) -> Bool { (color.r, color.g, color.b) == (185, 155, 110) }
fn is_white(color: TestColor) -> Bool { min(color.r, min(color.g, color.b)) > 250 }

fn stars(tab: BrowserTab) -> List<Text> { tab.texts(css(".found strong")) }

fn swap_sponges_for_sacks(tab: BrowserTab) {
  for from in [top_of_basket, xy(1028.0, 362.0), xy(1142.0, 362.0)] {
    drag(tab, from, xy(from.x - 900.0, 100.0))
    tab.pointer_up()
  }

  for i, x in [1028.0, 1142.0] {
    drag(tab, on_tree[i], xy(x, 340.0))
    tab.pointer_up()
  }

  wait(1s)
}

// How many points along a line under his basket, as he kneels, have a speck on them.
fn specks_in_river(tab: BrowserTab) -> Int {
  List.filled_by(60, i => xy(1280.0 + 4.0 * F64(i), 648.0)).count(at => is_white(color_at(tab, at)))
}

test "he takes both sacks to the river, where they're seen to melt, and that can be undone" {
  set_time_limit(5m)
  tab = open_page()
  swap_sponges_for_sacks(tab)
  expect donkey_carries(tab) == "4.2 kg, and his knees are bent."

  // The basket's floor is at 428 now, and will be at 392.
  expect is_sacking(color_at(tab, xy(1028.0, 428.0 - 58.0)))
  tab.click("To the river!")
  wait(7s)
  expect specks_in_river(tab) > 2
  wait(10s)
  expect donkey_carries(tab) == "0.2 kg, and his knees are straight."
  expect chosen(tab) == "Salt sack, 0.1 kg: empty" and stars(tab) == ["Melt the salt"]
  expect figure(tab, :sacks, :salt) == 0 and figure(tab, :river, :salt) == 4000
  expect not is_sacking(color_at(tab, xy(1028.0, 392.0 - 58.0)))

  tab.click("Start again")
  wait(400ms)
  expect figure(tab, :sacks, :salt) == 4000 and figure(tab, :river, :salt) == 0
  tab.click("Undo")
  wait(400ms)
  expect figure(tab, :sacks, :salt) == 0 and figure(tab, :river, :salt) == 4000
  expect chosen(tab) == "Salt sack, 0.1 kg: empty"

  // The sponge on the peg has dripped blue water into the bowl.
  tab.resize(390, 760)
  wait(400ms)
  expect figure(tab, :bowl, :blue) > 0
  expect_columns_to_add_up(tab)
  expect not tab.overflows_horizontally(css("html"))
  expect tab.bounding_box(css(".census table")).width <= tab.bounding_box(css(".census")).width
}

test "a sack in the bowl melts until the water's too salty, and emptying it salts the river" {
  set_time_limit(2m)
  tab = open_page()
  tab.click("Wring")
  wait(3s)
  drag(tab, on_tree[0], xy(1000.0, 100.0))
  for y in [100.0, 640.0] {
    move_to(tab, xy(Pool.bowl.middle(), y))
    wait(1500ms)
  }

  wait(1s)
  (water, salt) = (figure(tab, :bowl, :water), figure(tab, :bowl, :salt))
  expect water > 1000 and (4 * salt - water).abs() <= 4 and stars(tab).has("Too salty to melt")

  move_to(tab, xy(1100.0, 520.0))
  wait(1500ms)
  tab.pointer_up()
  tab.click("Empty the bowl")
  wait(400ms)
  expect (figure(tab, :river, :salt) - salt).abs() <= 1 and figure(tab, :bowl, :salt) == 0
  expect_columns_to_add_up(tab)
}

test "on a phone, a finger can take both sacks from the tree to his basket" {
  set_time_limit(2m)
  tab = open_phone()
  for sack in 0..2 {
    if tab.is_visible("Look right") { tab.tap("Look right") }
    wait(1s)
    view = camera.Camera { ..tabs.view_of(tab), focus: land.scene_width }
    [from, to] = [on_tree[sack], xy(1085.0, 200.0 - 40.0 * F64(sack))].map(at => {
      (at - view.origin()) * view.scale()
    }) else panic("two points")

    tab.finger_down(canvas, from.x, from.y)
    tab.finger_move(canvas, to.x, to.y)
    wait(1500ms)
    tab.finger_up()
    wait(1s)
  }

  expect donkey_carries(tab).starts_with("5.1 kg")
}

test "on a phone, the keys alone can take both sacks to his basket" {
  set_time_limit(2m)
  tab = open_phone()
  tab.focus(canvas)
  for _ in 0..7 { tab.press("n") }
  for time in [1200ms, 1500ms] {
    tab.press("n")
    for (key, held) in [("up", 300ms), ("left", time)] {
      tab.key_down(key)
      wait(held)
      tab.key_up(key)
    }

    wait(700ms)
    tab.press("space")
    wait(1s)
  }

  expect donkey_carries(tab).starts_with("5.1 kg")
}

test "there's nothing to fill at first, or after he's taken the sponges to the river" {
  set_time_limit(2m)
  tab = open_page()
  expect tab.is_disabled("Fill the sacks") and tab.has_text(css(".fable"), "Fill the sacks")
  tab.click("To the river!")
  wait(17s)
  expect tab.is_enabled("To the river!") and tab.is_disabled("Fill the sacks")
}

// Sends him, and waits until he's home.
fn make_trip(tab: BrowserTab) {
  tab.press("r")
  expect tab.is_disabled("To the river!")
  while tab.is_disabled("To the river!") {
    expect tab.is_disabled("Fill the sacks")
    wait(500ms)
  }
}

test "once he's home the sacks can be filled in his basket, and he can melt them again" {
  set_time_limit(5m)
  tab = open_page()
  swap_sponges_for_sacks(tab)
  make_trip(tab)
  expect donkey_carries(tab) == "0.2 kg, and his knees are straight."
  expect chosen(tab) == "Salt sack, 0.1 kg: empty"

  tab.click("Fill the sacks")
  wait(2s)
  expect donkey_carries(tab) == "4.2 kg, and his knees are bent."
  expect chosen(tab) == "Salt sack, 2.1 kg: 100% full of salt" and stars(tab) == ["Melt the salt"]
  expect figure(tab, :sacks, :salt) == 4000 and figure(tab, :river, :salt) == 0
  expect tab.is_disabled("Fill the sacks") and tab.count("Undo") == 0
  for x in [1028.0, 1142.0] { expect is_sacking(color_at(tab, xy(x, 428.0 - 58.0))) }

  make_trip(tab)
  expect donkey_carries(tab).starts_with("0.2 kg") and figure(tab, :river, :salt) == 4000
}

test "a sack that's been dipped and hung up again is filled on its peg" {
  set_time_limit(2m)
  tab = open_page()
  drag(tab, on_tree[0], xy(1514.0, 680.0))
  wait(1s)
  move_to(tab, xy(1514.0, 190.0))
  wait(1500ms)
  tab.pointer_up()
  wait(2s)
  expect 35 < tabs.percent_full(tab) < 65

  tab.click("Fill the sacks")
  wait(2s)
  for x in [1514.0, 1622.0] {
    expect chosen(tab) == "Salt sack, 2.1 kg: 100% full of salt"
    expect List
      .filled_by(8, i => xy(x, 180.0 + 5.0 * F64(i)))
      .any(at => is_sacking(color_at(tab, at)))
    tab.press("n")
  }
}

fn water_and_dye(tab: BrowserTab) -> List<List<Int>> {
  tabs.census(tab).map(line => [line[0], line[2], line[3], line[4]])
}

test "filling the sacks leaves the bowl as green and as full as it was" {
  set_time_limit(5m)
  tab = open_page()
  tab.click("Wring")
  wait(2s)
  drag(tab, tabs.on_peg, xy(Pool.yellow.middle(), 645.0))
  tab.press("s")
  wait(3s)
  move_to(tab, xy(Pool.bowl.middle(), 500.0))
  wait(1500ms)
  tab.press("w")
  wait(1s)
  move_to(tab, xy(Pool.yellow.middle(), 280.0))
  wait(1500ms)
  tab.pointer_up()
  drag(tab, on_tree[0], xy(1514.0, 680.0))
  wait(5s)
  move_to(tab, xy(1100.0, 530.0))
  wait(1500ms)
  tab.pointer_up()
  wait(1s)
  expect chosen(tab) == "Salt sack, 0.1 kg: empty"

  in_bowl = xy(Pool.bowl.middle() + 30.0, 684.0)
  (figures, color, earned) = (water_and_dye(tab), color_at(tab, in_bowl), stars(tab))
  expect color.g > color.r + 50 and color.g > color.b + 30 and earned.has("Make green")
  tab.click("Fill the sacks")
  wait(2s)
  expect chosen(tab) == "Salt sack, 2.1 kg: 100% full of salt"
  expect (water_and_dye(tab), color_at(tab, in_bowl), stars(tab)) == (figures, color, earned)
}

// The keys dip the first sack in the river, and are still holding it in the air.
fn dip_by_keys(tab: BrowserTab) {
  tab.focus(canvas)
  for _ in 0..8 { tab.press("n") }
  for (key, held) in [("down", 1500ms), ("up", 1s)] {
    tab.key_down(key)
    wait(held)
    tab.key_up(key)
  }

  expect tabs.percent_full(tab) < 95
}

test "on a phone, every button can be read and tapped, and Tab and Enter fill the sacks too" {
  set_time_limit(2m)
  tab = open_phone()
  dip_by_keys(tab)
  expect not tab.overflows_horizontally(css("html"))
  expect not tab.overflows_horizontally(css(".toolbar button"))
  boxes = tab.bounding_boxes(css(".toolbar button"))
  expect boxes.size == 7
  for box in boxes {
    expect box.width >= 32.0 and box.height >= 40.0
    expect box.x >= 0.0 and box.x + box.width <= 390.0 and box.y + box.height <= 760.0
  }

  if each(false, true) {
    tab.tap("Fill the sacks")
  } else {
    for _ in 0..8 {
      if not tab.is_focused("Fill the sacks") { tab.press("tab") }
    }

    tab.press("enter")
  }

  wait(400ms)
  expect chosen(tab) == "Salt sack, 2.1 kg: 100% full of salt"
}

test "a second finger can fill the sack that the first is holding" {
  set_time_limit(2m)
  tab = open_phone()
  tab.tap("Look right")
  wait(1s)
  view = camera.Camera { ..tabs.view_of(tab), focus: land.scene_width }
  for i, y in [on_tree[0].y, 680.0, 400.0] {
    at = (xy(on_tree[0].x, y) - view.origin()) * view.scale()
    if i == 0 { tab.finger_down(canvas, at.x, at.y) } else { tab.finger_move(canvas, at.x, at.y) }
    if i > 0 { wait(1500ms) }
  }

  expect tabs.percent_full(tab) < 95
  tab.finger_down("Fill the sacks", 20.0, 20.0, finger: 2)
  tab.finger_up(finger: 2)
  wait(400ms)
  expect chosen(tab) == "Salt sack, 2.1 kg: 100% full of salt" and tab.count(css(".grabbing")) == 1
}
