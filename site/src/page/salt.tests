// Melting the salt.
import test_tabs { BrowserTab, TestColor, css, wait }
import ../cast
import ../land { Pool }
import ../tabs {
  chosen, color_at, donkey_carries, drag_mouse, expect_columns_to_add_up, figure, is_sacking,
  move_to, open_page, stars, swap_sponges_for_sacks,
}
import ../vector { xy }

with test_tabs

fn is_white(color: TestColor) -> Bool { min(color.r, min(color.g, color.b)) > 250 }

// How many points along a line under his basket, as he kneels, have a speck on them.
fn specks_in_river(tab: BrowserTab) -> Int {
  List.filled_by(60, i => xy(1280.0 + 4.0 * F64(i), 648.0)).count(at => is_white(color_at(tab, at)))
}

test "he takes both sacks to the river, where they're seen to melt, and that can be undone" {
  set_time_limit(5m)
  tab = open_page()
  swap_sponges_for_sacks(tab)
  expect donkey_carries(tab) == "4.2 kg, and his knees are bent."

  // The basket's floor is at 428 now, and will be at 392.
  expect is_sacking(color_at(tab, xy(1028.0, 428.0 - 58.0)))
  tab.click("To the river!")
  wait(7s)
  expect specks_in_river(tab) > 2
  wait(10s)
  expect donkey_carries(tab) == "0.2 kg, and his knees are straight."
  expect chosen(tab) == "Salt sack, 0.1 kg: empty" and stars(tab) == ["Melt the salt"]
  expect figure(tab, :sacks, :salt) == 0 and figure(tab, :river, :salt) == 4000
  expect not is_sacking(color_at(tab, xy(1028.0, 392.0 - 58.0)))

  tab.click("Start again")
  wait(400ms)
  expect figure(tab, :sacks, :salt) == 4000 and figure(tab, :river, :salt) == 0
  tab.click("Undo")
  wait(400ms)
  expect figure(tab, :sacks, :salt) == 0 and figure(tab, :river, :salt) == 4000
  expect chosen(tab) == "Salt sack, 0.1 kg: empty"

  // The sponge on the peg has dripped blue water into the bowl.
  tab.resize(390, 760)
  wait(400ms)
  expect figure(tab, :bowl, :blue) > 0
  expect_columns_to_add_up(tab)
  expect not tab.overflows_horizontally(css("html"))
  expect tab.bounding_box(css(".census table")).width <= tab.bounding_box(css(".census")).width
}

test "a sack in the bowl melts until the water's too salty, and emptying it salts the river" {
  set_time_limit(2m)
  tab = open_page()
  tab.click("Wring")
  wait(3s)
  drag_mouse(tab, cast.on_tree[0], xy(1000.0, 100.0))
  for y in [100.0, 640.0] {
    move_to(tab, xy(Pool.bowl.middle(), y))
    wait(1500ms)
  }

  wait(1s)
  (water, salt) = (figure(tab, :bowl, :water), figure(tab, :bowl, :salt))
  expect water > 1000 and (4 * salt - water).abs() <= 4 and stars(tab).has("Too salty to melt")

  move_to(tab, xy(1100.0, 520.0))
  wait(1500ms)
  tab.pointer_up()
  tab.click("Empty the bowl")
  wait(400ms)
  expect (figure(tab, :river, :salt) - salt).abs() <= 1 and figure(tab, :bowl, :salt) == 0
  expect_columns_to_add_up(tab)
}
