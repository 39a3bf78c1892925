// Squeezing and wringing, by the buttons or by the keys.
import test_tabs { css, wait }
import ../cast
import ../land { Pool }
import ../tabs {
  bowl_floor, choose_by_keys, chosen, color_at, drag_mouse, is_dry_sponge, move_to, open_page,
  percent_full,
}
import ../vector { xy }

with test_tabs

test "one click on Squeeze sends the blue water into the bowl, which can then be emptied" {
  tab = open_page()
  expect chosen(tab) == "Medium sponge, 1.5 kg: 80% full of blue water"
  tab.click("Squeeze")
  wait(3s)
  expect 20 < percent_full(tab) < 40
  expect color_at(tab, bowl_floor).r < 90
  tab.click("Empty the bowl")
  wait(200ms)
  expect color_at(tab, bowl_floor).r > 240 and tab.is_disabled("Empty the bowl")
}

test "a sponge that's dunked in yellow and wrung over the blue makes green" {
  set_time_limit(2m)
  tab = open_page()
  tab.click("Wring")
  wait(2s)
  drag_mouse(tab, cast.on_stack, xy(Pool.yellow.middle(), 645.0))
  tab.press("s")
  wait(3s)
  expect chosen(tab).starts_with("Coarse") and chosen(tab).ends_with("yellow water")
  move_to(tab, xy(Pool.bowl.middle(), 500.0))
  wait(1s)
  tab.press("w")
  wait(3s)
  expect percent_full(tab) < 12
  green = color_at(tab, bowl_floor)
  expect green.g > green.r + 50 and green.g > green.b + 30
}

test "a grip lasts while its button is down, even if the pointer slides off" {
  tab = open_page()
  tab.hover("Wring")
  tab.pointer_down()
  move_to(tab, xy(400.0, 200.0))
  wait(2s)
  expect tab.count(css(".gripping")) == 1
  tab.pointer_up()
  wait(200ms)
  expect tab.count(css(".gripping")) == 0
}

test "Enter on Squeeze squeezes for a moment" {
  tab = open_page()
  tab.press_in("Squeeze", "enter")
  wait(1s)
  expect tab.count(css(".gripping")) == 1
  wait(1s)
  expect tab.count(css(".gripping")) == 0 and percent_full(tab) < 40
}

test "a right click on Squeeze squeezes nothing" {
  tab = open_page()
  tab.right_click("Squeeze")
  wait(1s)
  expect tab.count(css(".gripping")) == 0 and percent_full(tab) > 75
}

test "S and W grip for as long as they're held" {
  (key, label) = each(("s", "Squeeze"), ("w", "Wring"))
  tab = open_page()
  tab.key_down(key)
  wait(2s)
  expect tab.attribute(css(".gripping"), "aria-label") == label
  tab.key_up(key)
  wait(200ms)
  expect tab.count(css(".gripping")) == 0
}

// On a Mac, S comes up as "ß" while Option is down, and isn't heard at all while Command is. A test
// can't rename a key, so these leave it down, which is the same to the page.
test "a squeeze ends if S is let go under Option" {
  tab = open_page()
  tab.key_down("s")
  wait(1500ms)
  tab.press("alt")
  wait(200ms)
  expect tab.count(css(".gripping")) == 0
}

test "no held key goes on working after a modifier that could hide its release" {
  modifier = each("alt", "meta")
  tab = open_page()
  choose_by_keys(tab, cast.top_of_stack)
  for key in ["s", "w", "up"] { tab.key_down(key) }
  wait(300ms)
  tab.press(modifier)
  wait(2s)
  expect tab.count(css(".gripping")) == 0

  // The hand has stopped, about 110 pixels up.
  expect is_dry_sponge(color_at(tab, cast.on_stack - xy(0.0, 110.0)))
}

test "the gauge fills with the chosen sponge" {
  tab = open_page()
  (gauge, water) = (css(".gauge"), css(".gauge > div"))
  inside = tab.bounding_box(gauge).height - 4.0
  expect (tab.bounding_box(water).height / inside).is_near(0.8, 0.02)
  tab.press("n")
  expect tab.attribute(water, "style") is some(style) and style.contains("height: 0%")
}
