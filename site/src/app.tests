// The page as a whole. Its other tests are in page/, by subject, and those of the picture in
// paint/.
import test_tabs { css, wait }
import ./tabs { bowl_floor, color_at, donkey_carries, expect_columns_to_add_up, open_page }

with test_tabs

test "the first thing to try in README.md goes just as shown" {
  set_time_limit(2m)
  tab = open_page()
  tab.click("Squeeze")
  wait(2s)
  expect tab.is_visible("You did it: Squeeze it out!") and color_at(tab, bowl_floor).r < 90
  tab.click("To the river!")
  expect donkey_carries(tab).starts_with("0.9 kg")
  wait(15s)
  expect tab.is_enabled("To the river!") and donkey_carries(tab).starts_with("3.8 kg")
  expect tab.texts(css(".score")) == ["2 of 12"]
}

test "doing what the hint says earns a star once, and brings the next hint" {
  tab = open_page()
  expect tab.has_text(css(".hint"), "Press Squeeze") and tab.texts(css(".score")) == ["0 of 12"]
  tab.click("Squeeze")
  wait(1s)
  expect tab.is_visible("You did it: Squeeze it out!")
  tab.click("Start again")
  tab.click("Squeeze")
  wait(1s)
  expect tab.has_text(css(".hint"), "Take a big gulp") and tab.texts(css(".score")) == ["1 of 12"]
  expect tab.texts(css(".found strong")) == ["Squeeze it out"]
}

test "the sound starts off, and can be turned on and off while water falls" {
  tab = open_page()
  expect tab.attribute("Sound", "aria-pressed") == "false"
  tab.click("Sound")
  tab.click("Squeeze")
  wait(1500ms)
  expect tab.attribute("Sound", "aria-pressed") == "true"
  tab.click("Sound")
  expect tab.attribute("Sound", "aria-pressed") == "false"
}

test "clicking and typing at random breaks nothing" {
  set_time_limit(2m)
  tab = open_page()
  tab.run_random_steps(40)
  wait(500ms)
  expect_columns_to_add_up(tab)
}
