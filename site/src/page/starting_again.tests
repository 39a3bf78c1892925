// The Start again button, and its Undo.
import test_tabs { css, wait }
import ../tabs { donkey_carries, open_page, percent_full }

with test_tabs

test "starting again can be undone" {
  tab = open_page()
  tab.click("Wring")
  wait(2s)
  tab.click("Start again")
  expect percent_full(tab) == 80
  tab.click("Undo")
  expect percent_full(tab) < 12
}

test "a double click on Start again can be undone too" {
  tab = open_page()
  tab.click("Wring")
  wait(2s)
  tab.double_click("Start again")
  wait(500ms)
  tab.press("f8")
  tab.press("enter")
  expect percent_full(tab) < 12
}

// In these two, the child's scene is known by its chosen sponge, which is dry.
test "however often Start again is pressed, an Undo brings back the child's own scene" {
  (presses, pause) = each((2, 0s), (4, 200ms), (2, 2s))
  toast = each(".toasts > :first-child button", ".toasts > :last-child button")
  tab = open_page()
  tab.press("n")
  for _ in 0..presses {
    tab.click("Start again")
    wait(pause)
  }

  expect percent_full(tab) > 70
  while tab.count("Undo") > 0 {
    tab.click(css(toast, text: "Undo"))
    expect percent_full(tab) == 0
  }

  expect percent_full(tab) == 0
}

test "an Undo that's been used or dismissed has no say in the next" {
  tab = open_page()
  tab.click("Start again")
  tab.click(each("Undo", "Dismiss"))
  tab.press("n")
  tab.click("Start again")
  tab.click("Undo")
  expect percent_full(tab) == 0
}

test "starting again brings him home from a trip, and Undo puts him back on it" {
  set_time_limit(2m)
  tab = open_page()
  tab.click("To the river!")
  wait(6s)
  tab.click("Start again")
  expect donkey_carries(tab).starts_with("0.9 kg") and tab.is_enabled("To the river!")
  wait(500ms)
  tab.click("Undo")
  expect tab.is_disabled("To the river!")
  wait(11s)
  expect donkey_carries(tab).starts_with("3.8 kg") and tab.is_enabled("To the river!")
}
