// Choosing and carrying sponges and sacks, by a pointer or by the keys.
import test_tabs { BrowserTab, css, wait }
import ../camera
import ../cast
import ../land
import ../tabs {
  canvas, choose_by_keys, chosen, color_at, donkey_carries, drag_mouse, is_dry_sponge, move_to,
  open_page, open_phone,
}
import ../vector { xy }

with test_tabs

test "the cursor offers to grab a sponge, and not the sky" {
  tab = open_page()
  move_to(tab, cast.on_stack)
  expect tab.count(css(".can-grab")) == 1
  move_to(tab, xy(400.0, 150.0))
  expect tab.count(css(".can-grab")) == 0
}

// A test can right-click only in the middle of the canvas. At this size, that's on the top sponge
// of the stack, as the left click shows.
test "a right click doesn't choose a sponge or pick it up" {
  tab = open_page()
  tab.resize(1280, 720)
  wait(300ms)
  always(() => tab.count(css(".grabbing")) == 0, () => tab.right_click(canvas))
  expect chosen(tab).starts_with("Medium sponge, 1.5 kg")
  tab.click(canvas)
  expect chosen(tab) == "Coarse sponge, 0.3 kg: dry"
}

test "a press that just misses a sponge chooses it, and one that's further off doesn't" {
  (y, name) = each((374.0, "Coarse sponge, 0.3 kg"), (358.0, "Medium sponge, 1.5 kg"))
  tab = open_page()
  move_to(tab, xy(860.0, y))
  tab.pointer_down()
  expect chosen(tab).starts_with(name)
}

// A dry fine sponge is cream, and the sky is blue.
test "a sponge that's held still as he walks off comes to the pointer, and is still squeezed" {
  set_time_limit(2m)
  tab = open_page()
  tab.resize(1280, 800)
  tab.click("To the river!")
  move_to(tab, xy(1100.0, 300.0))
  tab.pointer_down()
  wait(2s)
  move_to(tab, xy(1100.0, 150.0))
  wait(2s)
  color = color_at(tab, xy(1100.0, 150.0))
  expect color.r > color.b + 15 and tab.attribute(css(".gripping"), "aria-label") == "Squeeze"
}

test "the lower right sponge can be dragged straight to the blue pool, and two are left on him" {
  set_time_limit(2m)
  tab = open_page()
  tab.resize(1280, 800)
  wait(300ms)
  drag_mouse(tab, cast.on_lower_right, xy(478.0, 640.0))
  wait(1500ms)
  expect chosen(tab).starts_with("Coarse") and chosen(tab).ends_with("blue water")
  expect tabs.donkey_carries(tab) == "0.6 kg, and his knees are straight."
}

test "on a phone, a finger can take both sacks from the tree to his basket" {
  set_time_limit(2m)
  tab = open_phone()
  for sack in 0..2 {
    if tab.is_visible("Look right") { tab.tap("Look right") }
    wait(1s)
    view = camera.Camera { ..tabs.view_of(tab), focus: land.scene_width }
    [from, to] = [cast.on_tree[sack], xy(1085.0, 200.0 - 40.0 * F64(sack))].map(at => {
      (at - view.origin()) * view.scale()
    }) else panic("two points")

    tab.finger_down(canvas, from.x, from.y)
    tab.finger_move(canvas, to.x, to.y)
    wait(1500ms)
    tab.finger_up()
    wait(1s)
  }

  expect donkey_carries(tab).starts_with("5.1 kg")
}

test "N chooses each sack, which weighs 2.1 kg whether or not it's squeezed or wrung" {
  tab = open_page()
  for _ in 0..cast.top_of_load { tab.press("n") }
  for grip in ["s", "w"] {
    tab.press("n")
    expect chosen(tab) == "Salt sack, 2.1 kg: 100% full of salt"
    tab.key_down(grip)
    wait(1s)
    expect chosen(tab) == "Salt sack, 2.1 kg: 100% full of salt"
    tab.key_up(grip)
  }

  tab.press("n")
  expect chosen(tab).starts_with("Medium sponge")
}

test "a sponge can be chosen, carried and dropped with the keys alone" {
  tab = open_page()
  choose_by_keys(tab, cast.top_of_stack)

  // It goes over the washing line, so as not to brush the wet sponge there.
  tab.key_down("up")
  wait(700ms)
  tab.key_up("up")
  tab.key_down("left")
  wait(2100ms)
  tab.key_up("left")
  wait(500ms)
  expect chosen(tab) == "Coarse sponge, 0.3 kg: dry"
  tab.press("space")
  wait(3s)
  expect chosen(tab).ends_with("red water")
}

// Chooses the sponge on top of the stack, and holds Up until it can go no higher.
fn lift_by_keys(tab: BrowserTab) {
  choose_by_keys(tab, cast.top_of_stack)
  tab.key_down("up")
  wait(2500ms)
}

test "the keys can lift a sponge to the top of a tower of eight" {
  tab = open_page()
  lift_by_keys(tab)
  expect is_dry_sponge(color_at(tab, xy(cast.on_stack.x, 70.0)))
}

test "in a window of any shape, the keys lift a sponge to the top of the picture and no further" {
  (width, height) = each((1280, 800), (844, 390), (1000, 900), (390, 760))
  tab = open_page()
  tab.resize(width, height)
  lift_by_keys(tab)

  // It's 66 pixels high, in the scene's measure.
  top = tabs.view_of(tab).origin().y
  for depth in [14.0, 58.0] {
    expect is_dry_sponge(color_at(tab, xy(cast.on_stack.x, top + depth)))
  }
}

test "on a phone, the keys alone can take both sacks to his basket" {
  set_time_limit(2m)
  tab = open_phone()
  choose_by_keys(tab, cast.top_of_load)
  for time in [1200ms, 1500ms] {
    tab.press("n")
    for (key, held) in [("up", 300ms), ("left", time)] {
      tab.key_down(key)
      wait(held)
      tab.key_up(key)
    }

    wait(700ms)
    tab.press("space")
    wait(1s)
  }

  expect donkey_carries(tab).starts_with("5.1 kg")
}

test "the down arrow and Space don't scroll the page while the picture has the focus" {
  tab = open_page()
  top = tab.bounding_box(canvas).y
  for key in ["down", "space"] {
    tab.press_in(canvas, key)
    wait(500ms)
    expect tab.bounding_box(canvas).y == top
  }

  tab.press_in("Start again", "down")
  wait(500ms)
  expect tab.bounding_box(canvas).y < top
}

test "leaving the tab lets go of the sponge and of the keys" {
  tab = open_page()
  drag_mouse(tab, cast.on_peg, xy(1085.0, 200.0))
  tab.key_down("s")
  wait(200ms)
  expect tab.count(css(".gripping")) == 1 and tab.count(css(".grabbing")) == 1
  tab.hide()
  tab.show()
  wait(200ms)
  expect tab.count(css(".gripping")) == 0 and tab.count(css(".grabbing")) == 0
}
