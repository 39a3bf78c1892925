// Where a pointer takes what it carries, and what the view does meanwhile.
import random
import test_tabs { BrowserTab, TestColor, css, wait }
import ./land { Pool }
import ./tabs {
  canvas, chosen, color_at, move_to, on_peg, open_page, open_phone, pixel, top_of_stack,
}
import ./vector { Vector, xy }

with test_tabs

// A line across the picture, through the pools' linings and the river's bank. Nothing is carried
// that low, so it changes only if the view moves or the donkey wades in.
fn landmarks(tab: BrowserTab) -> List<TestColor> {
  (width, y) = (tabs.view_of(tab).width, pixel(tab, xy(0.0, 694.0)).y)
  List.filled_by(14, i => tab.color_at(canvas, width * (F64(i) + 0.5) / 14.0, y))
}

// Takes a second over it. These points are on the canvas.
fn slide_finger(tab: BrowserTab, from: Vector, to: Vector) {
  for step in 1..=5 {
    at = from.toward(to, F64(step) / 5.0)
    tab.finger_move(canvas, at.x, at.y)
    wait(200ms)
  }
}

// The empty bowl is almost white.
fn is_in_bowl(color: TestColor) -> Bool { color.b < 210 or color.r < 150 }

test "on a phone, the blue sponge can be slid straight down into the bowl" {
  set_time_limit(2m)
  tab = open_phone(width: each(360, 390, 412, 430))
  (before, start) = (landmarks(tab), pixel(tab, on_peg))
  tab.finger_down(canvas, start.x, start.y)
  slide_finger(tab, start, start + xy(0.0, 148.0))
  wait(500ms)
  tab.finger_up()
  wait(1s)
  expect landmarks(tab) == before
  expect is_in_bowl(color_at(tab, xy(Pool.bowl.middle(), 640.0)))
}

test "on a phone, a finger that slips on the blue sponge doesn't move the view" {
  tab = open_phone()
  (before, start) = (landmarks(tab), pixel(tab, on_peg))
  tab.finger_down(canvas, start.x, start.y)
  tab.finger_move(canvas, start.x, start.y + 6.0)
  wait(2s)
  expect landmarks(tab) == before
}

test "on a phone, a sponge can be taken to the left end, dipped in yellow and dropped in the bowl" {
  set_time_limit(2m)
  tab = open_phone()
  (start, top) = (pixel(tab, top_of_stack), tab.bounding_box(canvas).y)
  tab.finger_down(canvas, start.x, start.y)
  for (x, y) in [(start.x, 250.0), (12.0, 250.0), (153.0, 524.0), (344.0, 460.0)] {
    tab.finger_move(canvas, x, y - top)
    wait(2s)
    expect tab.is_visible("Look left") == (x == start.x)
  }

  tab.finger_up()
  wait(1s)
  expect not tab.is_visible("Look left") and chosen(tab).ends_with("yellow water")
  expect is_in_bowl(tab.color_at(canvas, 344.0, 524.0 - top))
}

// What else may be done in the middle of a drag.
type Meddling = nothing | next_sponge | second_finger

fn meddle(tab: BrowserTab, meddling: Meddling) {
  match meddling {
    :nothing => return
    :next_sponge => tab.press("n")
    :second_finger => {
      tab.finger_down(canvas, 100.0, 10.0, finger: 2)
      tab.finger_move(canvas, 5.0, 10.0, finger: 2)
      tab.finger_up(finger: 2)
    }
  }
}

// In the narrowest window, the blue sponge begins at the picture's left side.
test "wherever a finger carries a sponge, the view slides just while it's been taken to a side" {
  set_time_limit(4m)
  seed = each(0..6)
  var dice = random.new(u64(seed))
  width = [320, 390, 600, 320][seed % 4]
  tab = open_phone(width: width)
  (right, start) = (F64(width), pixel(tab, if seed % 4 == 2 { top_of_stack } else { on_peg }))
  stops = [1.0, 12.0, 23.0, 25.0, 70.0, right / 2.0]
  tab.finger_down(canvas, start.x, start.y)
  var x = start.x, has_been_clear_of_left = x > 24.0, seen = landmarks(tab)
  for _ in 0..10 {
    tab.finger_move(canvas, x, 40.0 + 60.0 * dice.float())
    has_been_clear_of_left = has_been_clear_of_left or x > 24.0
    should_slide = (x <= 24.0 and has_been_clear_of_left and tab.is_visible("Look left"))
      or (x >= right - 24.0 and tab.is_visible("Look right"))
    meddle(tab, Meddling.all[dice.below(3)])
    wait(200ms)
    before = replace(edit seen, landmarks(tab))
    expect (seen != before) == should_slide

    from_side = stops[dice.below(stops.size)]
    x = if dice.below(2) == 0 { from_side } else { right - from_side }
  }
}

test "a view that's still on its way somewhere stops when a finger takes a sponge" {
  tab = open_phone()
  tab.tap(each("Look right", "To the river!"))
  wait(100ms)

  // Wherever the view has got to, this is on his load.
  tab.finger_down(canvas, 190.0, pixel(tab, xy(0.0, 362.0)).y)
  tab.finger_move(canvas, 190.0, 40.0)
  before = landmarks(tab)
  tab.press("r")
  wait(1s)
  expect tab.count(css(".grabbing")) == 1 and landmarks(tab) == before
}

// A dry fine sponge is cream, and the sky is blue.
test "a sponge that's held still as he walks off comes to the pointer, and is still squeezed" {
  set_time_limit(2m)
  tab = open_page()
  tab.resize(1280, 800)
  tab.click("To the river!")
  move_to(tab, xy(1100.0, 300.0))
  tab.pointer_down()
  wait(2s)
  move_to(tab, xy(1100.0, 150.0))
  wait(2s)
  color = color_at(tab, xy(1100.0, 150.0))
  expect color.r > color.b + 15 and tab.attribute(css(".gripping"), "aria-label") == "Squeeze"
}

test "the lower right sponge can be dragged straight to the blue pool, and two are left on him" {
  set_time_limit(2m)
  tab = open_page()
  tab.resize(1280, 800)
  wait(300ms)
  tabs.drag(tab, xy(1142.0, 362.0), xy(478.0, 640.0))
  wait(1500ms)
  expect chosen(tab).starts_with("Coarse") and chosen(tab).ends_with("blue water")
  expect tabs.donkey_carries(tab) == "0.6 kg, and his knees are straight."
}

const all_three = "0.9 kg, and his knees are straight."

test "a lower sponge that's slid 30 pixels toward its neighbor stays in the basket, and stays dry" {
  set_time_limit(2m)
  (from, to, grain) = each((1028.0, 1058.0, "Medium"), (1142.0, 1112.0, "Coarse"))
  tab = open_page()
  tab.resize(1280, 800)
  wait(1s)
  move_to(tab, xy(from, 362.0))
  tab.pointer_down()
  for step in 1..=3 {
    move_to(tab, xy(vector.blend(from, to, F64(step) / 3.0), 362.0))
    wait(111ms)
  }

  tab.pointer_up()
  wait(4s)
  expect tabs.donkey_carries(tab) == all_three and chosen(tab) == "{grain} sponge, 0.3 kg: dry"
}

test "on a phone, a finger that slips on a lower sponge leaves it in the basket" {
  set_time_limit(2m)
  tab = open_phone()
  wait(1s)
  box = tab.bounding_box(canvas)
  tab.finger_down(canvas, 236.0 - box.x, 380.0 - box.y)
  tab.finger_move(canvas, 248.0 - box.x, 380.0 - box.y)
  wait(200ms)
  expect tabs.donkey_carries(tab).starts_with("0.6 kg")
  tab.finger_up()
  wait(4s)
  expect tabs.donkey_carries(tab) == all_three
}

test "a lower sponge that an arrow key nudges stays in the basket" {
  set_time_limit(2m)
  tab = open_page()
  tab.resize(1280, 800)
  tab.set_frame_rate(20)
  for _ in 0..5 { tab.press_in(canvas, "n") }
  tab.key_down("ArrowRight")
  wait(100ms)
  tab.key_up("ArrowRight")
  wait(200ms)
  expect tabs.donkey_carries(tab).starts_with("0.6 kg")
  tab.press("space")
  wait(4s)
  expect tabs.donkey_carries(tab) == all_three
}
