// Which part of the scene a narrow window shows, and what moves that view.
import random
import test_tabs { BrowserTab, TestColor, css, wait }
import ../cast
import ../land { Pool }
import ../tabs { canvas, chosen, color_at, open_phone, percent_full, pixel }
import ../vector { Vector, xy }

with test_tabs

test "on a phone, the arrows look to each end of the scene" {
  tab = open_phone()
  for _ in 0..2 { tab.tap("Look right") }
  wait(1s)
  expect tab.is_visible("Look left") and not tab.is_visible("Look right")

  // A drag across the sky brings the view back.
  tab.finger_down(canvas, 100.0, 20.0)
  tab.finger_move(canvas, 200.0, 20.0)
  tab.finger_up()
  expect tab.is_visible("Look right")
}

// A narrow view, which has gone with the donkey to the scene's right end.
fn follow_donkey_to_river() -> BrowserTab {
  tab = open_phone()
  tab.press_in(canvas, "r")
  wait(3500ms)
  expect not tab.is_visible("Look right")
  tab
}

test "in a narrow window, N shows the sponge that it chooses while the donkey's away" {
  tab = follow_donkey_to_river()
  tab.press("n")
  wait(1s)
  expect tab.is_visible("Look right")
}

type Interruption = next_sponge | carry_and_drop | look_left | drag_the_sky

test "once the view has been wanted for something else, it doesn't go back to the donkey" {
  tab = follow_donkey_to_river()
  match each(Interruption.all) {
    :next_sponge => tab.press("n")
    :carry_and_drop => {
      tab.key_down("left")
      wait(300ms)
      tab.key_up("left")
      tab.press("space")
    }
    :look_left => tab.tap("Look left")
    :drag_the_sky => {
      tab.finger_down(canvas, 100.0, 20.0)
      tab.finger_move(canvas, 200.0, 20.0)
      tab.finger_up()
    }
  }

  wait(1500ms)
  expect tab.is_visible("Look right")
}

// A line across the picture, through the pools' linings and the river's bank. Nothing is carried
// that low, so it changes only if the view moves or the donkey wades in.
fn landmarks(tab: BrowserTab) -> List<TestColor> {
  (width, y) = (tabs.view_of(tab).width, pixel(tab, xy(0.0, 694.0)).y)
  List.filled_by(14, i => tab.color_at(canvas, width * (F64(i) + 0.5) / 14.0, y))
}

// Takes a second over it. These points are on the canvas.
fn slide_finger(tab: BrowserTab, from: Vector, to: Vector) {
  for step in 1..=5 {
    at = from.toward(to, F64(step) / 5.0)
    tab.finger_move(canvas, at.x, at.y)
    wait(200ms)
  }
}

// The empty bowl is almost white.
fn is_in_bowl(color: TestColor) -> Bool { color.b < 210 or color.r < 150 }

test "on a phone, the blue sponge can be slid straight down into the bowl" {
  set_time_limit(2m)
  tab = open_phone(width: each(360, 390, 412, 430))
  (before, start) = (landmarks(tab), pixel(tab, cast.on_peg))
  tab.finger_down(canvas, start.x, start.y)
  slide_finger(tab, start, start + xy(0.0, 148.0))
  wait(500ms)
  tab.finger_up()
  wait(1s)
  expect landmarks(tab) == before
  expect is_in_bowl(color_at(tab, xy(Pool.bowl.middle(), 640.0)))
}

test "on a phone, a finger that slips on the blue sponge doesn't move the view" {
  tab = open_phone()
  (before, start) = (landmarks(tab), pixel(tab, cast.on_peg))
  tab.finger_down(canvas, start.x, start.y)
  tab.finger_move(canvas, start.x, start.y + 6.0)
  wait(2s)
  expect landmarks(tab) == before
}

test "on a phone, a sponge can be taken to the left end, dipped in yellow and dropped in the bowl" {
  set_time_limit(2m)
  tab = open_phone()
  (start, top) = (pixel(tab, cast.on_stack), tab.bounding_box(canvas).y)
  tab.finger_down(canvas, start.x, start.y)
  for (x, y) in [(start.x, 250.0), (12.0, 250.0), (153.0, 524.0), (344.0, 460.0)] {
    tab.finger_move(canvas, x, y - top)
    wait(2s)
    expect tab.is_visible("Look left") == (x == start.x)
  }

  tab.finger_up()
  wait(1s)
  expect not tab.is_visible("Look left") and chosen(tab).ends_with("yellow water")
  expect is_in_bowl(tab.color_at(canvas, 344.0, 524.0 - top))
}

test "on a phone, a sponge that's held at the edge travels on, and another finger can squeeze it" {
  tab = open_phone()
  start = tabs.pixel(tab, cast.on_stack)
  tab.finger_down(canvas, start.x, start.y)
  tab.finger_move(canvas, start.x, 40.0)
  wait(500ms)
  tab.finger_move(canvas, 12.0, 40.0)
  wait(3s)
  expect not tab.is_visible("Look left")
  tab.finger_move(canvas, 70.0, tabs.pixel(tab, xy(0.0, 650.0)).y)
  wait(1s)
  tab.finger_down("Squeeze", 20.0, 20.0, finger: 2)
  wait(1500ms)
  expect tab.count(css(".gripping")) == 1 and tab.count(css(".grabbing")) == 1
  tab.cancel_touch()
  wait(2s)
  expect tab.count(css(".gripping")) == 0 and tab.count(css(".grabbing")) == 0
  expect chosen(tab).ends_with("red water") and percent_full(tab) > 80
}

// What else may be done in the middle of a drag.
type Meddling = nothing | next_sponge | second_finger

fn meddle(tab: BrowserTab, meddling: Meddling) {
  match meddling {
    :nothing => return
    :next_sponge => tab.press("n")
    :second_finger => {
      tab.finger_down(canvas, 100.0, 10.0, finger: 2)
      tab.finger_move(canvas, 5.0, 10.0, finger: 2)
      tab.finger_up(finger: 2)
    }
  }
}

// In the narrowest window, the blue sponge begins at the picture's left side.
test "wherever a finger carries a sponge, the view slides just while it's been taken to a side" {
  set_time_limit(4m)
  seed = each(0..6)
  var dice = random.new(u64(seed))
  width = [320, 390, 600, 320][seed % 4]
  tab = open_phone(width: width)
  (right, start) = (F64(width), pixel(tab, if seed % 4 == 2 { cast.on_stack } else { cast.on_peg }))
  stops = [1.0, 12.0, 23.0, 25.0, 70.0, right / 2.0]
  tab.finger_down(canvas, start.x, start.y)
  var x = start.x, has_been_clear_of_left = x > 24.0, seen = landmarks(tab)
  for _ in 0..10 {
    tab.finger_move(canvas, x, 40.0 + 60.0 * dice.float())
    has_been_clear_of_left = has_been_clear_of_left or x > 24.0
    should_slide = (x <= 24.0 and has_been_clear_of_left and tab.is_visible("Look left"))
      or (x >= right - 24.0 and tab.is_visible("Look right"))
    meddle(tab, Meddling.all[dice.below(3)])
    wait(200ms)
    before = replace(edit seen, landmarks(tab))
    expect (seen != before) == should_slide

    from_side = stops[dice.below(stops.size)]
    x = if dice.below(2) == 0 { from_side } else { right - from_side }
  }
}

test "a view that's still on its way somewhere stops when a finger takes a sponge" {
  tab = open_phone()
  tab.tap(each("Look right", "To the river!"))
  wait(100ms)

  // Wherever the view has got to, this is on his load.
  tab.finger_down(canvas, 190.0, pixel(tab, xy(0.0, 362.0)).y)
  tab.finger_move(canvas, 190.0, 40.0)
  before = landmarks(tab)
  tab.press("r")
  wait(1s)
  expect tab.count(css(".grabbing")) == 1 and landmarks(tab) == before
}
