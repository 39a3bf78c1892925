import test_tabs { BrowserTab, TestColor, css, wait }
import ./figures { Place }
import ./land { Pool }
import ./paint/scenery { far_left, far_right }
import ./tabs {
  canvas, census, chosen, color_at, donkey_carries, drag, expect_columns_to_add_up, figure, move_to,
  on_peg, open_page, open_phone, percent_full, top_of_basket, top_of_stack,
}
import ./vector { xy }

with test_tabs

const bowl_floor = xy(Pool.bowl.middle() + 30.0, 684.0)

test "each pool is painted in its own color, and the bowl is empty" {
  tab = open_page()
  [red, yellow, blue, bowl, _] =
    Pool.all.map(pool => color_at(tab, xy(pool.middle(), 680.0))) else panic("five pools")
  expect red.r > 180 and red.g < 80 and red.b < 80
  expect yellow.r > 200 and yellow.g > 160 and yellow.b < 80
  expect blue.r < 80 and blue.b > 160
  expect bowl.r > 240 and bowl.g > 240 and bowl.b > 230
}

test "a very wide window has no piece of an old picture beside the scenery" {
  tab = open_page()
  tab.resize(1920, 380)
  wait(500ms)
  expect tab.color_at(canvas, 100.0, 100.0).a == 0
}

// A wrong frame is soon painted over, so its traces can be found only where the scenery ends.
test "whatever size the window was before, nothing is painted beyond the scenery" {
  tab = open_page()
  for (width, height) in [(390, 760), (1600, 900), (844, 390), (2560, 700)] {
    tab.resize(width, height)
    tab.resize(2400, 400)
    for x in [far_left - 300.0, far_left - 20.0, far_right + 20.0, far_right + 300.0] {
      for y in [150.0, 450.0, 750.0] { expect color_at(tab, xy(x, y)).a == 0 }
    }

    expect color_at(tab, xy(far_left + 20.0, 450.0)).a == 255
  }
}

test "one click on Squeeze sends the blue water into the bowl, which can then be emptied" {
  tab = open_page()
  expect chosen(tab) == "Medium sponge, 1.5 kg: 80% full of blue water"
  tab.click("Squeeze")
  wait(3s)
  expect 20 < percent_full(tab) < 40
  expect color_at(tab, bowl_floor).r < 90
  tab.click("Empty the bowl")
  wait(200ms)
  expect color_at(tab, bowl_floor).r > 240 and tab.is_disabled("Empty the bowl")
}

test "a sponge that's dunked in yellow and wrung over the blue makes green" {
  set_time_limit(2m)
  tab = open_page()
  tab.click("Wring")
  wait(2s)
  drag(tab, top_of_stack, xy(Pool.yellow.middle(), 645.0))
  tab.press("s")
  wait(3s)
  expect chosen(tab).starts_with("Coarse") and chosen(tab).ends_with("yellow water")
  move_to(tab, xy(Pool.bowl.middle(), 500.0))
  wait(1s)
  tab.press("w")
  wait(3s)
  expect percent_full(tab) < 12
  green = color_at(tab, bowl_floor)
  expect green.g > green.r + 50 and green.g > green.b + 30
}

test "a grip lasts while its button is down, even if the pointer slides off" {
  tab = open_page()
  tab.hover("Wring")
  tab.pointer_down()
  move_to(tab, xy(400.0, 200.0))
  wait(2s)
  expect tab.count(css(".gripping")) == 1
  tab.pointer_up()
  wait(200ms)
  expect tab.count(css(".gripping")) == 0
}

test "Enter on Squeeze squeezes for a moment" {
  tab = open_page()
  tab.press_in("Squeeze", "enter")
  wait(1s)
  expect tab.count(css(".gripping")) == 1
  wait(1s)
  expect tab.count(css(".gripping")) == 0 and percent_full(tab) < 40
}

test "leaving the tab lets go of the sponge and of the keys" {
  tab = open_page()
  drag(tab, on_peg, xy(1085.0, 200.0))
  tab.key_down("s")
  wait(200ms)
  expect tab.count(css(".gripping")) == 1 and tab.count(css(".grabbing")) == 1
  tab.hide()
  tab.show()
  wait(200ms)
  expect tab.count(css(".gripping")) == 0 and tab.count(css(".grabbing")) == 0
}

test "the donkey's load follows what's put on him and taken off" {
  tab = open_page()
  expect donkey_carries(tab) == "0.9 kg, and his knees are straight."
  drag(tab, top_of_basket, xy(1085.0, 160.0))
  expect donkey_carries(tab) == "0.6 kg, and his knees are straight."
  expect chosen(tab) == "Fine sponge, 0.3 kg: dry"
  tab.pointer_up()
  wait(1500ms)
  expect donkey_carries(tab) == "0.9 kg, and his knees are straight."
}

test "the page tells of all three sponges in every frame of a trip to the river" {
  set_time_limit(2m)
  tab = open_page()
  tab.click("To the river!")
  var tenths = 9
  for _ in 0..130 {
    wait(100ms)
    now = donkey_carries(tab).cut(' ').0.replace(".", "").to_int() else panic("no weight")
    expect tenths - 1 <= now <= tenths + 3
    tenths = now
  }

  expect tenths > 30
}

test "the donkey goes to the river once, however often he's asked, and comes back heavy" {
  set_time_limit(2m)
  tab = open_page()
  tab.click("To the river!")
  wait(8s)
  expect tab.is_disabled("To the river!")
  tab.press("r")
  wait(9s)
  expect tab.is_enabled("To the river!") and donkey_carries(tab).ends_with("bent.")
}

test "a sponge can be chosen, carried and dropped with the keys alone" {
  tab = open_page()
  tab.focus(canvas)
  for _ in 0..4 { tab.press("n") }

  // It goes over the washing line, so as not to brush the wet sponge there.
  tab.key_down("up")
  wait(700ms)
  tab.key_up("up")
  tab.key_down("left")
  wait(2100ms)
  tab.key_up("left")
  wait(500ms)
  expect chosen(tab) == "Coarse sponge, 0.3 kg: dry"
  tab.press("space")
  wait(3s)
  expect chosen(tab).ends_with("red water")
}

// Chooses the sponge on top of the stack, and holds Up until it can go no higher.
fn lift_by_keys(tab: BrowserTab) {
  tab.focus(canvas)
  for _ in 0..4 { tab.press("n") }
  tab.key_down("up")
  wait(2500ms)
}

fn is_dry_sponge(color: TestColor) -> Bool { color.r > color.b + 50 }

test "the keys can lift a sponge to the top of a tower of eight" {
  tab = open_page()
  lift_by_keys(tab)
  expect is_dry_sponge(color_at(tab, xy(top_of_stack.x, 70.0)))
}

test "in a window of any shape, the keys lift a sponge to the top of the picture and no further" {
  (width, height) = each((1280, 800), (844, 390), (1000, 900), (390, 760))
  tab = open_page()
  tab.resize(width, height)
  lift_by_keys(tab)

  // It's 66 pixels high, in the scene's measure.
  top = tabs.view_of(tab).origin().y
  for depth in [14.0, 58.0] {
    expect is_dry_sponge(color_at(tab, xy(top_of_stack.x, top + depth)))
  }
}

test "starting again can be undone" {
  tab = open_page()
  tab.click("Wring")
  wait(2s)
  tab.click("Start again")
  expect percent_full(tab) == 80
  tab.click("Undo")
  expect percent_full(tab) < 12
}

test "a double click on Start again can be undone too" {
  tab = open_page()
  tab.click("Wring")
  wait(2s)
  tab.double_click("Start again")
  wait(500ms)
  tab.press("f8")
  tab.press("enter")
  expect percent_full(tab) < 12
}

// In these two, the child's scene is known by its chosen sponge, which is dry.
test "however often Start again is pressed, an Undo brings back the child's own scene" {
  (presses, pause) = each((2, 0s), (4, 200ms), (2, 2s))
  toast = each(".toasts > :first-child button", ".toasts > :last-child button")
  tab = open_page()
  tab.press("n")
  for _ in 0..presses {
    tab.click("Start again")
    wait(pause)
  }

  expect percent_full(tab) > 70
  while tab.count("Undo") > 0 {
    tab.click(css(toast, text: "Undo"))
    expect percent_full(tab) == 0
  }

  expect percent_full(tab) == 0
}

test "an Undo that's been used or dismissed has no say in the next" {
  tab = open_page()
  tab.click("Start again")
  tab.click(each("Undo", "Dismiss"))
  tab.press("n")
  tab.click("Start again")
  tab.click("Undo")
  expect percent_full(tab) == 0
}

test "the sound starts off, and can be turned on and off while water falls" {
  tab = open_page()
  expect tab.attribute("Sound", "aria-pressed") == "false"
  tab.click("Sound")
  tab.click("Squeeze")
  wait(1500ms)
  expect tab.attribute("Sound", "aria-pressed") == "true"
  tab.click("Sound")
  expect tab.attribute("Sound", "aria-pressed") == "false"
}

test "doing what the hint says earns a star once, and brings the next hint" {
  tab = open_page()
  expect tab.has_text(css(".hint"), "Press Squeeze") and tab.texts(css(".score")) == ["0 of 12"]
  tab.click("Squeeze")
  wait(1s)
  expect tab.is_visible("You did it: Squeeze it out!")
  tab.click("Start again")
  tab.click("Squeeze")
  wait(1s)
  expect tab.has_text(css(".hint"), "Take a big gulp") and tab.texts(css(".score")) == ["1 of 12"]
  expect tab.texts(css(".found strong")) == ["Squeeze it out"]
}

test "the table says where everything is, and its lines add up to a total that never changes" {
  tab = open_page()
  expect tab.texts(css(".census th")) == ["Where", "Water", "Salt", "Red", "Yellow", "Blue"]
  expect tab.texts(css(".census tbody td")).chunks(6).map(line => line.join(" | ")) == [
    "Sponges | 1,200 g | 0 g | 0.0% | 0.0% | 6.0%",
    "Sacks | 0 g | 4,000 g | 0.0% | 0.0% | 0.0%",
    "Falling | 0 g | 0 g | 0.0% | 0.0% | 0.0%",
    "Puddles | 0 g | 0 g | 0.0% | 0.0% | 0.0%",
    "Mixing bowl | 0 g | 0 g | 0.0% | 0.0% | 0.0%",
    "Three pools | 58,800 g | 0 g | 100.0% | 100.0% | 94.0%",
    "River | 150,000 g | 0 g | 0.0% | 0.0% | 0.0%",
    "All together | 210,000 g | 4,000 g | 100.0% | 100.0% | 100.0%",
  ]

  // This wrings it while it's carried from the bowl to the meadow, so that both get some.
  tab.click("Wring")
  wait(400ms)
  drag(tab, on_peg, xy(1085.0, 480.0))
  expect figure(tab, :puddles, :blue) > 0 and figure(tab, :bowl, :blue) > 0
  expect_columns_to_add_up(tab)
}

test "an emptied bowl ends up in the river, with its dye" {
  tab = open_page()
  tab.click("Wring")
  wait(4s)
  bowl = census(tab)[Int(Place.bowl)]
  tab.click("Empty the bowl")
  wait(400ms)
  expect bowl[0] > 1000 and census(tab)[Int(Place.bowl)] == [0, 0, 0, 0, 0]
  expect census(tab)[Int(Place.river)] == [150_000 + bowl[0], 0, 0, 0, bowl[4]]
}

test "water that's in the air is counted too" {
  tab = open_page()
  tab.click("Wring")
  wait(800ms)
  expect figure(tab, :falling, :blue) > 15
  expect [Place.sponges, :falling, :bowl].sum(place => figure(tab, place, :blue)) == 60
}

test "the table's longest figures fit in their cells, and the table in its place" {
  tab = open_page()
  for width in [320, 390, 720, 1000, 1600] {
    tab.resize(width, 800)
    expect not tab.overflows_horizontally(css(".census tbody tr:last-child td:last-child"))
    expect tab.bounding_box(css(".census table")).width <= tab.bounding_box(css(".census")).width

    // A line of 12-pixel text is 14 high. The figures are the same size as these headings.
    expect tab.bounding_boxes(css(".census th > *")).count(box => box.height >= 14.0) == 6
  }
}

test "on a phone everything fits, and the arrows look to each end of the scene" {
  tab = open_phone()
  expect not tab.overflows_horizontally(css("html"))
  expect tab.bounding_box("Start again").y < 730.0
  for _ in 0..2 { tab.tap("Look right") }
  wait(1s)
  expect tab.is_visible("Look left") and not tab.is_visible("Look right")

  // A drag across the sky brings the view back.
  tab.finger_down(canvas, 100.0, 20.0)
  tab.finger_move(canvas, 200.0, 20.0)
  tab.finger_up()
  expect tab.is_visible("Look right")
}

test "on a small phone, the Sound button is on the screen" {
  tab = open_phone()
  tab.resize(320, 568)
  box = tab.bounding_box("Sound")
  expect box.x + box.width <= 320.0
}

test "at any width from 320 pixels, the page and each of its buttons' labels fit" {
  tab = open_phone()
  for width in [320, 340, 360, 375, 412, 496, 497, 640, 704, 705, 820, 1088, 1089, 1600] {
    tab.resize(width, 700)
    expect not tab.overflows_horizontally(css("html"))
    expect not tab.overflows_horizontally(css(".toolbar button"))
  }
}

// A narrow view, which has gone with the donkey to the scene's right end.
fn follow_donkey_to_river() -> BrowserTab {
  tab = open_phone()
  tab.press_in(canvas, "r")
  wait(3500ms)
  expect not tab.is_visible("Look right")
  tab
}

test "in a narrow window, N shows the sponge that it chooses while the donkey's away" {
  tab = follow_donkey_to_river()
  tab.press("n")
  wait(1s)
  expect tab.is_visible("Look right")
}

type Interruption = next_sponge | carry_and_drop | look_left | drag_the_sky

test "once the view has been wanted for something else, it doesn't go back to the donkey" {
  tab = follow_donkey_to_river()
  match each(Interruption.all) {
    :next_sponge => tab.press("n")
    :carry_and_drop => {
      tab.key_down("left")
      wait(300ms)
      tab.key_up("left")
      tab.press("space")
    }
    :look_left => tab.tap("Look left")
    :drag_the_sky => {
      tab.finger_down(canvas, 100.0, 20.0)
      tab.finger_move(canvas, 200.0, 20.0)
      tab.finger_up()
    }
  }

  wait(1500ms)
  expect tab.is_visible("Look right")
}

test "on a phone, a sponge that's held at the edge travels on, and another finger can squeeze it" {
  tab = open_phone()
  start = tabs.pixel(tab, top_of_stack)
  tab.finger_down(canvas, start.x, start.y)
  tab.finger_move(canvas, start.x, 40.0)
  wait(500ms)
  tab.finger_move(canvas, 12.0, 40.0)
  wait(3s)
  expect not tab.is_visible("Look left")
  tab.finger_move(canvas, 70.0, tabs.pixel(tab, xy(0.0, 650.0)).y)
  wait(1s)
  tab.finger_down("Squeeze", 20.0, 20.0, finger: 2)
  wait(1500ms)
  expect tab.count(css(".gripping")) == 1 and tab.count(css(".grabbing")) == 1
  tab.cancel_touch()
  wait(2s)
  expect tab.count(css(".gripping")) == 0 and tab.count(css(".grabbing")) == 0
  expect chosen(tab).ends_with("red water") and percent_full(tab) > 80
}

test "the bowl's water is painted as high as the table says" {
  tab = open_page()
  tab.click("Wring")
  wait(4s)
  level = Pool.bowl.floor - F64(figure(tab, :bowl, :water)) / 55.0
  expect level < Pool.bowl.floor - 18.0
  expect color_at(tab, xy(bowl_floor.x, level + 5.0)).r < 90
  expect color_at(tab, xy(bowl_floor.x, level - 5.0)).r > 240
}

test "a sponge is painted wet only where the water has reached" {
  tab = open_page()
  drag(tab, top_of_stack, xy(Pool.blue.middle(), 578.0))
  move_to(tab, xy(Pool.blue.middle(), 450.0))
  wait(500ms)
  (top, bottom) = (color_at(tab, xy(478.0, 425.0)), color_at(tab, xy(478.0, 472.0)))
  expect bottom.b - bottom.r > top.b - top.r + 25
  other = color_at(tab, xy(924.0, 547.0))
  expect other.r > other.b + 50
}

test "a full sponge on the grass is painted lower than a dry one, and wider at its foot" {
  set_time_limit(2m)
  tab = open_page()
  drag(tab, on_peg, xy(Pool.blue.middle(), 650.0))
  tab.press("s")
  wait(4s)
  move_to(tab, xy(1100.0, 520.0))
  wait(2s)
  tab.pointer_up()
  wait(3s)

  // A dry one is 66 pixels high and 110 wide.
  is_blue = List
    .filled_by(200, x => color_at(tab, xy(1000.0 + F64(x), 567.0)))
    .map(color => color.b > color.g + 30)
  left = is_blue.find(true) else panic("no blue sponge")
  right = is_blue.find_last_where(it => it) else panic("no blue sponge")
  expect right - left > 114
  (top, above) = (
    color_at(tab, xy(1000.0 + F64(left + 30), 525.0)),
    color_at(tab, xy(1000.0 + F64(left + 30), 517.0)),
  )
  expect top.b > top.g + 30 and above.b < above.g
}

fn is_blanket(color: TestColor) -> Bool { color.r > 150 and color.g < 90 and color.b < 70 }

test "the donkey is painted lower under a heavier load" {
  set_time_limit(2m)
  tab = open_page()
  wait(1s)
  (high, low) = (xy(1060.0, 420.0), xy(1060.0, 474.0))
  expect is_blanket(color_at(tab, high)) and not is_blanket(color_at(tab, low))
  tab.press("r")
  wait(18s)
  expect is_blanket(color_at(tab, low)) and not is_blanket(color_at(tab, high))
}

test "clicking and typing at random breaks nothing" {
  set_time_limit(2m)
  tab = open_page()
  tab.run_random_steps(40)
  wait(500ms)
  expect_columns_to_add_up(tab)
}

test "S and W grip for as long as they're held" {
  (key, label) = each(("s", "Squeeze"), ("w", "Wring"))
  tab = open_page()
  tab.key_down(key)
  wait(2s)
  expect tab.attribute(css(".gripping"), "aria-label") == label
  tab.key_up(key)
  wait(200ms)
  expect tab.count(css(".gripping")) == 0
}

// On a Mac, S comes up as "ß" while Option is down, and isn't heard at all while Command is. A test
// can't rename a key, so these leave it down, which is the same to the page.
test "a squeeze ends if S is let go under Option" {
  tab = open_page()
  tab.key_down("s")
  wait(1500ms)
  tab.press("alt")
  wait(200ms)
  expect tab.count(css(".gripping")) == 0
}

test "no held key goes on working after a modifier that could hide its release" {
  modifier = each("alt", "meta")
  tab = open_page()
  tab.focus(canvas)
  for _ in 0..4 { tab.press("n") }
  for key in ["s", "w", "up"] { tab.key_down(key) }
  wait(300ms)
  tab.press(modifier)
  wait(2s)
  expect tab.count(css(".gripping")) == 0

  // The hand has stopped, about 110 pixels up.
  expect is_dry_sponge(color_at(tab, top_of_stack - xy(0.0, 110.0)))
}

test "the gauge fills with the chosen sponge" {
  tab = open_page()
  (gauge, water) = (css(".gauge"), css(".gauge > div"))
  inside = tab.bounding_box(gauge).height - 4.0
  expect (tab.bounding_box(water).height / inside).is_near(0.8, 0.02)
  tab.press("n")
  expect tab.attribute(water, "style") is some(style) and style.contains("height: 0%")
}

test "N chooses each sack, which weighs 2.1 kg whether or not it's squeezed or wrung" {
  tab = open_page()
  for _ in 0..7 { tab.press("n") }
  for grip in ["s", "w"] {
    tab.press("n")
    expect chosen(tab) == "Salt sack, 2.1 kg: 100% full of salt"
    tab.key_down(grip)
    wait(1s)
    expect chosen(tab) == "Salt sack, 2.1 kg: 100% full of salt"
    tab.key_up(grip)
  }

  tab.press("n")
  expect chosen(tab).starts_with("Medium sponge")
}
