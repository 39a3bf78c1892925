// Steps that the page tests share. They take points in the scene, and not on the screen.
import test_tabs { BrowserTab, TestColor, css, open_tab, wait }
import ./camera { Camera }
import ./cast
import ./figures { Place }
import ./land { Pool }
import ./liquid { Stuff }
import ./vector { Vector, xy }

pub const canvas = css("canvas")

pub const bowl_floor = xy(Pool.bowl.middle() + 30.0, 684.0)

pub fn open_page() -> BrowserTab {
  tab = open_tab("/")
  tab.set_frame_rate(10)
  wait(300ms)
  tab
}

// The view of the scene, if it hasn't been panned.
pub fn view_of(tab: BrowserTab) -> Camera {
  box = tab.bounding_box(canvas)
  Camera { width: box.width, height: box.height }
}

pub fn pixel(tab: BrowserTab, point: Vector) -> Vector {
  camera = view_of(tab)
  (point - camera.origin()) * camera.scale()
}

pub fn color_at(tab: BrowserTab, point: Vector) -> TestColor {
  at = pixel(tab, point)
  tab.color_at(canvas, at.x, at.y)
}

pub fn move_to(tab: BrowserTab, point: Vector) {
  at = pixel(tab, point)
  tab.point_at(canvas, at.x, at.y)
}

// Presses at `from`, and is still holding at `to` a second and a half later.
pub fn drag_mouse(tab: BrowserTab, from: Vector, to: Vector) {
  move_to(tab, from)
  tab.pointer_down()
  move_to(tab, to)
  wait(1500ms)
}

// Gives the picture the focus, and presses N until `body` is chosen. The first must be chosen now.
pub fn choose_by_keys(tab: BrowserTab, body: Int) {
  tab.focus(canvas)
  for _ in 0..body { tab.press("n") }
}

// What the toolbar says of the chosen sponge or sack.
pub fn chosen(tab: BrowserTab) -> Text {
  tab.texts(css(".chosen strong, .chosen small")).join(": ")
}

pub fn percent_full(tab: BrowserTab) -> Int {
  text = tab.texts(css(".chosen small"))[0]
  if text == "dry" {
    0
  } else {
    text.cut('%').0.to_int() else panic("no percentage in {text}")
  }
}

pub fn donkey_carries(tab: BrowserTab) -> Text {
  label = tab.attribute(canvas, "aria-label") else ""
  label.cut_text("carries ").1 else ""
}

pub fn open_phone(width: Int = 390) -> BrowserTab {
  tab = test_tabs.open_blank_tab()
  tab.add_touch_screen()
  tab.resize(width, 760)
  tab.visit("/")
  tab.set_frame_rate(10)
  wait(300ms)
  tab
}

// The table's water, salt, red, yellow and blue for each of its lines, in grams and in tenths of a
// percent.
pub fn census(tab: BrowserTab) -> List<List<Int>> {
  cells = tab.texts(css(".census tbody td"))
    .filter_map(text => text.bytes.filter(byte => byte.is_digit()).utf8_lossy().to_int())
  List.filled_by(cells.size / 5, line => cells[line * 5..line * 5 + 5].map(steps => steps))
}

pub fn figure(tab: BrowserTab, place: Place, stuff: Stuff) -> Int {
  census(tab)[Int(place)][Int(stuff)]
}

pub fn expect_columns_to_add_up(tab: BrowserTab) {
  lines = census(tab)
  expect lines.size == 8 and lines[7] == [210_000, 4000, 1000, 1000, 1000]
  for column in 0..5 {
    expect lines[..7].sum(line => line[column]) == lines[7][column]
  }
}

pub fn is_dry_sponge(color: TestColor) -> Bool { color.r > color.b + 50 }
pub fn is_sacking(color: TestColor) -> Bool { (color.r, color.g, color.b) == (185, 155, 110) }

pub fn stars(tab: BrowserTab) -> List<Text> { tab.texts(css(".found strong")) }

// Drops his three sponges over the pools.
pub fn unload_donkey(tab: BrowserTab) {
  for from in [cast.on_load, cast.on_lower_left, cast.on_lower_right] {
    drag_mouse(tab, from, xy(from.x - 900.0, 100.0))
    tab.pointer_up()
  }
}

pub fn swap_sponges_for_sacks(tab: BrowserTab) {
  unload_donkey(tab)
  for i, slot in [cast.on_lower_left, cast.on_lower_right] {
    drag_mouse(tab, cast.on_tree[i], xy(slot.x, 340.0))
    tab.pointer_up()
  }

  wait(1s)
}

// The keys dip the first sack in the river, and are still holding it in the air.
pub fn dip_by_keys(tab: BrowserTab) {
  choose_by_keys(tab, cast.left_sack)
  for (key, held) in [("down", 1500ms), ("up", 1s)] {
    tab.key_down(key)
    wait(held)
    tab.key_up(key)
  }

  expect percent_full(tab) < 95
}
