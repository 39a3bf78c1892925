// Steps that the page tests share. They take points in the scene, and not on the screen.
import test_tabs { BrowserTab, TestColor, css, open_tab, wait }
import ./camera { Camera }
import ./vector { Vector, xy }

pub const canvas = css("canvas")

// Where some of the sponges begin.
pub const on_peg = xy(662.0, 350.0)
pub const top_of_stack = xy(860.0, 415.0)
pub const top_of_basket = xy(1085.0, 298.0)
pub const on_tree = [xy(1514.0, 232.0), xy(1622.0, 232.0)]

pub fn open_page() -> BrowserTab {
  tab = open_tab("/")
  tab.set_frame_rate(10)
  wait(300ms)
  tab
}

// The view of the scene, if it hasn't been panned.
pub fn view_of(tab: BrowserTab) -> Camera {
  box = tab.bounding_box(canvas)
  Camera { width: box.width, height: box.height }
}

pub fn pixel(tab: BrowserTab, point: Vector) -> Vector {
  camera = view_of(tab)
  (point - camera.origin()) * camera.scale()
}

pub fn color_at(tab: BrowserTab, point: Vector) -> TestColor {
  at = pixel(tab, point)
  tab.color_at(canvas, at.x, at.y)
}

pub fn move_to(tab: BrowserTab, point: Vector) {
  at = pixel(tab, point)
  tab.point_at(canvas, at.x, at.y)
}

// Presses at `from`, and is still holding at `to` a second and a half later.
pub fn drag(tab: BrowserTab, from: Vector, to: Vector) {
  move_to(tab, from)
  tab.pointer_down()
  move_to(tab, to)
  wait(1500ms)
}

// What the toolbar says of the chosen sponge.
pub fn chosen(tab: BrowserTab) -> Text {
  tab.texts(css(".chosen strong, .chosen small")).join(": ")
}

pub fn percent_full(tab: BrowserTab) -> Int {
  text = tab.texts(css(".chosen small"))[0]
  if text == "dry" {
    0
  } else {
    text.cut('%').0.to_int() else panic("no percentage in {text}")
  }
}

pub fn donkey_carries(tab: BrowserTab) -> Text {
  label = tab.attribute(canvas, "aria-label") else ""
  label.cut_text("carries ").1 else ""
}
