import test_tabs { BrowserTab, TestColor, css, open_tab, wait }
import ./camera { Camera }
import ./land { Pool }
import ./vector { Vector, xy }

with test_tabs

const canvas = css("canvas")

fn open_page() -> BrowserTab {
  tab = open_tab("/")
  tab.set_frame_rate(10)
  wait(300ms)
  tab
}

// Where a point in the scene is on the canvas.
fn pixel(tab: BrowserTab, point: Vector) -> Vector {
  box = tab.bounding_box(canvas)
  camera = Camera { width: box.width, height: box.height }
  (point - camera.origin()) * camera.scale()
}

fn color_at(tab: BrowserTab, point: Vector) -> TestColor {
  at = pixel(tab, point)
  tab.color_at(canvas, at.x, at.y)
}

test "each pool is painted in its own color, and the bowl is empty" {
  tab = open_page()
  [red, yellow, blue, bowl, _] =
    Pool.all.map(pool => color_at(tab, xy(pool.middle(), 680.0))) else panic("five pools")
  expect red.r > 180 and red.g < 80 and red.b < 80
  expect yellow.r > 200 and yellow.g > 160 and yellow.b < 80
  expect blue.r < 80 and blue.b > 160
  expect bowl.r > 240 and bowl.g > 240 and bowl.b > 230
}
