// How the hint, the picture and the toolbar share the window.
import test_tabs { BoundingBox, BrowserTab, css }
import ./tabs { canvas, open_page }

with test_tabs

fn is_within(box: BoundingBox, width: Int, height: Int) -> Bool {
  box.x >= 0.0
    and box.y >= 0.0
    and box.x + box.width <= F64(width)
    and box.y + box.height <= F64(height)
}

fn expect_to_fit(tab: BrowserTab, width: Int, height: Int) {
  tab.resize(width, height)
  boxes =
    [css(".hint"), css(".score"), canvas, "Squeeze", "Wring"].map(part => tab.bounding_box(part))
  for i, box in boxes {
    expect is_within(box, width, height) and not boxes[..i].any(other => other.overlaps(box))
  }

  expect boxes[2].height >= 180.0 and not tab.overflows_horizontally(css("html"))
}

// Each row reaches from the same left edge to the same right edge.
fn expect_rows_to_line_up(tab: BrowserTab) {
  [chosen, wring, first, last] = [css(".chosen"), "Wring", "To the river!", "Sound"].map(
    part => tab.bounding_box(part)
  ) else panic("four boxes")
  if first.y < wring.y + wring.height { return }
  expect first.x.is_near(chosen.x, 1.0)
    and (last.x + last.width).is_near(wring.x + wring.width, 1.0)
}

test "in a short window, the hint, the count, the picture, Squeeze and Wring all show" {
  tab = open_page()
  for (width, height) in [(360, 512), (320, 454), (412, 400), (320, 400), (568, 320)] {
    expect_to_fit(tab, width, height)
  }
}

test "at 1,200 pixels wide, the toolbar's rows line up" {
  tab = open_page()
  tab.resize(1200, 700)
  expect_rows_to_line_up(tab)
}
