// How the hint, the picture, the toolbar and the table share the window.
import test_tabs { BoundingBox, BrowserTab, css, wait }
import ../discoveries { Discovery }
import ../tabs { canvas, dip_by_keys, open_page, open_phone }

with test_tabs

fn is_within(box: BoundingBox, width: Int, height: Int) -> Bool {
  box.x >= 0.0
    and box.y >= 0.0
    and box.x + box.width <= F64(width)
    and box.y + box.height <= F64(height)
}

fn expect_to_fit(tab: BrowserTab, width: Int, height: Int) {
  tab.resize(width, height)
  boxes =
    [css(".hint"), css(".score"), canvas, "Squeeze", "Wring"].map(part => tab.bounding_box(part))
  for i, box in boxes {
    expect is_within(box, width, height) and not boxes[..i].any(other => other.overlaps(box))
  }

  expect boxes[2].height >= 180.0 and not tab.overflows_horizontally(css("html"))
}

// Each row reaches from the same left edge to the same right edge.
fn expect_rows_to_line_up(tab: BrowserTab) {
  [chosen, wring, first, last] = [css(".chosen"), "Wring", "To the river!", "Sound"].map(
    part => tab.bounding_box(part)
  ) else panic("four boxes")
  is_one_row = first.y.is_near(wring.y, 1.0)
  expect is_one_row
    or (first.x.is_near(chosen.x, 1.0)
      and (last.x + last.width).is_near(wring.x + wring.width, 1.0))
}

test "in a short window, the hint, the count, the picture, Squeeze and Wring all show" {
  tab = open_page()
  for (width, height) in [(360, 512), (320, 454), (412, 400), (320, 400), (568, 320)] {
    expect_to_fit(tab, width, height)
  }
}

test "at 1,200 pixels wide, the toolbar's rows line up" {
  tab = open_page()
  tab.resize(1200, 700)
  expect_rows_to_line_up(tab)
}

fn length_of(discovery: Discovery) -> Int {
  discovery.title.char_count() + discovery.hint.char_count()
}

// The sizes are the least that's promised, and those on either side of each change of layout.
test "in every window that's large enough, they all show with the first hint or the longest" {
  set_time_limit(4m)
  expect Discovery.all.all(discovery => length_of(discovery) <= length_of(:gulp))
  height = each(320, 400, 454, 512, 513, 700)
  widths = [
    320, 372, 373, 496, 497, 567, 568, 640, 704, 705, 1088, 1089, 1152, 1153, 1248, 1249, 1920,
  ].filter(width => width >= 568 or height >= 400)
  tab = open_page()
  pictures = widths.map(width => {
    expect_to_fit(tab, width, height)
    expect_rows_to_line_up(tab)
    tab.bounding_box(canvas)
  })

  tab.press("s")
  wait(2s)
  expect tab.has_text(css(".hint"), Discovery.gulp.hint)
  for i, width in widths {
    expect_to_fit(tab, width, height)

    // A star can come in the middle of a drag, so the picture mustn't jump.
    expect tab.bounding_box(canvas).height.is_near(pictures[i].height, 0.5)
  }
}

test "the news of a star doesn't cover the next hint, the count or Squeeze" {
  (width, height) = each((320, 400), (412, 400), (568, 320), (844, 390), (320, 568), (390, 760))
  tab = open_page()
  tab.resize(width, height)
  tab.press("s")
  wait(1s)
  toast = tab.bounding_box(css(".toasts > *"))
  for part in [css(".hint"), css(".score"), "Squeeze"] {
    expect not toast.overlaps(tab.bounding_box(part))
  }
}

test "on a phone everything fits" {
  tab = open_phone()
  expect not tab.overflows_horizontally(css("html"))
  expect tab.bounding_box("Start again").y < 730.0
}

test "on a small phone, the Sound button is on the screen" {
  tab = open_phone()
  tab.resize(320, 568)
  box = tab.bounding_box("Sound")
  expect box.x + box.width <= 320.0
}

test "at any width from 320 pixels, the page and each of its buttons' labels fit" {
  tab = open_phone()
  for width in [320, 340, 360, 375, 412, 496, 497, 640, 704, 705, 820, 1088, 1089, 1600] {
    tab.resize(width, 700)
    expect not tab.overflows_horizontally(css("html"))
    expect not tab.overflows_horizontally(css(".toolbar button"))
  }
}

test "on a phone, every button can be read and tapped" {
  set_time_limit(2m)
  tab = open_phone()
  dip_by_keys(tab)
  expect not tab.overflows_horizontally(css("html"))
  expect not tab.overflows_horizontally(css(".toolbar button"))
  boxes = tab.bounding_boxes(css(".toolbar button"))
  expect boxes.size == 7
  for box in boxes {
    expect box.width >= 32.0 and box.height >= 40.0
    expect box.x >= 0.0 and box.x + box.width <= 390.0 and box.y + box.height <= 760.0
  }
}

test "the table's longest figures fit in their cells, and the table in its place" {
  tab = open_page()
  for width in [320, 390, 720, 1000, 1600] {
    tab.resize(width, 800)
    expect not tab.overflows_horizontally(css(".census tbody tr:last-child td:last-child"))
    expect tab.bounding_box(css(".census table")).width <= tab.bounding_box(css(".census")).width

    // A line of 12-pixel text is 14 high. The figures are the same size as these headings.
    expect tab.bounding_boxes(css(".census th > *")).count(box => box.height >= 14.0) == 6
  }
}
