// The table of where all the water, salt and dye is.
import test_tabs { css, wait }
import ../cast
import ../figures { Place }
import ../tabs { census, drag_mouse, expect_columns_to_add_up, figure, open_page }
import ../vector { xy }

with test_tabs

test "the table says where everything is, and its lines add up to a total that never changes" {
  tab = open_page()
  expect tab.texts(css(".census th")) == ["Where", "Water", "Salt", "Red", "Yellow", "Blue"]
  expect tab.texts(css(".census tbody td")).chunks(6).map(line => line.join(" | ")) == [
    "Sponges | 1,200 g | 0 g | 0.0% | 0.0% | 6.0%",
    "Sacks | 0 g | 4,000 g | 0.0% | 0.0% | 0.0%",
    "Falling | 0 g | 0 g | 0.0% | 0.0% | 0.0%",
    "Puddles | 0 g | 0 g | 0.0% | 0.0% | 0.0%",
    "Mixing bowl | 0 g | 0 g | 0.0% | 0.0% | 0.0%",
    "Three pools | 58,800 g | 0 g | 100.0% | 100.0% | 94.0%",
    "River | 150,000 g | 0 g | 0.0% | 0.0% | 0.0%",
    "All together | 210,000 g | 4,000 g | 100.0% | 100.0% | 100.0%",
  ]

  // This wrings it while it's carried from the bowl to the meadow, so that both get some.
  tab.click("Wring")
  wait(400ms)
  drag_mouse(tab, cast.on_peg, xy(1085.0, 480.0))
  expect figure(tab, :puddles, :blue) > 0 and figure(tab, :bowl, :blue) > 0
  expect_columns_to_add_up(tab)
}

test "an emptied bowl ends up in the river, with its dye" {
  tab = open_page()
  tab.click("Wring")
  wait(4s)
  bowl = census(tab)[Int(Place.bowl)]
  tab.click("Empty the bowl")
  wait(400ms)
  expect bowl[0] > 1000 and census(tab)[Int(Place.bowl)] == [0, 0, 0, 0, 0]
  expect census(tab)[Int(Place.river)] == [150_000 + bowl[0], 0, 0, 0, bowl[4]]
}

test "water that's in the air is counted too" {
  tab = open_page()
  tab.click("Wring")
  wait(800ms)
  expect figure(tab, :falling, :blue) > 15
  expect [Place.sponges, :falling, :bowl].sum(place => figure(tab, place, :blue)) == 60
}
