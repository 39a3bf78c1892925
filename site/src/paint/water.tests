import test_tabs { wait }
import ../land { Pool }
import ../tabs { bowl_floor, color_at, figure, open_page }
import ../vector { xy }

with test_tabs

test "each pool is painted in its own color, and the bowl is empty" {
  tab = open_page()
  [red, yellow, blue, bowl, _] =
    Pool.all.map(pool => color_at(tab, xy(pool.middle(), 680.0))) else panic("five pools")
  expect red.r > 180 and red.g < 80 and red.b < 80
  expect yellow.r > 200 and yellow.g > 160 and yellow.b < 80
  expect blue.r < 80 and blue.b > 160
  expect bowl.r > 240 and bowl.g > 240 and bowl.b > 230
}

test "the bowl's water is painted as high as the table says" {
  tab = open_page()
  tab.click("Wring")
  wait(4s)
  level = Pool.bowl.floor - F64(figure(tab, :bowl, :water)) / 55.0
  expect level < Pool.bowl.floor - 18.0
  expect color_at(tab, xy(bowl_floor.x, level + 5.0)).r < 90
  expect color_at(tab, xy(bowl_floor.x, level - 5.0)).r > 240
}
