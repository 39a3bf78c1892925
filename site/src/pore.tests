fn holding(grain: Grain, water: Int) -> Pore { Pore { grain, liquid: Liquid { water } } }

test "a fine part steals from a coarse one, even one that's drier" {
  // Their suctions are 120 × 700 and 600 × 500, and each unit closes the gap by 720.
  expect flow(holding(:coarse, 300), holding(:fine, 500), 0, 10) == 30
  expect flow(holding(:fine, 500), holding(:coarse, 300), 0, 10) == 0
}

test "water runs down between parts that are alike" {
  damp = holding(:coarse, 500)
  expect flow(damp, damp, -24, 1) == 100
  expect flow(damp, damp, 24, 1) == 0
}

test "a dry part lifts water as high as its pull, and no higher" (grain: Grain) {
  expect flow(holding(grain, 1000), holding(grain, 0), grain.pull - 2, 1) > 0
  expect flow(holding(grain, 1000), holding(grain, 0), grain.pull, 1) == 0
}

test "a part that's squeezed shut takes nothing" {
  expect flow(holding(:coarse, 1000), Pore { grain: :fine, space: 0 }, -100, 1) == 0
}

test "closing the pores drives out what no longer fits, in whole drops" {
  var pore = holding(:medium, 600)
  expect pore.resize(600, 50).water == 0
  expect pore.resize(590, 50).water == 50
  expect pore.resize(100, 50).water == 450
  expect pore.liquid.water == 100
}
