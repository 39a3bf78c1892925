const red_pool = 0
const blue_pool = 2
const bowl = 3
const flight = Flight { at: Vector {}, source: 0 }

test "water that's soaked up and squeezed out arrives with its dye" {
  var ledger = Ledger([:coarse], 0)
  ledger.soak(0, red_pool, 300)
  ledger.soak(0, blue_pool, 5000)
  expect ledger.pores[0].liquid == Liquid { water: 1000, red: 300_000, blue: 700_000 }

  ledger.resize(0, 200, flight)
  expect ledger.in_drops() == Liquid { water: 800, red: 240_000, blue: 560_000 }

  ledger.land_drop(0, bowl)
  expect ledger.drops.is_empty()
  expect ledger.hollows[bowl] == Liquid { water: 800, red: 240_000, blue: 560_000 }
  expect ledger.hollows[blue_pool] == Liquid { water: 199_300, blue: 199_300_000 }
}

test "a drop that doesn't fit in a part falls on with the rest" {
  var ledger = Ledger([:coarse, :fine], 0)
  ledger.soak(0, red_pool, 1000)
  ledger.soak(1, blue_pool, 980)
  ledger.drip(0, 50, flight)
  ledger.catch_drop(0, 1)
  expect ledger.pores[1].liquid == Liquid { water: 1000, red: 20_000, blue: 980_000 }
  expect ledger.in_drops() == Liquid { water: 30, red: 30_000 }

  ledger.catch_drop(0, 0)
  expect ledger.drops.is_empty()
}

test "trading comes to rest with most of the water in the finer part" {
  var ledger = Ledger([:coarse, :fine], 0)
  ledger.soak(0, red_pool, 1000)
  while ledger.trade(0, 1, 0, 1) + ledger.trade(1, 0, 0, 1) > 0 {}

  // Their suctions balance when the fine one has five sixths.
  expect ledger.pores.map(pore => pore.liquid.red) == [167_000, 833_000]
}

test "water takes a quarter of its weight in salt and no more, and a sack gives only what it has" {
  var ledger = Ledger([:coarse], 0)
  expect ledger.melt_into_pore(0, 0, full_sack) == 0

  ledger.soak(0, red_pool, 1000)
  expect ledger.melt_into_pore(0, 0, 10 * salt_per_gram) == 10 * salt_per_gram
  expect ledger.melt_into_pore(0, 0, full_sack) == 15 * salt_per_gram
  expect ledger.melt_into_hollow(0, blue_pool, full_sack) == 1975 * salt_per_gram
  expect ledger.sacks == [0, full_sack] and ledger.total() == supply
}

test "filling the sacks gets the salt back from wherever it went, and leaves the water and dye" {
  (river, puddle) = (4, 5)
  var fresh = Ledger([:coarse], 1)
  fresh.soak(0, red_pool, 1000)
  fresh.drain(blue_pool, bowl, 4000)
  fresh.drain(red_pool, puddle, 400)

  var salted = copy fresh
  salted.melt_into_pore(0, 0, 20 * salt_per_gram)
  for hollow in [blue_pool, bowl, river, puddle] {
    expect salted.melt_into_hollow(hollow % 2, hollow, 10 * salt_per_gram) > 0
  }

  salted.drip(0, 60, flight)
  fresh.drip(0, 60, flight)
  expect salted.in_drops().salt > 0
  salted.fill_sacks()
  expect salted == fresh
}
