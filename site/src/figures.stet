// The figures in the table: how much of each stuff is in each place, in steps that a child can
// read.
import ./land { Pool, first_puddle }
import ./ledger { Ledger, supply }
import ./liquid { Stuff, salt_per_gram, water_per_gram }

pub table Place | label: Str {
  sponges       | "Sponges"
  sacks         | "Sacks"
  falling       | "Falling"
  puddles       | "Puddles"
  bowl          | "Mixing bowl"
  pools         | "Three pools"
  river         | "River"
}

// Water and salt are shown in grams, and a dye in thousandths of its supply.
pub fn step_of(stuff: Stuff) -> Int {
  match stuff {
    :water => water_per_gram
    :salt => salt_per_gram
    else => supply.amount(stuff) / 1000
  }
}

pub fn written(steps: Int, stuff: Stuff) -> Text {
  if stuff is :water | :salt { "{steps.with_commas()} g" } else { "{steps / 10}.{steps % 10}%" }
}

fn amount_in(ledger: Ledger, place: Place, stuff: Stuff) -> Int {
  match place {
    :sponges => ledger.in_pores(0, ledger.pores.size).amount(stuff)
    :sacks => if stuff == :salt { ledger.sacks.sum() } else { 0 }
    :falling => ledger.in_drops().amount(stuff)
    :puddles => ledger.in_hollows(first_puddle, ledger.hollows.size).amount(stuff)
    :bowl => ledger.hollows[Int(Pool.bowl)].amount(stuff)
    :pools => ledger.in_hollows(0, Int(Pool.bowl)).amount(stuff)
    :river => ledger.hollows[Int(Pool.river)].amount(stuff)
  }
}

fn amounts_of(ledger: Ledger, stuff: Stuff) -> List<Int> {
  claim result.size == Place.all.size and result.sum() == supply.amount(stuff)
  claim every place: Place { result[Int(place)] == amount_in(ledger, place, stuff) }

  spec hollows = ledger.hollows
  prove hollows.sum(liquid => liquid.amount(stuff))
    == hollows[..3].sum(liquid => liquid.amount(stuff))
      + hollows[3].amount(stuff)
      + hollows[4].amount(stuff)
      + hollows[5..].sum(liquid => liquid.amount(stuff))
  amounts = Place.all.map(place => amount_in(ledger, place, stuff))
  prove amounts.sum()
    == amounts[0] + amounts[1] + amounts[2] + amounts[3] + amounts[4] + amounts[5] + amounts[6]
  prove amounts[0] == ledger.pores.sum(pore => pore.liquid.amount(stuff))
  prove amounts[2] == ledger.drops.sum(drop => drop.liquid.amount(stuff))
  prove amounts[3] == hollows[5..].sum(liquid => liquid.amount(stuff))
  prove amounts[5] == hollows[..3].sum(liquid => liquid.amount(stuff))
  amounts
}

// A figure for each place, in steps.
pub fn column(ledger: Ledger, stuff: Stuff) -> List<Int> {
  claim result.size == Place.all.size
  claim result.sum() == match stuff {
    :water => 210_000
    :salt => 4000
    else => 1000
  }

  claim every place: Place {
    (result[Int(place)] * step_of(stuff) - amount_in(ledger, place, stuff)).abs() < step_of(stuff)
  }

  rounded(amounts_of(ledger, stuff), step_of(stuff))
}

// Rounds each amount to whole steps, and keeps their sum. All go down, and then those that lost the
// most go up instead.
fn rounded(amounts: [Int], step: Int) -> List<Int> {
  require step > 0 and amounts.sum() % step == 0
  claim result.size == amounts.size and result.sum() * step == amounts.sum()
  claim every i, amount in amounts { (result[i] * step - amount).abs() < step }
  claim every i, amount in amounts { amount != 0 or result[i] == 0 }

  var figures = List<Int>(), lost = List<Int>()
  for at, amount in amounts {
    invariant figures.size == at and lost.size == at
    invariant figures.sum() * step + lost.sum() == amounts[..at].sum() and lost.sum() >= 0
    invariant every i in 0..at {
      figures[i] * step + lost[i] == amounts[i] and lost[i].abs() < step
    }

    figures.push(amount.floor_div(step))
    lost.push(amount.floor_mod(step))
  }

  while lost.sum() > 0 {
    invariant figures.size == amounts.size and lost.size == amounts.size
    invariant figures.sum() * step + lost.sum() == amounts.sum() and lost.sum() > -step
    invariant every i, amount in amounts {
      figures[i] * step + lost[i] == amount and lost[i].abs() < step
    }

    most = lost.max() else panic("something was lost")
    neediest = lost.find(most) else panic("the most is one of them")
    figures[neediest] += 1
    lost[neediest] -= step
  }

  figures
}

test "figures are rounded so as to keep their sum, and nothing is made of nothing" {
  expect rounded([14, 0, 13, 13], 10) == [2, 0, 1, 1]
  expect rounded([15, 15, 0, 15, 15], 10) == [2, 2, 0, 1, 1]
  expect rounded([1, 9, 20], 10) == [0, 1, 2]
  expect rounded([], 10).is_empty()
}

test "grams are whole, and percentages have a tenth" {
  expect [0, 4000].map(steps => written(steps, :salt)) == ["0 g", "4,000 g"]
  expect [0, 7, 1000].map(steps => written(steps, :red)) == ["0.0%", "0.7%", "100.0%"]
}
