// The figures in the table: how much of each stuff is in each place, in steps that a child can
// read.
import ./land { Pool, first_puddle }
import ./ledger { Ledger, supply }
import ./liquid { Stuff, salt_per_gram, water_per_gram }

pub table Place | label: Str {
  sponges       | "Sponges"
  sacks         | "Sacks"
  falling       | "Falling"
  puddles       | "Puddles"
  bowl          | "Mixing bowl"
  pools         | "Three pools"
  river         | "River"
}

// Water and salt are shown in grams, and a dye in thousandths of its supply.
pub fn step_of(stuff: Stuff) -> Int {
  match stuff {
    :water => water_per_gram
    :salt => salt_per_gram
    else => supply.amount(stuff) / 1000
  }
}

pub fn written(steps: Int, stuff: Stuff) -> Text {
  if stuff is :water | :salt { "{steps.with_commas()} g" } else { "{steps / 10}.{steps % 10}%" }
}

fn amount_in(ledger: Ledger, place: Place, stuff: Stuff) -> Int {
  match place {
    :sponges => ledger.in_pores(0, ledger.pores.size).amount(stuff)
    :sacks => if stuff == :salt { ledger.sacks.sum() } else { 0 }
    :falling => ledger.in_drops().amount(stuff)
    :puddles => ledger.in_hollows(first_puddle, ledger.hollows.size).amount(stuff)
    :bowl => ledger.hollows[Int(Pool.bowl)].amount(stuff)
    :pools => ledger.in_hollows(0, Int(Pool.bowl)).amount(stuff)
    :river => ledger.hollows[Int(Pool.river)].amount(stuff)
  }
}

// A figure for each place, in steps.
pub fn column(ledger: Ledger, stuff: Stuff) -> List<Int> {
  claim result.size == Place.all.size
  claim result.sum() == match stuff {
    :water => 210_000
    :salt => 4000
    else => 1000
  }

  claim every place: Place {
    (result[Int(place)] * step_of(stuff) - amount_in(ledger, place, stuff)).abs() < step_of(stuff)
  }

  rounded(Place.all.map(place => amount_in(ledger, place, stuff)), step_of(stuff))
}

// Rounds each amount to whole steps, and keeps their sum. All go down, and then those that lost the
// most go up instead.
fn rounded(amounts: [Int], step: Int) -> List<Int> {
  require step > 0 and amounts.sum() % step == 0
  claim result.size == amounts.size and result.sum() * step == amounts.sum()
  claim every i, amount in amounts { (result[i] * step - amount).abs() < step }
  claim every i, amount in amounts { amount != 0 or result[i] == 0 }

  var figures = amounts.map(amount => amount.floor_div(step))
  while figures.sum() * step < amounts.sum() {
    var neediest = 0
    for i in 1..amounts.size {
      if amounts[i] - figures[i] * step > amounts[neediest] - figures[neediest] * step {
        neediest = i
      }
    }

    figures[neediest] += 1
  }

  figures
}

test "figures are rounded so as to keep their sum, and nothing is made of nothing" {
  expect rounded([14, 0, 13, 13], 10) == [2, 0, 1, 1]
  expect rounded([15, 15, 0, 15, 15], 10) == [2, 2, 0, 1, 1]
  expect rounded([1, 9, 20], 10) == [0, 1, 2]
  expect rounded([], 10).is_empty()
}

test "grams are whole, and percentages have a tenth" {
  expect [0, 4000].map(steps => written(steps, :salt)) == ["0 g", "4,000 g"]
  expect [0, 7, 1000].map(steps => written(steps, :red)) == ["0.0%", "0.7%", "100.0%"]
}
