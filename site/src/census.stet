// A count of where all the water and dye is, as a table under the picture.
import fields { Fields }
import extra/data_table
import ./land { Pool, first_puddle }
import ./ledger { Ledger }
import ./liquid { Liquid }
import ./play

data Line { place: Text, water: Text, red: Text, yellow: Text, blue: Text }
Line is Fields

fn line(place: Str, liquid: Liquid) -> Line {
  Line {
    place,
    water: liquid.water.with_commas(),
    red: liquid.red.with_commas(),
    yellow: liquid.yellow.with_commas(),
    blue: liquid.blue.with_commas(),
  }
}

fn count(ledger: Ledger) -> List<Line> {
  [
    line("Sponges", ledger.in_pores(0, ledger.pores.size)),
    line("Falling", ledger.in_drops()),
    line("Puddles", ledger.in_hollows(first_puddle, ledger.hollows.size)),
    line("Mixing bowl", ledger.hollows[Int(Pool.bowl)]),
    line("Three pools", ledger.in_hollows(0, Int(Pool.bowl))),
    line("River", ledger.hollows[Int(Pool.river)]),
    line("All together", ledger.total()),
  ]
}

fn units_column(field: Str, label: Str) -> data_table.Column {
  data_table.column(field, label, sortable: false, numeric: true)
}

pub view Census() {
  var lines = count(play.world.ledger)

  // Figures that changed in every frame couldn't be read.
  task recount {
    loop {
      await sleep(250ms)
      @lines = count(play.world.ledger)
    }
  }

  live columns = [
    data_table.column("place", "Where", sortable: false),
    units_column("water", "Water"),
    units_column("red", "Red"),
    units_column("yellow", "Yellow"),
    units_column("blue", "Blue"),
  ]
  live table = data_table.table(@lines, row => row.place, @columns)

  <section class="census">
    <h2>"Where is the water?"</h2>
    <p>
      "Every unit of water and dye is somewhere. Whatever you do, the last line stays the same. "
      "Dye is so fine that one unit of water can carry a thousand."
    </p>
    <data_table.Table table={@table} label="Units of water and dye" cards={false}/>
  </section>
}
