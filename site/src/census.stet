// A count of where all the water, salt and dye is, as a table under the picture.
import fields { Fields }
import extra/data_table
import ./figures { Place }
import ./ledger { Ledger }
import ./liquid { Stuff }
import ./play

data Line { place: Text, water: Text, salt: Text, red: Text, yellow: Text, blue: Text }
Line is Fields

fn line(place: Str, figure: fn(Stuff) -> Int) -> Line {
  Line {
    place,
    water: figures.written(figure(:water), :water),
    salt: figures.written(figure(:salt), :salt),
    red: figures.written(figure(:red), :red),
    yellow: figures.written(figure(:yellow), :yellow),
    blue: figures.written(figure(:blue), :blue),
  }
}

fn count(ledger: Ledger) -> List<Line> {
  (columns, total) = (Stuff.all.map(stuff => figures.column(ledger, stuff)), ledger.total())
  Place.all.map(place => line(place.label, stuff => columns[Int(stuff)][Int(place)]))
    + [line("All together", stuff => total.amount(stuff) / figures.step_of(stuff))]
}

fn figure_column(field: Str, label: Str) -> data_table.Column {
  data_table.column(field, label, sortable: false, numeric: true)
}

pub view Census() {
  var lines = count(play.world.ledger)

  // Figures that changed in every frame couldn't be read.
  task recount {
    loop {
      await sleep(250ms)
      @lines = count(play.world.ledger)
    }
  }

  live columns = [
    data_table.column("place", "Where", sortable: false),
    figure_column("water", "Water"),
    figure_column("salt", "Salt"),
    figure_column("red", "Red"),
    figure_column("yellow", "Yellow"),
    figure_column("blue", "Blue"),
  ]
  live table = data_table.table(@lines, row => row.place, @columns)

  <section class="census">
    <h2>"Where has it all gone?"</h2>
    <p>
      "All the water, salt and dye is somewhere, even the salt that has melted. Whatever you do, "
      "the last line stays the same."
    </p>
    <data_table.Table table={@table} label="Water, salt and dye" cards={false}/>
  </section>
}
