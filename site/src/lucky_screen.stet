// The line for the lucky room.
import fields
import icons { Icon }
import extra/data_table
import ../../src/luck
import ./layout { PersonName, Shell }

data Row { id: Text, place: Int, name: Text, turns: Int, nights: Int, cities: Text }
Row is fields.Fields

view LuckyScreen() at "/lucky" in Shell {
  live line = await Server.luck.line()
  live columns = [
    data_table.column("place", "Place", width: 90),
    data_table.column("name", "Name"),
    data_table.column("turns", "Turns", numeric: true),
    data_table.column("nights", "Nights", numeric: true),
    data_table.column("cities", "Where", sortable: false),
  ]
  live table =
    data_table.table(rows_of(@line), it => it.id, @columns, default_sort: "place", is_paged: false)

  <title>"The lucky room"</title>
  <header>
    <hgroup>
      <h1>"The lucky room"</h1>
      <p>
        "When the sharers are an odd number, one gets a room alone and pays no more than the rest."
      </p>
    </hgroup>
  </header>
  if @line.first() is some(next) {
    <div class="marquee">
      <p><Icon name={icons.star}/>"Next in line"<Icon name={icons.star}/></p>
      <h2>{next.name}</h2>
      <small>
        "If they aren't sharing in that city, it passes down the line and they keep their place."
      </small>
    </div>
  }
  <data_table.Table table={@table} label="The line" empty="Nobody is on tour yet." cards={false}>
    view cell(row, field) {
      match field {
        "name" => <PersonName name={row.name}/>
        "cities" => <span class="muted">
          if row.turns == 0 { "Not yet" } else { "{row.cities}" }
        </span>
        else => "{@table.cell_text(row, field)}"
      }
    }
  </data_table.Table>
  <p class="muted">
    "The fewest turns go first. Ties go to the fewest lucky nights, then the longest wait, then by name."
  </p>
}

fn rows_of(line: [luck.Standing]) -> List<Row> {
  List.filled_by(line.size, at => {
    luck.Standing { id, name, turns, nights, cities, .. } = line[at]
    Row { id, place: at + 1, name, turns, nights, cities: cities.join(", ") }
  })
}
