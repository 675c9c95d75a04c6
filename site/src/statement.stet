// One person's bill, as they and the managers see it.
import fields
import locale
import time
import extra/data_table
import ../../share/money { Usd }
import ../../share/rooms { Bed }
import ../../share/split { Nightly }
import ../../src/bills { Line, Statement }
import ./words

data Row {
  id: Text,
  city: Text,
  check_in: time.Date,
  bed: Bed,
  nights: Int,
  nightly: Usd,  // The column sorts by their cheapest night.
  dearest: Usd,
  amount: Usd,
  is_billed: Bool,
}

Row is fields.Fields

pub view StatementTotals(statement: Statement) {
  live totals = statement.totals

  <dl class="stats totals">
    <div>
      <dt>
        if @totals.balance < 0 { "In credit" } else { "To pay" }
      </dt>
      <dd>{words.dollars(@totals.balance.abs())}</dd>
    </div>
    <div><dt>"Billed so far"</dt><dd>{words.dollars(@totals.billed)}</dd></div>
    <div><dt>"Paid so far"</dt><dd>{words.dollars(@totals.paid)}</dd></div>
    <div><dt>"Not billed yet"</dt><dd>{words.dollars(@totals.to_come)}</dd></div>
  </dl>
}

pub view Charges(lines: List<Line>) {
  live columns = [
    data_table.column("city", "City"),
    data_table.column("check_in", "Check-in"),
    data_table.column("bed", "Bed"),
    data_table.column("is_billed", "Billed"),
    data_table.column("nights", "Nights", numeric: true),
    data_table.column("nightly", "Per night", numeric: true),
    data_table.column("amount", "Amount", numeric: true),
  ]
  live table = data_table.table(
    lines.map(row_of),
    it => it.id,
    @columns,
    default_sort: "check_in",
    is_paged: false,
  )

  <section class="charges">
    <h2>"Hotels"</h2>
    <data_table.Table table={@table} label="Hotels" empty="No hotel nights yet.">
      view cell(row, field) {
        match field {
          "city" => <a class="wraps" href="/cities/{row.id}">{row.city}</a>
          "is_billed" => <span class="status" class.success={row.is_billed}>
            if row.is_billed { "Billed" } else { "Not yet" }
          </span>
          "check_in" => "{locale.date(row.check_in)}"
          "bed" => "{words.bed_kind(row.bed)}"
          "nights" => "{row.nights}"
          "nightly" => "{words.nightly(Nightly { low: row.nightly, high: row.dearest })}"
          else => <span class="amount" class.muted={not row.is_billed}>
            {words.dollars(row.amount)}
          </span>
        }
      }
    </data_table.Table>
  </section>
}

fn row_of(line: Line) -> Row {
  Line { city_id, stay, bed, dates, nights, nightly, amount, is_billed } = line
  Row {
    id: city_id,
    city: stay.city,
    check_in: dates.arrival(stay),
    bed,
    nights,
    nightly: nightly.low,
    dearest: nightly.high,
    amount,
    is_billed,
  }
}
