// A manager's list of everyone's bills, and one of those in full.
import fields
import icons { Icon }
import extra/data_table
import ../../share/money { Usd }
import ../../src/ledger { Account }
import ./calendar
import ./layout { PersonName, Shell }
import ./payments { PaymentDialog, Payments }
import ./spreadsheet
import ./statement { Charges, StatementTotals }
import ./words

data Row { id: Text, name: Text, is_touring: Bool, billed: Usd, paid: Usd, balance: Usd }
Row is fields.Fields

view LedgerScreen() at "/bills" in Shell {
  live accounts = await Server.ledger.accounts()
  live rows = @accounts.map(row_of)
  live columns = [
    data_table.column("name", "Performer"),
    data_table.column("billed", "Billed", numeric: true),
    data_table.column("paid", "Paid", numeric: true),
    data_table.column("balance", "Balance", numeric: true),
  ]
  live table = data_table.table(@rows, it => it.id, @columns, default_sort: "name", is_paged: false)
  live owing = @rows.filter(row => row.balance > 0)

  <title>"All bills"</title>
  <header>
    <h1>"All bills"</h1>
    <button on.click={download_bills(@table.matching_rows())}>
      <Icon name={icons.download}/>"Download for payroll"
    </button>
  </header>
  <dl class="stats totals">
    <div>
      <dt>"Still to collect"</dt>
      <dd>{words.dollars(@owing.sum(row => row.balance))}</dd>
      <dd>"from {@owing.size.with_noun("person", "people")}"</dd>
    </div>
    <div><dt>"Billed so far"</dt><dd>{words.dollars(@rows.sum(row => row.billed))}</dd></div>
    <div><dt>"Paid so far"</dt><dd>{words.dollars(@rows.sum(row => row.paid))}</dd></div>
  </dl>
  <data_table.Table table={@table} label="Bills" empty="Nobody is on tour yet.">
    view cell(row, field) {
      match field {
        "name" => <a class="row-link row" href="/bills/{row.id}" aria-label="{row.name}'s bill">
          <PersonName name={row.name}/>
          if not row.is_touring { <span class="badge">"Off tour"</span> }
        </a>
        "billed" => "{words.dollars(row.billed)}"
        "paid" => "{words.dollars(row.paid)}"
        else => <b class.success={row.balance <= 0}>{words.balance(row.balance)}</b>
      }
    }
  </data_table.Table>
}

fn download_bills(rows: [Row]) {
  var sheet: List<List<Text>> = [["Performer", "Billed ($)", "Paid ($)", "Balance ($)"]]
  for row in rows {
    sheet.push([row.name, "{row.billed}", "{row.paid}", "{row.balance}"])
  }

  spreadsheet.download("Bills {calendar.today}", sheet)
}

fn row_of(account: Account) -> Row {
  Account { id, name, is_touring, totals } = account
  Row { id, name, is_touring, billed: totals.billed, paid: totals.paid, balance: totals.balance }
}

view StatementScreen(id: Text) at "/bills/{id}" in Shell {
  live bill = await Server.ledger.statement(id)
  var is_recording = false

  <title>"{@bill.name}'s bill"</title>
  <header>
    <h1>"{@bill.name}'s bill"</h1>
    <button class="primary" on.click={@is_recording = true}>
      <Icon name={icons.plus}/>"Record a payment"
    </button>
  </header>
  <StatementTotals statement={@bill}/>
  <Charges lines={@bill.lines}/>
  <Payments statement={@bill} may_void/>
  if @is_recording {
    <PaymentDialog statement={@bill} on.close={@is_recording = false}/>
  }
}
