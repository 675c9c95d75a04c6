// A performer's own running bill.
import ../../src/bills
import ./layout { Shell }
import ./payments { Payments }
import ./statement { Charges, StatementTotals }

view MyBillScreen() at "/my-bill" in Shell {
  live mine = await Server.bills.mine()

  <title>"My bill"</title>
  <h1>"My bill"</h1>
  <StatementTotals statement={@mine}/>
  <Charges lines={@mine.lines}/>
  <Payments statement={@mine}/>
}
