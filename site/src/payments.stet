// The payments on a bill, and the form in which a manager adds one.
import calls
import locale
import widgets/dialog
import ../../src/bills { ShownPayment, Statement }
import ../../src/ledger
import ./calendar
import ./layout { Field }
import ./words

pub view Payments(statement: Statement, may_void: Bool = false) {
  <section class="payments">
    <h2>"Payments"</h2>
    if statement.payments.is_empty() { <p class="empty">"No payments have been recorded."</p> }
    <ul class="list">
      for payment in statement.payments.sorted_by(it => it.transfer.date.day_number()) {
        <PaymentRow payer_id={statement.id} payment={payment} may_void={may_void}/>
      }
    </ul>
  </section>
}

view PaymentRow(payer_id: Text, payment: ShownPayment, may_void: Bool) {
  live moved = payment.transfer
  live title =
    "{if @moved.kind == :payment { "Paid" } else { "Refunded" }} {words.dollars(@moved.amount)}"

  fn void() {
    detail = "It stays on the bill, crossed out, and no longer counts."
    if await dialog.confirm("Void this entry?", detail, accept: "Void it", is_destructive: true) {
      await Server.ledger.void(payer_id, payment.number)
    }
  }

  <li>
    <div>
      if payment.voided_by is none { <b>{@title}</b> } else { <del>{@title}</del> }
      <small>
        "{locale.date(@moved.date)} · entered by {payment.recorded_by}"
        if not @moved.note.is_blank() { " · {@moved.note}" }
      </small>
    </div>
    if payment.voided_by is some(name) {
      <span class="badge">"Voided by {name}"</span>
    } else if may_void {
      <button class="ghost small" aria-label="Void: {@title}" on.click={await void()}>
        "Void"
      </button>
    }
  </li>
}

pub view PaymentDialog(statement: Statement, on.close) {
  live decision = calls.deciding_on(Int(statement.payments.size))

  <dialog.Dialog aria-label="Record a payment" on.close={on.close()}>
    <h2>"Record a payment"</h2>
    <p class="muted">"{statement.name}'s balance: {words.balance(statement.totals.balance)}"</p>
    <form
      key={statement.id}
      on.submit={
        await Server.ledger.record(statement.id, @decision.seen, form)
        on.close()
      }
    >
      <div class="field-pair">
        <Field label="Amount ($)" name="amount" inputmode="decimal" required autofocus/>
        <Field label="Date" name="date" type="date" value="{calendar.today}" required/>
      </div>
      <label>
        "Kind"
        <select name="kind" value="payment">
          <option value="payment">"They paid the company"</option>
          <option value="refund">"The company refunded them"</option>
        </select>
      </label>
      <Field label="Note" name="note" placeholder="Taken from week 6 pay" autocomplete="off"/>
      <footer>
        <button type="button" on.click={on.close()}>"Cancel"</button>
        <button class="primary">"Record"</button>
      </footer>
    </form>
  </dialog.Dialog>
}
