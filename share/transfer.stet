// Money that has changed hands between a performer and the company.
import ./money { Amount, Usd }
import ./stay { Day }

pub type Kind = payment | refund
pub type Note = Text where it.char_count() <= 200, "Keep the note to 200 characters."
pub data Transfer { kind: Kind, amount: Amount, date: Day, note: Note }

// How much this takes off what the performer owes.
pub fn Transfer.credit(self) -> Usd {
  amount: Usd = @amount
  if @kind == :payment { amount } else { -amount }
}
