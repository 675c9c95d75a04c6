// Amounts of money, which are exact to the cent.

pub type Usd = Decimal(2)

// The upper limit catches a missing decimal point, and keeps every total far from overflowing.
pub type Price = Usd where 0.01 <= it <= 9_999.99, "Enter a price from 0.01 to 9,999.99."

pub type Amount = Usd where 0.01 <= it <= 999_999.99, "Enter an amount from 0.01 to 999,999.99."
