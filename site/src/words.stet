// How the screens write amounts and dates.
import locale
import ../../share/money { Usd }
import ../../share/stay { Stay }

pub fn dollars(amount: Usd) -> Text { locale.money(amount, "USD") }

pub fn nights(count: Int) -> Text { count.with_noun("night", "nights") }

pub fn dates(stay: Stay) -> Text {
  "{locale.date(stay.check_in, :month_and_day)} – {locale.date(stay.check_out())}"
}
