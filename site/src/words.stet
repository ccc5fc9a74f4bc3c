// How amounts and dates are written on the screens.
import locale
import ../../share/rates { Money, currency }

pub fn money(amount: Money) -> Text { locale.money(amount, currency) }

pub fn foremen(names: [Text]) -> Text {
  if names.is_empty() { "No foreman" } else { locale.list(names) }
}
