// Exact amounts of money, as programs and Brazilians write them.

pub type Reais = Decimal(2)
pub type Amount = Reais where it >= 0

// Reads 1234.50, 1234,50 or R$ 1.234,50. Nothing is rounded, so a dot before three digits can only
// mark thousands.
pub fn parse(text: Str) -> Amount? {
  number = text.trim_prefix("R$").trim_prefix("\u{a0}").trim()
  (before_comma, after_comma) = number.cut(',')
  if is_in_thousands(before_comma) {
    return from_digits(before_comma.replace(".", ""), after_comma)
  }

  if after_comma is not none { return from_digits(before_comma, after_comma) }

  (before_dot, after_dot) = number.cut('.')
  from_digits(before_dot, after_dot)
}

fn is_in_thousands(text: Str) -> Bool {
  (first, some(rest)) = text.cut('.') else return false
  1 <= first.size <= 3 and first[0] != '0' and rest.split('.').all(group => group.size == 3)
}

fn from_digits(whole: Str, fraction: Str?) -> Amount? {
  cents = fraction else "00"
  if not is_digits(whole) or not is_digits(cents) or cents.size > 2 { return none }
  Amount.of(try Reais.read("{whole}.{cents}"))
}

fn is_digits(text: Str) -> Bool {
  not text.is_empty() and text.bytes.all(byte => byte.is_digit())
}

// Writes an amount for people to read, as in R$ 1.234,50.
pub fn show(amount: Reais) -> Text {
  whole = (amount.units / 100).with_commas().replace(",", ".")
  "R$ {whole},{(amount.units % 100).zero_pad(2)}"
}
