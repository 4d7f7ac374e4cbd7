// Reads amounts of money, as people and spreadsheets write them.
import ../funding { Amount, Money }

// Reads 1250, 1250.5 or $1,250.50. Money.read alone would accept too much: 1.200 may mean twelve
// hundred, and 1.2E+11 is a number that a spreadsheet has rounded.
pub fn parse(text: Str) -> Amount? {
  number = text.trim_prefix("$")
  (whole, fraction) = number.cut('.')
  if not number.bytes.all(byte => byte is '0'..='9' | ',' | '.') { return none }
  if fraction is some(places) and (places.size > 2 or places.has(',')) { return none }

  digits = whole.replace(",", "")
  if whole.has(',') and (try digits.to_int()).with_commas() != whole { return none }
  Amount.of(try Money.read(number.replace(",", "")))
}

pub fn is_negative(text: Str) -> Bool { text.starts_with("-") or text.starts_with("(") }

// Takes off one minus sign, or one pair of parentheses.
pub fn without_sign(text: Str) -> Str {
  text.strip_prefix("(")?.strip_suffix(")") else text.trim_prefix("-")
}
