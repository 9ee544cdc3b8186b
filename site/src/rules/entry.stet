// Reads what the planner types over a figure.
import ./request { Total }

pub table Mistake  | message: Str {
  unreadable       | "Type a number like 1200, or a change like +50 or -5%."
  unsigned_percent | "Put + or - before a percentage."
  fraction         | "Travelers come in whole numbers."
  below_zero       | "That would be fewer than none."
  too_large        | "That's more travelers than there are people."
}

// Numbers are read to four places, which is as far as a whole number of travelers in 万 can go.
type Number = Decimal(4)

const one: i128 = 10_000

const suffixes: [(Str, Int)] = [("k", 1000), ("千", 1000), ("w", 10_000), ("万", 10_000)]

// Reads a value such as "1,200" or "2.6万", or a change to `current` such as "+50" or "-5%".
pub fn read_entry(typed: Str, current: Int) -> Total fails Mistake {
  text = tidied(typed)
  sign = if text.starts_with("+") { 1 } else if text.starts_with("-") { -1 } else { 0 }
  rest = if sign == 0 { text[..] } else { text[1..] }
  amount = if rest.strip_suffix("%") is some(percent) {
    if sign == 0 { fail Mistake.unsigned_percent }
    (read_number(percent) * current + 50 * one) / (100 * one)
  } else {
    read_travelers(rest)
  }

  value = if sign == 0 { amount } else { amount * sign + current }
  if value < 0 { fail Mistake.below_zero }
  Total.of(value) else fail Mistake.too_large
}

// Reads just a value, for where there's no figure that a change could start from.
pub fn read_value(text: Str) -> Total fails Mistake {
  Total.of(read_travelers(tidied(text))) else fail Mistake.too_large
}

// A Chinese input method may type the wide forms of digits and signs, and 。 for the point.
fn tidied(typed: Str) -> Text {
  var text = ""
  for char in typed.chars {
    match char {
      ' ' | '\u{3000}' | '=' | '＝' => {}
      '−' => text.push('-')
      '。' => text.push('.')
      '！'..='～' => text.push(u8(u32(char) - 0xfee0))
      else => text.push_char(char)
    }
  }

  text.lower_ascii()
}

fn read_travelers(text: Str) -> i128 fails Mistake {
  (suffix, scale) = suffixes.first_where(it => text.ends_with(it.0)) else ("", 1)
  units = read_number(text.strip_suffix(suffix) else text) * scale
  if units % one != 0 { fail Mistake.fraction }
  units / one
}

// Commas have to mark thousands, since "1,5" may have been meant as one and a half.
fn read_number(text: Str) -> i128 fails Mistake {
  (whole, decimals) = text.cut('.')
  groups = whole.split(',').list()
  is_plain = text.bytes.all(byte => byte.is_digit() or byte is ',' | '.')
  is_grouped =
    groups.size == 1 or (1 <= groups[0].size <= 3 and groups[1..].all(it => it.size == 3))
  if not is_plain or not is_grouped or (decimals else "").has(',') { fail Mistake.unreadable }
  if groups.sum(it => it.size) > 14 { fail Mistake.too_large }
  number = Number.read(text.replace(",", "")) else fail Mistake.unreadable
  i128(number.units)
}
