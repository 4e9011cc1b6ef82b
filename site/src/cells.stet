// Reads what one cell of a paste says.
import ./ratings { Rating }

// A DNF says that a member gave the book up. It counts as a blank, and so does what's unreadable.
pub type Cell = rated(Rating) | blank | dnf | unreadable

pub fn read_cell(text: Str) -> Cell {
  claim if text == "" or text == "-" or text == "–" or text == "—" { result == :blank }

  if text.lower_ascii() is "" | "-" | "–" | "—" | "." | "?" | "n/a" | "na" { return :blank }
  if text.lower_ascii() == "dnf" { return :dnf }
  stars = count_stars(text) else read_number(without_unit(text)) else return :unreadable
  hundredths = (stars * 100.0).round().to_int() else return :unreadable
  :rated(Rating.of(hundredths) else return :unreadable)
}

fn without_unit(text: Str) -> Text {
  lower = text.lower_ascii()
  for unit in ["★", "star", "stars"] {
    if lower.strip_suffix(unit) is some(number) { return number.trim() }
  }

  lower
}

fn read_number(text: Str) -> F64? {
  whole = text.strip_suffix("½") else return read_decimal(text.replace(",", "."))
  F64(try whole.trim().parse_digits(10)) + 0.5
}

// It's none if it's off the scale, however slightly. A float rounds the nearest of those to 0 or
// 100, so there the digits other than 0 decide.
fn read_decimal(text: Str) -> F64? {
  number = try text.to_float()
  digits = text.cut('e').0.bytes.filter(byte => byte is '1'..='9')
  is_below = text.starts_with("-") and not digits.is_empty()
  is_above = number > 100.0 or (number == 100.0 and digits is ['1', _, ..])
  if is_below or is_above { none } else { number }
}

// Reads a rating that's drawn, such as "★★★½" or "★★☆☆☆". Hollow stars alone aren't a rating, and
// nor is a lone asterisk, which marks a footnote.
fn count_stars(text: Str) -> F64? {
  if text == "*" { return none }
  var stars = 0.0
  for character in text.chars {
    match character {
      '★' | '⭐' | '*' => stars += 1.0
      '½' => stars += 0.5
      '☆' | ' ' | '\u{fe0f}' => continue
      else => return none
    }
  }

  if stars > 0.0 { stars } else { none }
}
