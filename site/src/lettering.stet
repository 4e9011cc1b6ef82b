// Fits a name onto a fruit.
import unicode

pub data Lettering { lines: List<Text>, font_size: F64 }

// The average width of a bold letter, as a fraction of its font's size.
const letter_width = 0.62
const smallest_font = 9.0
const largest_font = 13.0

// A long name is broken at its first space if there's a second line, then shrunk, and then cut
// short.
pub fn fit(name: Str, width: F64, has_two_lines: Bool) -> Lettering {
  (first, rest) = name.cut(' ')
  parts: List<Str> = if has_two_lines and rest is some(second) { [first, second] } else { [name] }
  most_letters = (width / (smallest_font * letter_width)).to_int_clamped(2, 20)
  lines = parts.map(part => unicode.truncate(part, most_letters))
  longest = lines.map(line => unicode.display_width(line)).max() else 1
  Lettering { lines, font_size: min(width / (F64(longest) * letter_width), largest_font) }
}

expect fit("Ada", 54.0, true) == Lettering { lines: ["Ada"], font_size: 13.0 }
expect fit("Alexandra de Silva", 54.0, true).lines == ["Alexandra", "de Silva"]
expect fit("Alexandra de Silva", 68.0, false).lines == ["Alexandra d…"]
