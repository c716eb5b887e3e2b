// Fits text to the page. The viewer chooses the font, so each character is allowed about as much
// room as it takes in DejaVu Serif, the widest of the likely ones. Lengths are in pixels.
import unicode

// The room for one line of text, and the size of its font, which style.html has to match.
pub data Column { width: F64, font_size: F64 }

const wide_letters = "mwæœŉĳωώψφжмтфшщыюљњMWÆŒŴΜΉМЖШЩЫЮЉЊ"

pub fn width_of(text: Str, font_size: F64) -> F64 {
  var total = 0.0
  for c in text.chars { total += share_of_font_size(c) }
  total * font_size
}

fn share_of_font_size(c: Char) -> F64 {
  match c {
    ' ' | ',' | '-' | '.' | '/' | ':' | ';' | '\'' | 'i' | 'j' | 'l' => 0.35
    '(' | ')' | '!' | '"' | '_' | 'I' | 'f' | 'r' | 't' | '₀'..='₉' => 0.5
    'a' | 'c' | 'e' | 's' | 'v' | 'x' | 'y' | 'z' => 0.6
    _ if wide_letters.contains("{c}") => 1.2
    'a'..='z' | '0'..='9' => 0.65
    else => match unicode.category(c) {
      :nonspacing_mark | :enclosing_mark | :format => 0.0
      :lowercase_letter => 0.7
      :uppercase_letter => 0.9
      :other_letter => 1.0
      else => 1.25
    }
  }
}

// Breaks text at spaces, and inside a word only if it's longer than a line.
pub fn Column.wrap(self, text: Str) -> List<Text> {
  space = width_of(" ", @font_size)
  var lines = List<Text>(), used = @width
  for word in text.words() {
    if used + space + width_of(word, @font_size) > @width {
      lines.push("")
      used = 0.0
    } else {
      lines[lines.size - 1].add(" ")
      used += space
    }

    for c in word.chars {
      width = share_of_font_size(c) * @font_size
      if used + width > @width {
        lines.push("")
        used = 0.0
      }

      lines[lines.size - 1].push_char(c)
      used += width
    }
  }

  lines
}
