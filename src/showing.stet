// How a reading is written out, so that no difference between two is lost on the page or the
// screen.
import unicode

// This stands for a reading that's absent.
pub const nothing = "(nothing)"

pub type Indentation = kept | dropped

// Puts a reading on one line, and shows each character that can't be seen. Its spaces are shown
// too, if those at its ends are all that it differs in from the reading that's `beside` it.
pub fn on_one_line(reading: Str, indentation: Indentation, beside: Str? = none) -> Text {
  if reading.is_empty() { return nothing }
  if beside is some(other) and reading != other and reading.trim() == other.trim() {
    return reading.chars.map(visible).join("")
  }

  trimmed = match indentation {
    :kept => reading.trim_end()
    :dropped => reading.trim()
  }

  trimmed.chars.map(char => if char is ' ' { " " } else { visible(char) }).join("")
}

// Shows a character that can't be seen. A middle dot won't do for a space, since it could be taken
// for a decimal point.
pub fn visible(char: Char) -> Text {
  match char {
    ' ' => "␣"
    '\n' => "↵"
    _ if unicode.is_default_ignorable(char) => "<U+{Int(char).hex(4)}>"
    else => "{char}"
  }
}

test "a reading is shown on one line, with its spaces only where they're the difference" {
  expect on_one_line("  cod 12\nha\u{200b}ke \n", :kept) == "  cod 12↵ha<U+200b>ke"
  expect on_one_line("  cod 12 ", :dropped, beside: "  cad 12 ") == "cod 12"
  expect on_one_line("  cod 12 ", each(Indentation.all), beside: "cod 12\n") == "␣␣cod␣12␣"
  expect on_one_line("", :dropped, beside: "cod ") == "(nothing)"
}
