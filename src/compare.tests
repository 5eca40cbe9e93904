// Returns the spacings under which the two readings agree.
fn spacings(first: Str, second: Str, ignores_case: Bool = false) -> List<Spacing> {
  Spacing.all.filter(spacing => agree(first, second, Tolerance { ignores_case, spacing }))
}

test "each spacing ignores what it says" {
  expect spacings("cod\n\nhake\n", "cod\nhake\n") == [:exact, :extra, :loose]
  expect spacings("  cod   12 \n  hake\n", "cod 12\nhake\n") == [:extra, :loose]
  expect spacings("12\n5\n", "12 5\n") == [:loose]
  expect spacings("by catch 12 kg\n", "bycatch 12kg\n") == [:loose]
}

test "case is ignored only if that was chosen" {
  expect spacings("COD Ærø\n", "cod ærø\n") == []
  expect spacings("COD Ærø\n", "cod ærø\n", ignores_case: true) == [:exact, :extra, :loose]
  expect spacings("cöd\n", "cod\n", ignores_case: true) == []
}

test "a difference in a number is never ignored" {
  (first, second) = each(
    ("12.5", "125"),
    ("12.5", "12,5"),
    ("12.5", "12. 5"),
    ("12.5", "12.50"),
    (".5", "0.5"),
    ("No. 5", "No.5"),
    ("-2", "2"),
    ("-2", "- 2"),
    ("-2", "−2"),
    ("+2", "2"),
    ("1 2", "12"),
    ("1\n2", "12"),
    ("1 1/2", "11/2"),
    ("1 ½", "1½"),
    ("١ ٢", "١٢"),
    ("10", "1O"),
  )
  expect spacings(first, second, ignores_case: true) == []
}

test "a gap next to a digit counts for every figure in the notes, and for nothing else" {
  for figure in "/:'<>~–—‐·±½".chars { expect spacings("1 {figure}", "1{figure}") == [] }
  for other in "a(%°".chars { expect spacings("1 {other}", "1{other}") == [:loose] }
}

table Symbol | text: Str {
  small      | "a"
  capital    | "A"
  digit      | "1"
  point      | "."
  space      | " "
  line_feed  | "\n"
}

// A slow account of what each tolerance leaves of a text, from the README's words.
fn model(text: Str, tolerance: Tolerance) -> Text {
  cased = if tolerance.ignores_case { text.lower_ascii() } else { copy text }
  match tolerance.spacing {
    :exact => cased.lines().filter(line => line != "").join("\n")
    :extra =>
      cased.lines().map(line => line.words().list().join(" ")).filter(line => line != "").join("\n")
    :loose => {
      var joined = ""
      for word in cased.words() {
        if joined.bytes.last() is some('1' | '.') and word[0] is '1' | '.' { joined.push(' ') }
        joined.add(word)
      }

      joined
    }
  }
}

// The second reading is the first with one symbol put in, so that the two often agree.
test "agreement matches a slow model" (
  before: List<Symbol>,
  after: List<Symbol>,
  in_first: Symbol?,
  in_second: Symbol,
  tolerance: Tolerance,
) {
  start = before.map(symbol => symbol.text).join("")
  end = after.map(symbol => symbol.text).join("")
  first = "{start}{in_first?.text else ""}{end}\n"
  second = "{start}{in_second.text}{end}\n"
  expect agree(first, second, tolerance) == (model(first, tolerance) == model(second, tolerance))
}
