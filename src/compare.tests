// Returns the spacings under which the two readings agree.
fn spacings(
  first: Str,
  second: Str,
  ignores_case: Bool = false,
  ignores_punctuation: Bool = false,
) -> List<Spacing> {
  Spacing.all.filter(spacing => {
    agree(first, second, Tolerance { ignores_case, spacing, ignores_punctuation })
  })
}

test "each spacing ignores what it says" {
  expect spacings("cod\n\nhake\n", "cod\nhake\n") == [:exact, :extra, :loose]
  expect spacings("  cod   12 \n  hake\n", "cod 12\nhake\n") == [:extra, :loose]
  expect spacings("12\n5\n", "12 5\n") == [:loose]
  expect spacings("by catch 12 kg\n", "bycatch 12kg\n") == [:loose]
}

test "case is ignored only if that was chosen" {
  expect spacings("COD Ærø\n", "cod ærø\n") == []
  expect spacings("COD Ærø\n", "cod ærø\n", ignores_case: true) == [:exact, :extra, :loose]
  expect spacings("cöd\n", "cod\n", ignores_case: true) == []
}

test "punctuation is ignored only if that was chosen, and isn't a space" {
  (first, second, expected): (Str, Str, List<Spacing>) = each(
    ("(Capt's) log: “torn”!", "Capts log torn.", [:exact, :extra, :loose]),
    ("(12.5), cod -2.", "12.5 cod -2", [:exact, :extra, :loose]),
    ("cod-end", "codend", [:exact, :extra, :loose]),
    ("torn,  mended", "torn mended", [:extra, :loose]),
    ("cod-end", "cod end", [:loose]),
    ("cod - end,", "cod-end", [:loose]),
    ("(kept) -kg", "kept -\nkg", [:loose]),
    ("Gear,", "gear", []),
  )
  expect spacings(first, second) == []
  expect spacings(first, second, ignores_punctuation: true) == expected
}

test "a question mark and a word that's nothing but punctuation always count" {
  (first, second) = each(
    ("skate?", "skate"),
    ("\" disc", "disc"),
    ("\" disc", "' disc"),
    ("\" \" disc", "\" disc"),
    ("\" cod disc", "cod \" disc"),
    ("\"kept\"\n\" disc", "\"kept\"\ndisc"),
    ("cod -\n", "cod\n"),
    ("...\n", ""),
  )
  expect spacings(first, second, ignores_case: true, ignores_punctuation: true) == []
}

test "a difference in a number is never ignored" {
  (first, second) = each(
    ("12.5", "125"),
    ("12.5", "12,5"),
    ("12.5", "12. 5"),
    ("12.5", "12.50"),
    (".5", "0.5"),
    ("No. 5", "No.5"),
    ("-2", "2"),
    ("-2", "- 2"),
    ("-2", "−2"),
    ("+2", "2"),
    ("1 2", "12"),
    ("1\n2", "12"),
    ("1 1/2", "11/2"),
    ("1 ½", "1½"),
    ("١ ٢", "١٢"),
    ("10", "1O"),
    (".5", "5"),
    ("-.5", ".5"),
    ("1,200", "1200"),
    ("12. 5", "12 5"),
    ("12 . 5", "12 5"),
    ("- 2", "2"),
    ("air- 2", "air 2"),
    ("(-2)", "(2)"),
    ("10-12", "1012"),
    ("12:30", "1230"),
    ("12) (5", "125"),
  )
  expect spacings(first, second, ignores_case: true, ignores_punctuation: each(false, true)) == []
}

test "no apostrophe or quotation mark is ignored directly after a digit or a fraction" {
  (number, rest) = (each("6", "55.6", "6½", "¾", "٦"), each("", "N", " long", ")", ".", "\n2"))
  suffixes: List<Text> = ["", "'", `"`, "‘", "’", "“", "”", "''"]
  for at, his in suffixes {
    for hers in suffixes[..at] {
      (first, second) = ("{number}{his}{rest}", "{number}{hers}{rest}")
      expect spacings(first, second, ignores_case: true, ignores_punctuation: true) == []
    }

    (first, second) = ("Shark, {number}{his}{rest}", "Shark {number}{his}{rest}")
    expect spacings(first, second, ignores_case: true, ignores_punctuation: true)
      == [:exact, :extra, :loose]
  }
}

test "a gap next to a digit counts for every figure in the notes, and for nothing else" {
  for figure in "/:'<>~–—‐·±½".chars { expect spacings("1 {figure}", "1{figure}") == [] }
  for other in "a(%°".chars { expect spacings("1 {other}", "1{other}") == [:loose] }
}

table Symbol | text: Str {
  small      | "a"
  capital    | "A"
  digit      | "1"
  point      | "."
  hyphen     | "-"
  bracket    | "("
  quote      | "\""
  space      | " "
  line_feed  | "\n"
}

// A slow account of what ignoring case and spacing leaves of a text, from the README's words.
fn model(text: Str, tolerance: Tolerance) -> Text {
  cased = if tolerance.ignores_case { text.lower_ascii() } else { copy text }
  match tolerance.spacing {
    :exact => cased.lines().filter(line => line != "").join("\n")
    :extra =>
      cased.lines().map(line => line.words().list().join(" ")).filter(line => line != "").join("\n")
    :loose => {
      var joined = ""
      for word in cased.words() {
        if joined.bytes.last() is some('1' | '.' | '-') and word[0] is '1' | '.' | '-' {
          joined.push(' ')
        }

        joined.add(word)
      }

      joined
    }
  }
}

// The same for punctuation, from NOTES.md's words.
fn model_without_marks(text: Str, keeps_lone_marks: Bool) -> Text {
  var kept = ""
  for at, byte in text.bytes {
    (before, after) = (text[..at], text[at + 1..])
    word = before.split_in(gaps).last()?.trim() else ""
    is_lone = "{word}{after.split_in(gaps).first() else ""}".trim_chars(marks) == ""
    is_inches = byte == '"' and before.ends_with("1")
    follows_digit = kept.ends_with("1") or kept.ends_with("1\"")
    counts = if not marks.has(byte) or is_inches or (is_lone and keeps_lone_marks) {
      true
    } else if after.trim_start_chars(marks).starts_with("1") {
      byte is '.' | '-' or kept.bytes.last() is some('1' | '.' | '-')
    } else if after.trim_start_chars(marks_and_space).starts_with("1") {
      byte == '-' or (byte == '.' and follows_digit)
    } else if after.trim_start_chars(marks_and_gaps).starts_with("1") {
      byte == '-'
    } else {
      byte == '-' and follows_digit and not after[0].is_letter()
    }

    if counts { kept.add(text[at..at + 1]) }
  }

  kept
}

const gaps = ascii_set(" \n")
const marks = ascii_set(".-(\"")
const marks_and_space = ascii_set(".-(\" ")
const marks_and_gaps = ascii_set(".-(\" \n")

fn model_agrees(first: Str, second: Str, tolerance: Tolerance) -> Bool {
  if model(first, tolerance) == model(second, tolerance) { return true }

  is_loose = tolerance.spacing is :loose
  (his, hers) =
    (model_without_marks(first, not is_loose), model_without_marks(second, not is_loose))
  if not tolerance.ignores_punctuation or model(his, tolerance) != model(hers, tolerance) {
    return false
  }

  // With a letter at each end, a lone mark in one of these stretches has a gap on both sides.
  (his_stretches, her_stretches) = (between_letters("a {first}"), between_letters("a {second}"))
  for at, stretch in his_stretches {
    other = her_stretches[at]
    kinds = lone_words(stretch) + lone_words(other)
    is_same = stretch.bytes.filter(byte => kinds.bytes.has(byte))
      == other.bytes.filter(byte => kinds.bytes.has(byte))
    if is_loose and not is_same and lone_words(stretch) != lone_words(other) { return false }
  }

  true
}

fn between_letters(text: Str) -> List<Text> {
  text.split_in(ascii_set("aA1")).map(stretch => copy stretch)
}

fn lone_words(stretch: Str) -> Text {
  "a{stretch}a".words().filter(word => not word.contains("a")).join("")
}

// The second reading is the first with one symbol put in, so that the two often agree.
test "agreement matches a slow model" (
  before: List<Symbol>,
  after: List<Symbol>,
  in_first: Symbol?,
  in_second: Symbol,
  tolerance: Tolerance,
) {
  start = before.map(symbol => symbol.text).join("")
  end = after.map(symbol => symbol.text).join("")
  first = "{start}{in_first?.text else ""}{end}\n"
  second = "{start}{in_second.text}{end}\n"
  expect agree(first, second, tolerance) == model_agrees(first, second, tolerance)
}

test "no punctuation has another case, so without_case loses nothing by leaving it alone" {
  for code in 0..=0x10ffff {
    char = Char.of(u32(code)) else continue
    folded = unicode.fold_char(char)
    if folded != char {
      expect not punctuation.is_mark(char) and not punctuation.is_mark(folded)
    }
  }
}
