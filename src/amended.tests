import ./desk { two_hauls, two_hauls_job }
import ./report { Report }

fn amended_hauls(amendments: [(Size, Amendment)]) -> Report {
  Report.new(two_hauls_job().paragraphs).with_amendments(Map.of_pairs(amendments))
}

test "a correction of several lines and a struck-out paragraph move the marks below them" {
  report = amended_hauls([(1, :corrected("cod 120 kg kept\nling 7 kg kept")), (3, :struck_out)])
  expect report.text == """
    Haul 1 depth 54 fm
    cod 120 kg kept
    ling 7 kg kept
    hake 85 kg kept

    Haul 2 depth 61 fm
    cod [?1] kg kept
    hake 12 kg kept

    """
  expect report.uncertain_list().starts_with("[?1] line 7\n")
}

test "queries are numbered after the typists' marks, from the top down" {
  report = amended_hauls([(6, :queried("hake\nling", "torn")), (1, :queried("cod 120", "wet"))])
  expect report.text == two_hauls
    .replace("cod 120 kg kept", "[?2]")
    .replace("98", "[?1]")
    .replace("hake 12 kg kept", "[?3]")
  expect report.uncertain_list() == """
    [?1] line 8
      first typing:  98
      second typing: 93
    [?2] line 2
      queried:       cod 120
      note:          wet
    [?3] line 9
      queried:       hake↵ling
      note:          torn

    """
}

fn struck(text: Str, positions: [Size]) -> Amended {
  Amended.new(text, 0, Map.of(positions, at => (at, Amendment.struck_out)))
}

test "whatever is struck out, one blank line is left between paragraphs, and none at either end" {
  paper: List<List<Text>> = [["a", "b"], ["c"], ["d", "e"]]
  names = paper.flat_map(lines => copy lines)
  chosen = each(0..32)
  positions = List.filled_by(5, at => Size(at)).filter(at => ((chosen >> at) & 1) == 1)

  left = paper.map(lines => lines.filter(line => not positions.any(at => names[at] == line)))
  expected = left.filter(lines => not lines.is_empty()).map(lines => lines.join("\n") + "\n")
  amended = struck("a\nb\n\nc\n\nd\ne\n", positions)
  expect amended.text() == expected.join("\n")

  // A struck-out line has the number that restoring it would give it.
  for at in positions {
    restored = struck("a\nb\n\nc\n\nd\ne\n", positions.filter(other => other != at))
    expect restored.rows.find(names[at]) == amended.lines[at].number - 1
  }
}

test "a line that isn't amended keeps its spaces and its invisible characters" {
  expect struck("  cod \n\u{200b}\nhake\n", [2]).text() == "  cod \n\u{200b}\n"
}
