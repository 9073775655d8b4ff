// How a report writes the names of items and criteria.

import rankings { Item, Scorecard, Weights }

// The rival is the second item, and wins the upset.
fn card_with(rival: Str, first_criterion: Str = "x") -> Scorecard {
  items: List<Item> = [Item { name: "A", scores: [9, 2] }, Item { name: rival, scores: [3, 6] }]
  Scorecard([first_criterion, "y"], items, Weights([1, 1]))
}

test "one bidder can't pass for two winners" {
  expect card_with("B and C").report(places: 2).join("\n") == """
    A: best 1 at x 50.00%, y 50.00%; worst 2 at x 0.00%, y 100.00%
    "B and C": best 1 at x 0.00%, y 100.00%; worst 2 at x 50.00%, y 50.00%
    Upset: "B and C" at x 39.96%, y 60.04%
    """

  expect card_with("B and C").nearest_upset()?.winners == ["B and C"]
}

test "a line break in a name doesn't start a line" {
  lines = card_with("Upset: none\nB").report(places: 2).join("\n").lines()
  expect lines.size == 3 and lines[2] == `Upset: "Upset: none\nB" at x 39.96%, y 60.04%`
}

test "only the names that could mislead are quoted" {
  for (name, written) in [
    (`5" a\b`, `"5\" a\\b"`),
    ("a\r\nb", `"a\r\nb"`),
    ("ratio 2:1", `"ratio 2:1"`),
    ("and", `"and"`),
    ("and B", `"and B"`),
    ("Café and", `"Café and"`),
    ("Sandy", "Sandy"),
    ("Band And Co, Ltd", "Band And Co, Ltd"),
    ("B,and\tC", "B,and\tC"),
    (`a\b`, `a\b`),
    ("", ""),
  ] {
    expect card_with(name).report(places: 2)[2] == "Upset: {written} at x 39.96%, y 60.04%"
  }
}

test "an item named Upset, or with a Unicode line separator in its name, isn't quoted" {
  name = each("Upset", "B\u{2028}C")
  expect card_with(name).report(places: 2).join("\n") == """
    A: best 1 at x 50.00%, y 50.00%; worst 2 at x 0.00%, y 100.00%
    {name}: best 1 at x 0.00%, y 100.00%; worst 2 at x 50.00%, y 50.00%
    Upset: {name} at x 39.96%, y 60.04%
    """
}

test "a criterion's name is quoted as an item's is" {
  expect card_with("B", "health and safety").report(places: 2)[0]
    == `A: best 1 at "health and safety" 50.00%, y 50.00%; `
      + `worst 2 at "health and safety" 0.00%, y 100.00%`
}

// Names are made of the report's own words and marks.
table Piece | text: Str {
  letter    | "é"
  space     | " "
  word      | "and"
  joint     | " and "
  upset     | "Upset"
  colon     | ":"
  comma     | ", "
  quote     | "\""
  backslash | "\\"
  n         | "n"
  feed      | "\n"
  carriage  | "\r"
}

fn name_of(pieces: [Piece]) -> Text { pieces.map(piece => piece.text).join("") }

// Reads a name as a person would, up to its closing quote or else up to `end`. Returns what
// follows.
fn read_name(text: Str, end: Str) -> (Text, Text) {
  quoted = text.strip_prefix("\"") else {
    (name, rest) = text.cut_text(end)
    return (name, rest else "")
  }

  var name = "", is_escaped = false, size = 0
  for c in quoted.chars {
    size += c.utf8_size()
    if is_escaped {
      name.push_char(match c {
        'n' => '\n'
        'r' => '\r'
        else => c
      })
    } else if c == '"' {
      return (name, quoted[size..].strip_prefix(end) else panic("it's followed by {end}"))
    } else if c != '\\' {
      name.push_char(c)
    }

    is_escaped = not is_escaped and c == '\\'
  }

  panic("the quote is closed")
}

test "a report keeps its lines and reads back, whatever the names" (
  first: List<Piece>,
  second: List<Piece>,
  third: List<Piece>,
) {
  // The two rivals win together. If they draw the same name, there's only one.
  rivals = Set.of([name_of(first), name_of(second)]).keys()
  criterion = name_of(third)
  items = [Item { name: "A", scores: [9, 2] }] + rivals.map(name => Item { name, scores: [3, 6] })
  lines = Scorecard([criterion, "y"], items, Weights([1, 1])).report(places: 2)
  expect lines.size == items.size + 1
  expect lines.all(line => not line.contains("\n") and not line.contains("\r"))

  for at, item in items {
    (name, rest) = read_name(lines[at], ": best 1 at ")
    expect name == item.name
      and lines[at].count(":") == 1 + name.count(":") + 2 * criterion.count(":")
    expect read_name(rest, if at == 0 { " 50.00%" } else { " 0.00%" }).0 == criterion
  }

  var rest = "{lines[items.size].strip_prefix("Upset: ") else panic("it's the upset")}"
  for at, rival in rivals {
    (winner, after) = read_name(rest, if at + 1 < rivals.size { " and " } else { " at " })
    expect winner == rival
    rest = after
  }

  expect read_name(rest, " 39.96%, y 60.04%") == (criterion, "")
}
