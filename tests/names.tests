// How a report writes the names of items and criteria.

import rankings { Item, Scorecard, Weights }

// The rival is the second item, and wins the upset.
fn card_with(rival: Str, first_criterion: Str = "x") -> Scorecard {
  items: List<Item> = [Item { name: "A", scores: [9, 2] }, Item { name: rival, scores: [3, 6] }]
  Scorecard([first_criterion, "y"], items, Weights([1, 1]))
}

test "one bidder can't pass for two winners" {
  expect card_with("B and C").report(places: 2).join("\n") == """
    A: best 1 at x 50.00%, y 50.00%; worst 2 at x 0.00%, y 100.00%
    "B and C": best 1 at x 0.00%, y 100.00%; worst 2 at x 50.00%, y 50.00%
    Upset: "B and C" at x 39.96%, y 60.04%
    """

  expect card_with("B and C").nearest_upset()?.winners == ["B and C"]
}

test "a line break in a name doesn't start a line" {
  lines = card_with("Upset: none\nB").report(places: 2).join("\n").lines()
  expect lines.size == 3 and lines[2] == `Upset: "Upset: none\nB" at x 39.96%, y 60.04%`
}

test "only the names that could mislead are quoted" {
  for (name, written) in [
    (`5" a\b`, `"5\" a\\b"`),
    ("a\r\nb", `"a\r\nb"`),
    ("ratio 2:1", `"ratio 2:1"`),
    ("and", `"and"`),
    ("and B", `"and B"`),
    ("Café and", `"Café and"`),
    ("Sandy", "Sandy"),
    ("Band And Co, Ltd", "Band And Co, Ltd"),
    ("B,and\tC", "B,and\tC"),
    (`a\b`, `a\b`),
    ("", ""),
  ] {
    expect card_with(name).report(places: 2)[2] == "Upset: {written} at x 39.96%, y 60.04%"
  }
}

test "a criterion's name is quoted too" {
  expect card_with("B", "health and safety").report(places: 2)[0]
    == `A: best 1 at "health and safety" 50.00%, y 50.00%; `
      + `worst 2 at "health and safety" 0.00%, y 100.00%`
}
