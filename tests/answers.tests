// Writes a scorecard's answers as text, for tests to compare.

import rankings { Range, Scorecard }

pub fn ranges_text(ranges: [Range]) -> Text { ranges.map(range => "{range}").join("; ") }

pub fn upset_text(card: Scorecard) -> Text {
  upset = card.nearest_upset() else return "safe"
  "{upset.winners.join(" and ")} past {upset.tipping_point}, moving {upset.moved}"
}

pub fn moved_text(card: Scorecard) -> Text {
  card.nearest_upset().map(upset => "{upset.moved}") else "safe"
}
