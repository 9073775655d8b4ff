part of scorecard

// Returns a line for each item's range, in the items' order, and then one for the nearest upset.
// `max_steps` limits the searches as it does for `ranges`, and percentages have `places` decimal
// places.
pub fn Scorecard.report(self, max_steps: Size = default_max_steps, places: Size = 1) -> List<Text> {
  var lines = List<Text>()
  for range in @ranges(max_steps) {
    best = "best {range.best.rank} at {@listed(range.best.weights, places)}"
    worst = "worst {range.worst.rank} at {@listed(range.worst.weights, places)}"
    lines.push("{range.item}: {best}; {worst}{range.extent.mark()}")
  }

  lines.push(match @nearest_upset() {
    some(upset) => "Upset: {upset.winners.join(" and ")} at {@listed(upset.weights, places)}"
    none => "Upset: none"
  })

  lines
}

fn Scorecard.listed(self, weights: Weights, places: Size) -> Text {
  decimals = Percentages(weights, places).decimals()
  List.filled_by(@criteria.size, at => "{@criteria[at]} {decimals[at]}%").join(", ")
}
