part of scorecard

pub data Criterion { name: Text, scale: Scale }

// An item with a measurement for each criterion, as decimal text such as "125000.00" or "-2.5".
pub data MeasuredItem { name: Text, measurements: List<Text> }

// These aren't cases of ScorecardError, since callers with whole scores never meet them.
pub type MeasurementError =
  | bad_scale(criterion: Text, fault: Fault)
  | bad_measurement(item: Text, criterion: Text, fault: Fault)

MeasurementError is Shown {
  fn text(self) -> Text {
    match self {
      :bad_scale(criterion, fault) => "a number in the scale for {criterion} {fault.reason}"
      :bad_measurement(item, criterion, fault) =>
        "{item}'s measurement for {criterion} {fault.reason}"
    }
  }
}

// Returns a scorecard of the exact points that the measurements earn. Its `items` have their names
// and no whole scores, so read their points with `points()`.
pub fn Scorecard.from_measurements(
  criteria: [Criterion],
  items: [MeasuredItem],
  take current: Weights,
  take limits: List<Limit> = [],
) -> Scorecard fails ScorecardError | MeasurementError {
  spec headings = criteria.map(criterion => criterion.name)

  claim succeeds
    == (fits_together(headings, items.map(item => item.name), current, limits)
      and items.all(item => item.measurements.size == criteria.size)
      and every at, criterion in criteria { can_score(criterion.scale, items, at) })

  claim if succeeds {
    result.criteria == headings
      and result.current == current
      and result.limits == limits
      and result.items.size == items.size
      and result.rows.size == items.size
      and every own, item in items {
        result.items[own].name == item.name and result.rows[own].name == item.name
      }
  }

  claim if succeeds {
    every own, row in result.rows {
      every at, criterion in criteria {
        earned = earned_by(own, criterion.scale, items, at)
        row.has_points(at, earned.top, earned.bottom)
      }
    }
  }

  names = criteria.map(criterion => criterion.name)
  counts = items.map(item => item.measurements.size)
  check_fit(names, items.map(item => item.name), counts, current, limits)

  var columns = List<List<Fraction>>()
  for at, criterion in criteria { columns.push(points_on(criterion, items, at)) }

  rows = List.filled_by(items.size, own => {
    Row.from_points(items[own].name, columns.map(column => column[own]))
  })

  named = items.map(item => Item { name: item.name, scores: [] })
  Scorecard { criteria: names, items: named, current, limits, rows }
}

// The scale is valid, and has points for each item's measurement at this position.
spec fn can_score(given: Scale, items: [MeasuredItem], at: Int) -> Bool {
  given.is_valid() and every item in items {
    item.measurements.get(at) is some(text) and is_decimal(text) and given.accepts(value_of(text))
  }
}

spec fn measurement_of(item: MeasuredItem, at: Int) -> Rational {
  if item.measurements.get(at) is some(text) { value_of(text) } else { rational.whole(0) }
}

// The points that one item earns for its measurement at this position.
spec fn earned_by(own: Int, given: Scale, items: [MeasuredItem], at: Int) -> Rational {
  column = items.map(item => measurement_of(item, at))
  if 0 <= own < items.size { given.earns(column[own], column) } else { rational.whole(0) }
}

// Returns each item's points on the criterion, which is at this position.
fn points_on(criterion: Criterion, items: [MeasuredItem], at: Int) -> List<Fraction> {
  proved require every item in items { 0 <= at < item.measurements.size }
  claim succeeds == can_score(criterion.scale, items, at)
  claim if succeeds {
    result.size == items.size and every own, points in result {
      earned = earned_by(own, criterion.scale, items, at)
      points.is_ratio(earned.top, earned.bottom)
    }
  }

  rule = Rule(criterion.scale) catch fault {
    fail MeasurementError.bad_scale(criterion.name, fault)
  }

  var column = List<Ratio>()
  for done, item in items {
    invariant column.size == done
    invariant every k in 0..done { column[k].value() == measurement_of(items[k], at) }

    own = rule.read(item.measurements[at]) catch fault {
      fail MeasurementError.bad_measurement(item.name, criterion.name, fault)
    }

    column.push(own)
  }

  rule.points(column)
}
