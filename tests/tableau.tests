// The model's solver for more weights than elimination can manage. It's the textbook primal simplex
// method, on a table of big integers, and shares no code with the package's own solver.

import big { Integer }
import ./model { Condition }

// Says whether some unknowns that aren't negative meet the conditions. It gives each condition a
// slack of 1, and asks the strict ones for a margin too. Large enough unknowns make that slack
// count for nothing, so the conditions can be met exactly if the margin has no limit.
pub fn is_possible(conditions: [Condition]) -> Bool {
  var tableau = Tableau(conditions)
  while tableau.entering_column() is some(column) {
    row = tableau.leaving_row(column) else return true
    tableau.pivot(row, column)
  }

  false
}

// Each row gives one variable, times `divisor`, as a constant plus multiples of the columns'
// variables. Row 0 is the margin, and column 0 has the constants. The variables are numbered, so
// that Bland's rule can choose among them.
type Tableau {
  rows: List<List<Integer>>,
  divisor: Integer,
  row_variables: List<Int>,
  column_variables: List<Int>,
}

fn Tableau.new(conditions: [Condition]) -> Tableau {
  one = Integer.from_int(1)
  width = conditions[0].factors.size + 2
  var rows: List<List<Integer>> = [List.filled_by(width, at => Integer.from_int(Int(at == 1)))]
  for condition in conditions {
    rows.push([one, Integer.from_int(-Int(condition.is_strict))] + condition.factors)
  }

  row_variables = List.filled_by(rows.size, at => width + at)
  Tableau { rows, divisor: one, row_variables, column_variables: List.filled_by(width, at => at) }
}

// Returns a column whose variable would raise the margin.
fn Tableau.entering_column(self) -> Int? {
  columns = List.filled_by(@column_variables.size - 1, at => at + 1)
  columns.filter(at => @rows[0][at].sign() > 0).min_by(at => @column_variables[at])
}

// Returns the row that reaches 0 first as the column's variable grows.
fn Tableau.leaving_row(self, column: Int) -> Int? {
  var chosen: Int? = none
  for at, row in @rows {
    if row[column].sign() >= 0 { continue }
    if chosen is some(earlier) {
      order = @rows[earlier][0].mul(row[column]).compare(row[0].mul(@rows[earlier][column]))
      if (order, @row_variables[at]) > (0, @row_variables[earlier]) { continue }
    }

    chosen = at
  }

  chosen
}

// Swaps the row's variable with the column's. Each division is exact, as in Bareiss's method.
fn Tableau.pivot(edit self, row: Int, column: Int) {
  var solved = copy @rows[row]
  scale = replace(edit solved[column], @divisor.neg()).neg()
  for at, edit cells in @rows {
    if at == row { continue }

    factor = replace(edit cells[column], Integer.from_int(0))
    for k, edit cell in cells {
      cell = divided(cell.mul(scale).add(factor.mul(solved[k])), @divisor)
    }
  }

  (@rows[row], @divisor) = (solved, scale)
  swap(edit @row_variables[row], edit @column_variables[column])
}

fn divided(multiple: Integer, divisor: Integer) -> Integer {
  division = multiple.div_rem_floor(divisor) else panic("a pivot is never 0")
  expect division.remainder.is_zero()
  division.quotient
}

type Factor = Int where -3 <= it <= 3

test "the model's two solvers agree" (rows: [([Factor; 4], Bool); 5]) {
  var conditions = List<Condition>()
  for (row, is_strict) in rows {
    conditions.push(Condition { factors: row.map(factor => Integer.from_int(factor)), is_strict })
    expect is_possible(conditions)
      == model.survives_elimination(conditions + model.none_negative(4))
  }
}
