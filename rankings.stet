// Searches all permitted weightings of several criteria for the best and worst rank that each item
// can take, and for the smallest change that would crown a different winner.

pub module

import ./src/fraction
import ./src/limit
import ./src/scorecard
import ./src/weights

pub type Scorecard = scorecard.Scorecard
pub type ScorecardError = scorecard.ScorecardError
pub type Item = scorecard.Item

pub type Fraction = fraction.Fraction
pub type Weights = weights.Weights
pub type WeightsError = weights.WeightsError

pub type Limit = limit.Limit
pub type Relation = limit.Relation
pub type Term = limit.Term

pub type Range = scorecard.Range
pub type Placing = scorecard.Placing
pub type Extent = scorecard.Extent
pub type Bounds = scorecard.Bounds

pub type Upset = scorecard.Upset

// The limit that `Scorecard.ranges` puts on each search, unless it's given another.
pub const default_max_steps = scorecard.default_max_steps
