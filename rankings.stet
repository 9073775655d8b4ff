// Searches all permitted weightings of several criteria for the best and worst rank that each item
// can take, and for the smallest change that would crown a different winner.

pub module

import ./src/fraction
import ./src/limit
import ./src/rational
import ./src/scale
import ./src/scorecard
import ./src/weights

pub type Scorecard = scorecard.Scorecard
pub type ScorecardError = scorecard.ScorecardError
pub type Item = scorecard.Item

pub type Criterion = scorecard.Criterion
pub type MeasuredItem = scorecard.MeasuredItem
pub type MeasurementError = scorecard.MeasurementError
pub type Scale = scale.Scale
pub type Better = scale.Better
pub type Fault = scale.Fault

pub type Fraction = fraction.Fraction
pub type Weights = weights.Weights
pub type WeightsError = weights.WeightsError

pub type Limit = limit.Limit
pub type Relation = limit.Relation
pub type Term = limit.Term

pub type Range = scorecard.Range
pub type Placing = scorecard.Placing
pub type Extent = scorecard.Extent
pub type Bounds = scorecard.Bounds

pub type Upset = scorecard.Upset

// Only claims use this, to speak of measurements and points.
pub type Rational = rational.Rational

// The limit that `Scorecard.ranges` puts on each search, unless it's given another.
pub const default_max_steps = scorecard.default_max_steps
