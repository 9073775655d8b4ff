// Numbers and planes that several modules' tests use.

import ./number { Number }
import ./plane { Plane }

pub fn numbers(values: [Int]) -> List<Number> { values.map(value => Number(value)) }

pub fn plane_of(factors: [Int]) -> Plane { Plane(numbers(factors)) }

pub fn planes_of(rows: [List<Int>]) -> List<Plane> { rows.map(row => plane_of(row)) }

// Only the weights 1:2:4 are on or below all three of these.
pub fn pinwheel() -> List<Plane> { planes_of([[2, -1, 0], [0, 2, -1], [-4, 0, 1]]) }
