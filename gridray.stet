// Walks a ray through the cells of a flat or three-dimensional grid, in order and exactly.

pub module

import ./fraction

pub type Fraction = fraction.Fraction
