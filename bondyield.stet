// Solves a fixed-rate bond's yield to maturity, and reports its accrued interest, modified duration
// and convexity.

pub module

import ./src/cycle
import ./src/problem
import ./src/terms

pub type Terms = terms.Terms
pub type Frequency = cycle.Frequency
pub type Problem = problem.Problem
