// Solves a fixed-rate bond's yield to maturity, and reports its accrued interest, modified duration
// and convexity.

pub module
