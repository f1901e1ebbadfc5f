# bondyield
A Stet package that solves a bond's yield to maturity, and reports its accrued interest, modified
duration and convexity.
