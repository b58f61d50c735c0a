// The room that's allowed for a tie, so that rounding can't break one.
//
// Ties go to the greater hazard. A wave that comes exactly once in a period is that period's
// height, and a percentile that falls exactly between two values is the higher one. But rates and
// weights are rounded up to 1e-15, so the two sides of an exact tie may not come out equal. Two
// things make up for that:
// - A fixed `allowance` of a billionth covers the rounding of each number as it's read.
// - The `excess` of a total weight is all that rounding has added to it. In a huge tree, or among a
//   million combinations, that can be more than a billionth, so it's allowed as well.
//
// The claims on these rules spell out their own billionth, so that a slip here can't change both.
// Ties between sources are another matter: ranking.stet compares their rates as they're printed.
import ./units { Rate, ReturnPeriod, one, share }

const billion = 1_000_000_000

fn allowance(amount: Int) -> Int { amount / billion }

pub type Excess = Int where it >= 0

// Returns how far rounding has lifted some weights that should add up to 1.
pub fn excess(total_weight: Int) -> Excess { max(total_weight - one, 0) }

// Returns the lowest rate that counts as once in `years`.
pub fn once_in(years: ReturnPeriod) -> Rate {
  claim result > 0 and (result - 1) * years < one
  claim result * years >= one - one / 1_000_000_000

  exact = (one - 1) / years + 1
  exact - allowance(exact)
}

pub proof fn longer_is_rarer(short: ReturnPeriod, long: ReturnPeriod) {
  require short <= long
  claim once_in(long) <= once_in(short)
}

// Returns the lowest mean rate that counts as once in `years`. A mean is divided by its weights'
// total, so their excess lowers it. `excess_weight` is that of all the sources.
pub fn mean_once_in(years: ReturnPeriod, excess_weight: Excess) -> Rate {
  share(once_in(years), one + excess_weight)
}

pub type Percent = Int where 0 < it < 100

// Returns the most weight that may lie below a percentile. All of the excess may lie there.
pub fn weight_below(total_weight: Int, percent: Percent) -> Int {
  require total_weight >= one

  one / 100 * percent + excess(total_weight) + allowance(one)
}
