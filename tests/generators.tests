// Makes purchases of the model's bonds. A test that takes a recipe as a parameter gets generated
// ones, and each turns into a valid purchase.

import bondyield { Call, Roll, Terms }
import time
import ./model { Bond, CouponDay, Purchase, shifted }

// Half of these purchases settle in a period's last days, where rolling and month ends matter.
pub data PurchaseRecipe { bond: Bond, period_pick: u8, day_pick: u16, is_late: Bool }

pub fn PurchaseRecipe.purchase(self) -> Purchase {
  dates = @bond.dates()
  current = 1 + Int(@period_pick) % (dates.size - 1)
  (start, end) = (dates[current - 1], dates[current])
  settlement = if @is_late {
    shifted(end, -1 - Int(@day_pick) % 4)
  } else {
    shifted(start, Int(@day_pick) % time.days_between(start, end))
  }

  Purchase { bond: @bond, settlement }
}

pub type CallPrice = Int where 95 <= it <= 110
type NoticeDays = Int where 0 <= it <= 45

// Half of these calls are within a few days of a coupon date, where two payments can be rolled
// together.
data CallRecipe {
  period_pick: u8,
  day_pick: u16,
  is_near_coupon: Bool,
  price: CallPrice,
  is_continuous: Bool,
}

type CallRecipes = List<CallRecipe> where it.size <= 5

// Calls that fall outside the bond's life, or on the same day as another, are left out.
pub data CallableRecipe { plain: PurchaseRecipe, calls: CallRecipes, notice_days: NoticeDays }

pub fn CallableRecipe.purchase(self) -> Purchase {
  purchase = @plain.purchase()
  dates = purchase.bond.dates()
  var calls = @calls.map(call => {
    days = if call.is_near_coupon { Int(call.day_pick) % 7 - 3 } else { Int(call.day_pick) % 366 }
    date = shifted(dates[Int(call.period_pick) % dates.size], days)
    Call { date, price: F64(call.price), is_continuous: call.is_continuous }
  })

  calls.retain(call => dates[0] < call.date < purchase.bond.maturity())
  calls.sort_by(call => call.date)
  calls.dedup_by(call => call.date)
  Purchase { ..purchase, calls, notice_days: @notice_days }
}

// Tests that try every case of something start from this bond.
pub const one_period_bond = Bond {
  frequency: :semiannual,
  day_count: :thirty_360,
  roll: :unadjusted,
  first_year: 2027,
  first_month: 1,
  coupon_day: :middle,
  odd_first_period: none,
  regular_periods: 0,
  odd_last_period: none,
  coupon: 500,
  accrues_through_settlement: false,
  always_gives_first_coupon: false,
  always_gives_coupon_day: false,
}

// Few generated bonds have a period that ends where 30/360 skips days or adds them. These do, and
// their odd periods start and end near such days too.
pub fn each_month_end_purchase() -> Purchase {
  bond = Bond {
    ..one_period_bond,
    frequency: :quarterly,
    coupon: each(0, 500),
    roll: each(Roll.following, :preceding, :unadjusted),
    coupon_day: each(CouponDay.all),
    first_year: each(2027, 2028),
    first_month: each(2, 8, 11),
    odd_first_period: 28,
    regular_periods: 1,
    odd_last_period: 92,
  }

  Purchase { bond, settlement: shifted(bond.regular_date(0), -4) }
}

// These terms can be called at 100 on each day after settlement. Their coupon is too small
// to show in a price, so at a given yield, the price to an ending only depends on the time to it.
pub fn with_daily_calls(purchase: Purchase) -> Terms {
  terms = purchase.terms()
  settlement = purchase.settlement
  days = settlement.through(terms.maturity).filter(day => settlement < day < terms.maturity)
  Terms {
    ..terms,
    coupon_rate: terms.coupon_rate * 1e-30,
    calls: days.map(date => Call { date, price: 100.0, is_continuous: false }),
    notice_days: 0,
  }
}
