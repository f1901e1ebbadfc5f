// Why a request was refused.

import time { Date }

// The clean prices that yields can give a bond run from `lowest` to `highest`. That's
// infinite if no float is too high. `nearest` is the closest of them to the price that was given.
pub data Reach { lowest: F64, highest: F64, nearest: F64 }

pub type Problem =
  | maturity_not_after_issue
  | first_coupon_out_of_order
  | last_coupon_out_of_order
  | off_cycle(Date)
  | invalid_coupon_rate
  | invalid_redemption
  | no_business_day(Date)
  | payments_collide(Date, Date)
  | not_outstanding(Date)
  | invalid_yield
  | invalid_price
  | invalid_tolerance
  | no_yield(Reach)
  | any_yield_fits
  | overflow
  | invalid_notice
  | call_out_of_order(Date)
  | invalid_call_price(Date)
  // The ending's date, and `:no_yield` or `:any_yield_fits`.
  | unsolved_ending(Date, Problem)

Problem is Shown {
  fn text(self) -> Text {
    match self {
      :maturity_not_after_issue => "maturity has to be after the issue date"
      :first_coupon_out_of_order =>
        "first_coupon has to be after the issue date, and no later than last_coupon or maturity"
      :last_coupon_out_of_order => "last_coupon has to be after the issue date and before maturity"
      :off_cycle(date) => "{date} isn't a regular coupon date: check coupon_day, and give last_coupon if the last period is odd"
      :invalid_coupon_rate => "coupon_rate has to be a finite number, and not negative"
      :invalid_redemption => "redemption has to be a finite number above zero"
      :no_business_day(date) => "the calendar has no business day to roll {date} to"
      :payments_collide(first, second) =>
        "after rolling, the coupon of {second} wouldn't be paid later than that of {first}"
      :not_outstanding(date) =>
        "settlement on {date} has to be on or after the issue date, and before maturity"
      :invalid_yield => "the yield has to be a finite number above -100% for each coupon period"
      :invalid_price => "the price has to be a finite number"
      :invalid_tolerance => "the tolerance has to be a finite number, and not negative"
      :no_yield(Reach { lowest, highest, nearest }) => "no yield gives that price: prices run from {lowest} to {highest}, and the nearest is {nearest}"
      :any_yield_fits => "no time is left before the last payment, so every yield gives that price"
      :overflow => "the answer is beyond what a 64-bit float can hold"
      :invalid_notice => "notice_days can't be negative"
      :call_out_of_order(date) => "the call on {date} has to be after the issue date and the call before it, and before maturity"
      :invalid_call_price(date) =>
        "the price of the call on {date} has to be a finite number above zero"
      :unsolved_ending(date, reason) =>
        "the bond could be repaid on {date}, and to that date {reason}"
    }
  }
}
