// A department's lost output, as periods that follow each other from the day of the fire.

import ./survey { Days, Money, Percent }

// A run of days on which the same part of a department's output is lost.
pub data Period { days: Days, percent_lost: Percent }

// The days' worth of output that's lost, in hundredths.
pub spec fn percent_days(periods: [Period]) -> Int {
  periods.sum(period => period.days * period.percent_lost)
}

// The value of the lost output, rounded up once. Until it's divided, it may not fit in an Int.
pub fn price(periods: [Period], daily_value: Money) -> Money {
  claim result == (daily_value * percent_days(periods)).ceil_div(100)

  var lost: i128 = 0
  for period in periods { lost += i128(period.days) * period.percent_lost }
  Int((lost * daily_value + 99) / 100)
}
