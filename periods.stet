// A department's lost output, as periods that follow each other from the day of the fire.

part proofs/periods

import ./survey { Days, Money, Percent }

// A run of days on which the same part of a department's output is lost.
pub data Period { days: Days, percent_lost: Percent }

// The percent that's lost on a day. The day of the fire is day 0.
pub spec fn lost_on(periods: [Period], day: Int) -> Int {
  claim 0 <= result <= 100

  first = periods.first() else return 0
  if day < first.days { first.percent_lost } else { lost_on(periods[1..], day - first.days) }
}

// Each period has some days, and loses something, but less than the one before it.
pub spec fn are_easing(periods: [Period]) -> Bool {
  (every period in periods { period.days > 0 and period.percent_lost > 0 })
    and every at in 1..periods.size { periods[at].percent_lost < periods[at - 1].percent_lost }
}

// What's lost at the start, which is the most on any day.
pub fn deepest(periods: [Period]) -> Percent { periods.first()?.percent_lost else 0 }

// The days lie within the first period, if there is one, and would lose more than they do.
pub spec fn can_deepen(periods: [Period], days: Int, percent_lost: Int) -> Bool {
  days > 0
    and percent_lost > 0
    and (periods.size == 0 or (days <= periods[0].days and percent_lost > periods[0].percent_lost))
}

// Makes the first days lose more.
pub fn deepen(edit periods: List<Period>, days: Days, percent_lost: Percent) {
  proved require can_deepen(periods, days, percent_lost)
  claim is_deepened(old periods, periods, days, percent_lost)
  claim if are_easing(old periods) { are_easing(periods) }
  claim periods.sum(period => period.days)
    == if (old periods).size == 0 { days } else { (old periods).sum(period => period.days) }

  deeper = Period { days, percent_lost }
  if periods.is_empty() {
    periods = [deeper]
  } else if periods[0].days == days {
    periods[0] = deeper
  } else {
    periods[0].days -= days
    periods.insert(0, deeper)
  }
}

// The days' worth of output that's lost, in hundredths.
pub spec fn percent_days(periods: [Period]) -> Int {
  periods.sum(period => period.days * period.percent_lost)
}

// The value of the lost output, rounded up once.
pub spec fn value_of(periods: [Period], daily_value: Int) -> Int {
  (daily_value * percent_days(periods)).ceil_div(100)
}

// Until it's divided, the value may not fit in an Int.
pub fn price(periods: [Period], daily_value: Money) -> Money {
  claim result == value_of(periods, daily_value)

  var lost: i128 = 0
  for period in periods { lost += i128(period.days) * period.percent_lost }
  Int((lost * daily_value + 99) / 100)
}
