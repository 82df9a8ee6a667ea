// How the loss on each day follows from the periods.

part of periods

// A deeper period has been put first, and its days were taken from the one that was there.
pub spec fn is_deepened(before: [Period], after: [Period], days: Int, percent_lost: Int) -> Bool {
  can_deepen(before, days, percent_lost)
    and after.size > 0
    and after[0].days == days
    and after[0].percent_lost == percent_lost
    and if before.size == 0 {
      after.size == 1
    } else if before[0].days == days {
      after[1..] == before[1..]
    } else {
      after.size > 1
        and after[1].days == before[0].days - days
        and after[1].percent_lost == before[0].percent_lost
        and after[2..] == before[1..]
    }
}

pub proof fn later_days_lose_no_more(periods: [Period], day: Int, later: Int) {
  require are_easing(periods), day <= later
  claim lost_on(periods, later) <= lost_on(periods, day)

  if periods.size > 0 {
    first = periods[0].days
    later_days_lose_no_more(periods[1..], min(day - first, 0), later - first)
    later_days_lose_no_more(periods[1..], day - first, later - first)
  }
}

// Periods that lose no more on any day are worth no more.
pub proof fn less_loss_is_worth_no_more(less: [Period], more: [Period], daily_value: Int) {
  require daily_value >= 0
  require less.sum(period => period.days) <= Int.max_value()
  require more.sum(period => period.days) <= Int.max_value()
  require every day in 0..Int.max_value() { lost_on(less, day) <= lost_on(more, day) }
  claim value_of(less, daily_value) <= value_of(more, daily_value)

  less_loss_adds_up_to_no_more(less, more, Int.max_value())

  // Both are over by then, so those sums are their whole losses.
  all_is_lost_by_the_end(less, Int.max_value())
  all_is_lost_by_the_end(more, Int.max_value())
}

// The percent days that are lost before a day.
spec fn lost_before(periods: [Period], day: Int) -> Int {
  first = periods.first() else return 0
  if day <= first.days {
    day * first.percent_lost
  } else {
    first.days * first.percent_lost + lost_before(periods[1..], day - first.days)
  }
}

proof fn each_day_adds_its_loss(periods: [Period], day: Int) {
  require day >= 0
  claim lost_before(periods, day + 1) == lost_before(periods, day) + lost_on(periods, day)

  if periods.size > 0 and day >= periods[0].days {
    each_day_adds_its_loss(periods[1..], day - periods[0].days)
  }
}

proof fn less_loss_adds_up_to_no_more(less: [Period], more: [Period], end: Int) {
  require end >= 0, every day in 0..end { lost_on(less, day) <= lost_on(more, day) }
  claim lost_before(less, end) <= lost_before(more, end)
  decreases end

  if end > 0 {
    less_loss_adds_up_to_no_more(less, more, end - 1)
    each_day_adds_its_loss(less, end - 1)
    each_day_adds_its_loss(more, end - 1)
  }
}

proof fn all_is_lost_by_the_end(periods: [Period], end: Int) {
  require periods.sum(period => period.days) <= end
  claim lost_before(periods, end) == percent_days(periods)

  if periods.size > 0 { all_is_lost_by_the_end(periods[1..], end - periods[0].days) }
}
