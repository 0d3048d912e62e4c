import time { Date, DayNumber }

// A run of days, including both ends.
pub data Period { first: DayNumber, last: DayNumber } where first <= last

pub fn Period.of(first: Date, last: Date) -> Period? {
  if first.day_number() > last.day_number() { return none }
  Period { first: first.day_number(), last: last.day_number() }
}

pub Period is Shown {
  fn text(self) -> Text {
    start = Date.from_day_number(@first)
    if @first == @last { "{start}" } else { "{start} to {Date.from_day_number(@last)}" }
  }
}

pub spec fn Period.has(self, day: Int) -> Bool { @first <= day <= @last }

pub spec fn covers(periods: [Period], day: Int) -> Bool {
  any period in periods { period.has(day) }
}

// There's at least one day, and none outside `bounds`.
pub spec fn lies_within(periods: [Period], bounds: [Period]) -> Bool {
  periods.size > 0 and every day: Int {
    if covers(periods, day) { covers(bounds, day) }
  }
}

// Returns the first run of days that's in both lists.
pub fn shared_days(ours: [Period], theirs: [Period]) -> Period? {
  claim every day: Int {
    match result {
      some(shared) => if shared.has(day) { covers(ours, day) and covers(theirs, day) }
      none => not (covers(ours, day) and covers(theirs, day))
    }
  }

  for our in ours {
    for their in theirs {
      first = max(our.first, their.first)
      last = min(our.last, their.last)
      if first <= last { return Period { first, last } }
    }
  }

  none
}

pub fn without(periods: [Period], gap: Period) -> List<Period> {
  claim every day: Int {
    covers(result, day) == (covers(periods, day) and not gap.has(day))
  }

  var rest = List<Period>()
  for period in periods {
    if period.first < gap.first {
      rest.push(Period { first: period.first, last: min(period.last, gap.first - 1) })
    }

    if period.last > gap.last {
      rest.push(Period { first: max(period.first, gap.last + 1), last: period.last })
    }
  }

  rest
}

pub fn without_all(periods: [Period], gaps: [Period]) -> List<Period> {
  claim every day: Int {
    covers(result, day) == (covers(periods, day) and not covers(gaps, day))
  }

  var rest: List<Period> = periods
  for gap in gaps { rest = without(rest, gap) }
  rest
}

pub fn is_within(periods: [Period], bounds: [Period]) -> Bool {
  claim result == lies_within(periods, bounds)

  outside = without_all(periods, bounds)
  prove if outside.first() is some(run) { covers(outside, run.first) }
  not periods.is_empty() and outside.is_empty()
}

pub fn first_day_outside(periods: [Period], bounds: [Period]) -> DayNumber? {
  claim if result is some(first) { covers(periods, first) and not covers(bounds, first) }
  claim every day: Int {
    if covers(periods, day) and not covers(bounds, day) { result is some(first) and first <= day }
  }

  without_all(periods, bounds).map(run => run.first).min()
}
