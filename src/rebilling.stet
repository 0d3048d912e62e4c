// A partial credit frees the days that it names, but doesn't say that it took back all of their
// work. So they have room for just the hours that it gave back.
import ./billing { Billed, Service }
import ./documents { Bill, Line }
import ./hold { Hold }
import ./number { Number }
import ./period { Period, covers, lies_within }

spec fn days_of(invoice: Bill, line: Line) -> [Period] {
  if line.amount.value() <= 0 { return [] }
  if line.periods.size > 0 { line.periods } else { invoice.periods }
}

spec fn is_for(service: Service, work: Service, days: [Period]) -> Bool {
  service.is_same(work) and lies_within(service.days, days)
}

// The quantity that an invoice still bills for `work`, on lines that keep within `days`.
spec fn still_billed(billed: Billed, work: Service, days: [Period]) -> Int {
  billed.services.sum(service => if is_for(service, work, days) {
    max(service.quantity.value(), 0)
  } else {
    0
  })
}

// The same before any credit in `unit`. One in another unit makes no room.
spec fn first_billed(billed: Billed, work: Service, days: [Period], unit: Text?) -> Int {
  range_list(0, billed.services.size).sum(at => first_billed_on(billed, at, work, days, unit))
}

spec fn first_billed_on(
  billed: Billed,
  at: Int,
  work: Service,
  days: [Period],
  unit: Text?,
) -> Int {
  service = billed.services.get(at) else return 0
  line = billed.invoice.lines.get(at) else return 0
  if line.unit != unit {
    return if is_for(service, work, days) { max(service.quantity.value(), 0) } else { 0 }
  }

  is_counted = service.is_same(work) and lies_within(days_of(billed.invoice, line), days)
  if is_counted { max(line.quantity.value(), 0) } else { 0 }
}

spec fn billed_to_client(draft: Billed, sent: [Billed], work: Service, days: [Period]) -> Int {
  sent.sum(other => if other.client.is_same(draft.client) {
    still_billed(other, work, days)
  } else {
    0
  })
}

spec fn is_partly_credited(work: Service, line: Line) -> Bool {
  work.days.size > 0 and work.amount.value() < line.amount.value()
}

// A line that bills any day of partly credited work has all of its hours counted against the
// credit.
spec fn escapes_no_credit(service: Service, earlier: Billed) -> Bool {
  every at, work in earlier.services {
    line = earlier.invoice.lines[at]
    days = days_of(earlier.invoice, line)
    if is_partly_credited(work, line) and service.is_same(work) {
      is_for(service, work, days)
        or every day: Int { not (covers(service.days, day) and covers(days, day)) }
    }
  }
}

// With the draft, the client pays for no more of the work in a line's period than it was first
// billed for.
spec fn adds_nothing_to(draft: Billed, sent: [Billed], earlier: Billed, at: Int) -> Bool {
  work = earlier.services.get(at) else return true
  line = earlier.invoice.lines.get(at) else return true
  days = days_of(earlier.invoice, line)
  if is_partly_credited(work, line)
      and any service in draft.services { is_for(service, work, days) } {
    (every own, service in draft.services {
      if is_for(service, work, days) { draft.invoice.lines[own].unit == line.unit }
    })
      and still_billed(draft, work, days) + billed_to_client(draft, sent, work, days)
        <= first_billed(earlier, work, days, line.unit)
  }
}

spec fn escapes_none(draft: Billed, sent: [Billed]) -> Bool {
  every service in draft.services {
    every earlier in sent {
      if earlier.client.is_same(draft.client) { escapes_no_credit(service, earlier) }
    }
  }
}

pub spec fn keeps_to_credits(draft: Billed, sent: [Billed]) -> Bool {
  escapes_none(draft, sent) and every earlier in sent {
    if earlier.client.is_same(draft.client) {
      every at in 0..earlier.services.size { adds_nothing_to(draft, sent, earlier, at) }
    }
  }
}

pub fn check_against_credits(draft: Billed, sent: [Billed]) {
  claim if succeeds { keeps_to_credits(draft, sent) }

  is_for_client = sent.map(earlier => earlier.client.is_same(draft.client))
  for service in draft.services {
    for position, earlier in sent {
      if is_for_client[position] { check_is_split(service, earlier) }
    }
  }

  for position, earlier in sent {
    if not is_for_client[position] { continue }
    for at in 0..earlier.services.size { check_room(draft, sent, earlier, at) }
  }
}

fn has_partial_credit(work: Service, line: Line) -> Bool {
  claim result == is_partly_credited(work, line)

  not work.days.is_empty() and line.amount.exceeds(work.amount.figure)
}

// Nothing says how many of a line's hours fell on the freed days, unless they all did.
fn check_is_split(service: Service, earlier: Billed) {
  claim succeeds == escapes_no_credit(service, earlier)

  for at, work in earlier.services {
    line = earlier.invoice.lines[at]
    if not has_partial_credit(work, line) or not service.is_same(work) { continue }
    days = billing.days_billed(earlier.invoice, line)
    shared = period.shared_days(service.days, days) else continue
    prove shared.has(shared.first)
    if not period.is_within(service.days, days) {
      fail Hold {
        figure: "line {service.line} period",
        problem: "is only partly within {earlier.invoice.title()} line {line.id}, so split it",
      }
    }
  }
}

fn check_room(draft: Billed, sent: [Billed], earlier: Billed, at: Int) {
  claim if succeeds { adds_nothing_to(draft, sent, earlier, at) }

  work = earlier.services[at]
  line = earlier.invoice.lines[at]
  if not has_partial_credit(work, line) { return }

  days = billing.days_billed(earlier.invoice, line)
  first = draft.services.first_where(service => bills_again(service, work, days)) else return
  place = "{earlier.invoice.title()} line {line.id}"
  for own, service in draft.services {
    if bills_again(service, work, days) and draft.invoice.lines[own].unit != line.unit {
      fail Hold {
        figure: "line {service.line} unit",
        problem: "has to be that of {place}, whose days it bills again",
      }
    }
  }

  needed = quantity_now(draft, work, days)
  room = quantity_at_first(earlier, work, days, line.unit)
    .minus(client_quantity(draft, sent, work, days))
  if needed.exceeds(room) {
    fail Hold {
      figure: "line {first.line} period",
      problem: "needs {needed} on days of {place}, but its credits leave room for {room}",
    }
  }
}

fn bills_again(service: Service, work: Service, days: [Period]) -> Bool {
  claim result == is_for(service, work, days)

  service.is_same(work) and period.is_within(service.days, days)
}

fn quantity_now(billed: Billed, work: Service, days: [Period]) -> Number {
  claim result.value() == still_billed(billed, work, days)

  var sum = Number(0)
  for service in billed.services {
    if bills_again(service, work, days) { sum = sum.plus(service.quantity.releasable()) }
  }

  sum
}

fn quantity_at_first(billed: Billed, work: Service, days: [Period], unit: Text?) -> Number {
  claim result.value() == first_billed(billed, work, days, unit)

  var sum = Number(0)
  for at, line in billed.invoice.lines {
    invariant sum.value()
      == range_list(0, at).sum(done => first_billed_on(billed, done, work, days, unit))

    service = billed.services[at]
    if line.unit != unit {
      if bills_again(service, work, days) { sum = sum.plus(service.quantity.releasable()) }
    } else if service.is_same(work)
        and line.quantity.is_positive()
        and period.is_within(billing.days_billed(billed.invoice, line), days) {
      sum = sum.plus(line.quantity)
    }
  }

  sum
}

fn client_quantity(draft: Billed, sent: [Billed], work: Service, days: [Period]) -> Number {
  claim result.value() == billed_to_client(draft, sent, work, days)

  var sum = Number(0)
  for other in sent {
    if other.client.is_same(draft.client) { sum = sum.plus(quantity_now(other, work, days)) }
  }

  sum
}
