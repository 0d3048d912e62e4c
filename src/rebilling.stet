// A partial credit frees the days that it names, but doesn't say that it took back all of their
// work. So they have room for just the hours that it gave back.
import ./billing { Billed, Service }
import ./documents { Bill, Line }
import ./period { Period, lies_within }

spec fn days_of(invoice: Bill, line: Line) -> [Period] {
  if line.amount.value() <= 0 { return [] }
  if line.periods.size > 0 { line.periods } else { invoice.periods }
}

spec fn is_for(service: Service, work: Service, days: [Period]) -> Bool {
  service.is_same(work) and lies_within(service.days, days)
}

// The quantity that an invoice still bills for `work`, on lines that keep within `days`.
spec fn still_billed(billed: Billed, work: Service, days: [Period]) -> Int {
  billed.services.sum(service => if is_for(service, work, days) {
    max(service.quantity.value(), 0)
  } else {
    0
  })
}

// The same before any credit note.
spec fn first_billed(billed: Billed, work: Service, days: [Period]) -> Int {
  range_list(0, billed.services.size).sum(at => first_billed_on(billed, at, work, days))
}

spec fn first_billed_on(billed: Billed, at: Int, work: Service, days: [Period]) -> Int {
  service = billed.services.get(at) else return 0
  line = billed.invoice.lines.get(at) else return 0
  is_counted = service.is_same(work) and lies_within(days_of(billed.invoice, line), days)
  if is_counted { max(line.quantity.value(), 0) } else { 0 }
}

spec fn billed_to_client(draft: Billed, sent: [Billed], work: Service, days: [Period]) -> Int {
  sent.sum(other => if other.client.is_same(draft.client) {
    still_billed(other, work, days)
  } else {
    0
  })
}

// With the draft, the client pays for no more of the work in a line's period than it was first
// billed for.
spec fn adds_nothing_to(draft: Billed, sent: [Billed], earlier: Billed, at: Int) -> Bool {
  work = earlier.services.get(at) else return true
  line = earlier.invoice.lines.get(at) else return true
  days = days_of(earlier.invoice, line)
  is_partly_credited = work.days.size > 0 and work.amount.value() < line.amount.value()
  if is_partly_credited and any service in draft.services { is_for(service, work, days) } {
    (every own, service in draft.services {
      if is_for(service, work, days) { draft.invoice.lines[own].unit == line.unit }
    })
      and still_billed(draft, work, days) + billed_to_client(draft, sent, work, days)
        <= first_billed(earlier, work, days)
  }
}

pub spec fn keeps_to_credits(draft: Billed, sent: [Billed]) -> Bool {
  every earlier in sent {
    if earlier.client.is_same(draft.client) {
      every at in 0..earlier.services.size { adds_nothing_to(draft, sent, earlier, at) }
    }
  }
}
