// Looks for a service period that's billed twice.
import ./billing { Billed, Service }
import ./documents { Bill, Line }
import ./hold { Hold }
import ./period { Period, covers }

pub spec fn is_unbilled(service: Service, earlier: Billed) -> Bool {
  every other in earlier.services {
    if service.is_same(other) {
      every day: Int { not (covers(service.days, day) and covers(other.days, day)) }
    }
  }
}

fn billed_twice(line: Str, days: Period, place: Str) -> Hold {
  Hold { figure: "line {line} period", problem: "{days} is already billed on {place}" }
}

fn check_service(service: Service, earlier: Billed) {
  claim if succeeds { is_unbilled(service, earlier) }

  for other in earlier.services {
    if service.is_same(other) and period.shared_days(service.days, other.days) is some(days) {
      fail billed_twice(service.line, days, "{earlier.invoice.title()} line {other.line}")
    }
  }
}

pub spec fn repeats_nothing(draft: Billed, sent: [Billed]) -> Bool {
  every service in draft.services {
    every earlier in sent {
      if earlier.client.is_same(draft.client) { is_unbilled(service, earlier) }
    }
  }
}

pub fn check_against_sent(draft: Billed, sent: [Billed]) {
  claim if succeeds { repeats_nothing(draft, sent) }

  is_for_client = sent.map(earlier => earlier.client.is_same(draft.client))
  for service in draft.services {
    for at, earlier in sent {
      if is_for_client[at] { check_service(service, earlier) }
    }
  }
}

// Lines that only share the invoice's period are rows of a timesheet, so they aren't compared.
pub spec fn has_no_own_repeat(invoice: Bill) -> Bool {
  every at, line in invoice.lines {
    every other in invoice.lines[..at] { are_apart(line, other) }
  }
}

spec fn are_apart(line: Line, other: Line) -> Bool {
  if line.amount.value() > 0 and other.amount.value() > 0 and line.item.is_same(other.item) {
    every day: Int {
      not (covers(line.periods, day) and covers(other.periods, day))
    }
  }
}

pub fn check_own_lines(invoice: Bill) {
  claim if succeeds { has_no_own_repeat(invoice) }

  for at, line in invoice.lines {
    if line.periods.is_empty() or not line.amount.is_positive() { continue }
    for other in invoice.lines[..at] {
      if other.amount.is_positive()
          and line.item.is_same(other.item)
          and period.shared_days(line.periods, other.periods) is some(days) {
        fail billed_twice(line.id, days, "line {other.id}")
      }
    }
  }
}
