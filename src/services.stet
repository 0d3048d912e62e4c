// Looks for a service period that's billed twice.
import ./documents { Bill, Client, Item, Line, Order }
import ./hold { Hold }
import ./ledger { OrderLineRef }
import ./period { Period, covers }

// What a line bills, and for which days.
pub data Service { line: Text, item: Item, order_line: OrderLineRef?, days: List<Period> }

// An invoice, with a service for each of its lines. `client` has the order's identifiers too.
pub data Billed { invoice: Bill, client: Client, services: List<Service> }

// Every line that charges for something is there, with all of its days.
pub spec fn Billed.lists_every_line(self) -> Bool {
  @services.size == @invoice.lines.size
    and every at, line in @invoice.lines { stands_for(@services[at], @invoice, line) }
}

spec fn stands_for(service: Service, invoice: Bill, line: Line) -> Bool {
  service.item == line.item
    and if line.amount.value() > 0 {
      service.days == if line.periods.size > 0 { line.periods } else { invoice.periods }
    }
}

pub fn Billed.new(take invoice: Bill, order: read Order?, targets: [OrderLineRef?]) -> Billed {
  claim result.invoice == old invoice and result.lists_every_line()

  var services = List<Service>()
  for at, line in invoice.lines {
    days = days_billed(invoice, line)
    services.push(Service { line: line.id, item: line.item, order_line: targets[at], days })
  }

  var client = copy invoice.client
  if order is some(known) { client.keys.extend(known.client.keys) }
  Billed { invoice, client, services }
}

pub fn days_billed(invoice: Bill, line: Line) -> List<Period> {
  if not line.amount.is_positive() { return [] }  // A rebate or free work charges for no day.
  if line.periods.is_empty() { invoice.periods } else { line.periods }
}

// Rewording a line doesn't make it new work, so sharing an order line is enough.
fn Service.is_same(self, other: Service) -> Bool {
  shares_order_line = @order_line is not none and @order_line == other.order_line
  @item.is_same(other.item) or shares_order_line and not @item.has_other_id(other.item)
}

pub spec fn is_unbilled(service: Service, earlier: Billed) -> Bool {
  every other in earlier.services {
    if service.is_same(other) {
      every day: Int { not (covers(service.days, day) and covers(other.days, day)) }
    }
  }
}

fn billed_twice(line: Str, days: Period, place: Str) -> Hold {
  Hold { figure: "line {line} period", problem: "{days} is already billed on {place}" }
}

fn check_service(service: Service, earlier: Billed) {
  claim if succeeds { is_unbilled(service, earlier) }

  for other in earlier.services {
    if service.is_same(other) and period.shared_days(service.days, other.days) is some(days) {
      fail billed_twice(service.line, days, "{earlier.invoice.title()} line {other.line}")
    }
  }
}

pub spec fn repeats_nothing(draft: Billed, sent: [Billed]) -> Bool {
  every service in draft.services {
    every earlier in sent {
      if earlier.client.is_same(draft.client) { is_unbilled(service, earlier) }
    }
  }
}

pub fn check_against_sent(draft: Billed, sent: [Billed]) {
  claim if succeeds { repeats_nothing(draft, sent) }

  is_for_client = sent.map(earlier => earlier.client.is_same(draft.client))
  for service in draft.services {
    for at, earlier in sent {
      if is_for_client[at] { check_service(service, earlier) }
    }
  }
}

// Lines that only share the invoice's period are rows of a timesheet, so they aren't compared.
pub fn check_own_lines(invoice: Bill) {
  for at, line in invoice.lines {
    if line.periods.is_empty() or not line.amount.is_positive() { continue }
    for other in invoice.lines[..at] {
      if other.amount.is_positive()
          and line.item.is_same(other.item)
          and period.shared_days(line.periods, other.periods) is some(days) {
        fail billed_twice(line.id, days, "line {other.id}")
      }
    }
  }
}
