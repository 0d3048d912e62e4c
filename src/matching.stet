// Matches an invoice and its lines to an order.
import time { Date }
import ./billing
import ./documents { Bill, Client, Line, LinePosition, Order, OrderLine }
import ./hold { Hold }
import ./lineage
import ./orders { has_no_later_line, keeps_lines }
import ./period { covers }

// Two clients may use the same order number.
pub fn find_clients_order(orders: [Order], id: Str, client: Client) -> Int {
  claim if succeeds {
    0 <= result < orders.size and orders[result].id == id and orders[result].client.is_same(client)
  }

  figure = "order {id}"
  at = orders.find_where(order => order.id == id and order.client.is_same(client)) else {
    if orders.any(order => order.id == id) { fail Hold { figure, problem: "is another client's" } }
    fail Hold { figure, problem: "isn't in the records" }
  }

  if orders[at + 1..].any(order => order.id == id and order.client.is_same(client)) {
    fail Hold { figure, problem: "fits more than one order in the records" }
  }

  at
}

pub fn find_order(orders: [Order], invoice: Bill) -> Int {
  claim if succeeds {
    0 <= result < orders.size
      and invoice.order == orders[result].id
      and orders[result].client.is_same(invoice.client)
      and orders[result].currency == invoice.currency
  }

  id = invoice.order else fail Hold { figure: "order", problem: "none is named" }
  at = find_clients_order(orders, id, invoice.client)
  if orders[at].currency != invoice.currency {
    fail Hold {
      figure: "order {id}",
      problem: "is in {orders[at].currency}, not {invoice.currency}",
    }
  }

  at
}

pub spec fn can_be_billed(order: Order) -> Bool {
  not order.is_cancelled and order.obstacle is none and order.value is not none
}

pub fn check_can_be_billed(order: Order) {
  claim succeeds == can_be_billed(order)

  figure = "order {order.id}"
  if order.is_cancelled { fail Hold { figure, problem: "is cancelled" } }
  if order.obstacle is some(obstacle) {
    fail Hold { figure, problem: "change {order.changes_applied + 1} {obstacle.problem}" }
  }

  if order.value is none { fail Hold { figure, problem: "states no value before tax" } }
}

// A line that doesn't name its order line gets the only one for its item.
pub spec fn belongs_to(line: Line, order: Order, at: Int) -> Bool {
  ordered = order.lines.get(at) else return false
  if line.order_line is some(id) { return ordered.id == id }
  every other, candidate in order.lines { candidate.item.is_same(line.item) == (other == at) }
}

pub spec fn keeps_terms(line: Line, ordered: OrderLine) -> Bool {
  (line.item.id is none or ordered.item.id is none or line.item.id == ordered.item.id)
    and (line.unit is none or ordered.unit is none or line.unit == ordered.unit)
    and if ordered.price is some(agreed) {
      line.price.amount.value() * agreed.per.value()
        == agreed.amount.value() * line.price.per.value()
    }
}

fn find_current_line(order: Order, line: Line) -> Int {
  claim if succeeds { belongs_to(line, order, result) }

  figure = "line {line.id}"
  if line.order_line is some(id) {
    return order.lines.find_where(ordered => ordered.id == id)
      else fail Hold { figure, problem: "order {order.id} has no line {id}" }
  }

  at = order.lines.find_where(ordered => ordered.item.is_same(line.item))
    else fail Hold { figure, problem: "order {order.id} has no line for {line.item.name}" }
  if order.lines[at + 1..].any(ordered => ordered.item.is_same(line.item)) {
    fail Hold { figure, problem: "order {order.id} has several lines for {line.item.name}" }
  }

  at
}

// A sent line that doesn't name its order line gets the first for its item, unless another came
// in the same document.
pub spec fn was_billed_on(line: Line, order: Order, at: Int) -> Bool {
  ordered = order.lines.get(at) else return false
  if line.order_line is some(id) {
    return ordered.id == id and every other in order.lines[..at] { other.id != id }
  }

  ordered.item.is_same(line.item) and every other, rival in order.lines {
    if other != at and rival.item.is_same(line.item) {
      other > at and rival.origin != ordered.origin
    }
  }
}

// The harm to rule out is a change that makes room on an order line by taking a sent line off it.
pub proof fn sent_lines_stay(line: Line, before: Order, after: Order, at: Int) {
  require keeps_lines(before.lines, after.lines, before.changes_applied + 1)
  require has_no_later_line(before)
  claim if was_billed_on(line, before, at) { was_billed_on(line, after, at) }
}

// Matches a sent line in the order as it stood when it first had a line for it.
fn find_across_changes(order: Order, line: Line) -> Int {
  claim if succeeds { was_billed_on(line, order, result) }
  claim if fails {
    every at in 0..order.lines.size { not was_billed_on(line, order, at) }
  }

  if line.order_line is none
      and order.lines.find_where(ordered => ordered.item.is_same(line.item)) is some(first) {
    origin = order.lines[first].origin
    has_rival = order.lines[first + 1..].any(
      other => other.origin == origin and other.item.is_same(line.item)
    )
    if not has_rival { return first }
  }

  find_current_line(order, line)
}

// The order line that an invoice's line counts against once it has been sent.
pub fn find_sent_line(order: Order, invoice: Bill, line: Line) -> LinePosition {
  if not order.has_versions() { return :current(find_across_changes(order, line)) }
  lineage.find_across_versions(order, line, invoice.issued)
    else :current(find_current_line(order, line))
}

fn check_terms(line: Line, ordered: OrderLine) {
  claim succeeds == keeps_terms(line, ordered)

  source = "order line {ordered.id}"
  if line.item.id is some(stated) and ordered.item.id is some(agreed) and stated != agreed {
    fail Hold { figure: "line {line.id} item", problem: "is {stated}, but {source} says {agreed}" }
  }

  if line.unit is some(stated) and ordered.unit is some(agreed) and stated != agreed {
    fail Hold { figure: "line {line.id} unit", problem: "is {stated}, but {source} says {agreed}" }
  }

  if ordered.price is some(agreed) and not line.price.is_same(agreed) {
    fail Hold {
      figure: "line {line.id} price",
      problem: "is {line.price}, but {source} says {agreed}",
    }
  }
}

// Returns the position in the order of each of the invoice's lines.
pub fn match_lines(order: Order, invoice: Bill) -> List<Int> {
  claim if succeeds {
    result.size == invoice.lines.size and every at, line in invoice.lines {
      belongs_to(line, order, result[at])
        and not order.lines[result[at]].is_closed
        and keeps_terms(line, order.lines[result[at]])
    }
  }

  var positions = List<Int>()
  for line in invoice.lines {
    at = find_current_line(order, line)
    if order.lines[at].is_closed {
      fail Hold {
        figure: "line {line.id}",
        problem: "order {order.id} line {order.lines[at].id} is closed",
      }
    }

    check_terms(line, order.lines[at])
    positions.push(at)
  }

  positions
}

// A line that would count elsewhere once it's filed could use the same room again and again.
pub fn check_versions(order: Order, invoice: Bill, positions: [Int]) {
  if not order.has_versions() { return }
  for at, line in invoice.lines {
    if find_sent_line(order, invoice, line) != :current(positions[at]) {
      fail Hold {
        figure: "line {line.id}",
        problem: "fits another line in an earlier version of order {order.id}",
      }
    }
  }
}

pub spec fn keeps_to_dates(invoice: Bill, order: Order) -> Bool {
  order.dates.is_empty() or every line in invoice.lines {
    days = if line.periods.size > 0 { line.periods } else { invoice.periods }
    every day: Int {
      if line.amount.value() > 0 and covers(days, day) { covers(order.dates, day) }
    }
  }
}

pub fn check_dates(order: Order, invoice: Bill) {
  claim succeeds == keeps_to_dates(invoice, order)

  if order.dates.is_empty() { return }
  for line in invoice.lines {
    day = period.first_day_outside(billing.days_billed(invoice, line), order.dates) else continue
    fail Hold {
      figure: "line {line.id} period",
      problem: "{Date.from_day_number(day)} is outside the dates of order {order.id}",
    }
  }
}
