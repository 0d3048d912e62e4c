// Applies an order's changes, and works out the amounts that it leaves unstated.
import ./documents { Change, Obstacle, Order, OrderLine }
import ./number { Number, Rounding }

// The order mustn't have been completed yet, or a value from its lines would pass for a stated one.
pub fn apply(edit order: Order, change: Change) {
  if order.obstacle is none { order.obstacle = obstacle_to(change, order) }
  if order.obstacle is not none { return }

  order.version += 1
  for listed in change.lines { put_line(edit order.lines, listed, order.version) }
  if change.value is not none { order.value = change.value }
  if not change.dates.is_empty() { order.dates = change.dates }
}

fn obstacle_to(change: Change, order: Order) -> Obstacle? {
  if change.sequence.to_u64() != u64(order.version + 1) { return :missing }
  if change.currency is some(currency) and currency != order.currency { return :contradiction }
  for listed in change.lines {
    if order.lines.any(line => line.id == listed.id and contradicts(listed, line)) {
      return :contradiction
    }
  }

  none
}

fn contradicts(listed: OrderLine, line: OrderLine) -> Bool {
  listed.item.has_other_id(line.item)
    or listed.unit is some(new) and line.unit is some(agreed) and new != agreed
}

// New lines go last, so that a line has the same position in every version.
fn put_line(edit lines: List<OrderLine>, listed: OrderLine, version: Int) {
  match lines.find_where(line => line.id == listed.id) {
    some(at) => lines[at] = changed(lines[at], listed)
    none => lines.push(added(listed, version))
  }
}

fn changed(line: OrderLine, listed: OrderLine) -> OrderLine {
  if listed.is_closed { return OrderLine { ..line, is_closed: true } }
  OrderLine {
    ..listed,
    item: line.item,
    unit: line.unit else listed.unit,
    since: line.since,
    has_late_unit: line.has_late_unit or line.unit is none and listed.unit is not none,
  }
}

// A line that's closed from the start was never ordered, so it adds nothing to the order's value.
fn added(listed: OrderLine, since: Int) -> OrderLine {
  OrderLine { ..listed, amount: if listed.is_closed { Number(0) } else { listed.amount }, since }
}

// Lines are rounded as the client's invoices are, so one for just what was ordered fits exactly.
pub fn completed(take order: Order, rounding: Rounding) -> Order {
  for edit line in order.lines {
    if line.amount is none and line.quantity is some(quantity) and line.price is some(price) {
      line.amount = quantity.scaled(price.amount, price.per, rounding).plus(line.adjustments)
    }
  }

  if order.value is none { order.value = total_of(order.lines)?.plus(order.adjustments) }
  order
}

fn total_of(lines: [OrderLine]) -> Number? {
  var sum = Number(0)
  for line in lines { sum = sum.plus(try line.amount) }
  sum
}
