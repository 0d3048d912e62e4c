// Applies an order's changes, and works out the amounts that it leaves unstated.
import ./documents { Change, Obstacle, Order, OrderLine }
import ./number { Number, Rounding }

// Each line keeps its position and all that a sent line is matched or counted by, and any others
// come from change number `sequence`.
pub spec fn keeps_lines(before: [OrderLine], after: [OrderLine], sequence: Int) -> Bool {
  after.size >= before.size and every at, now in after {
    if before.get(at) is some(line) {
      is_same_line(line, now)
    } else {
      now.origin == :change(sequence)
    }
  }
}

spec fn is_same_line(before: OrderLine, after: OrderLine) -> Bool {
  after.id == before.id
    and after.item == before.item
    and after.origin == before.origin
    and (before.unit is none or after.unit == before.unit)
    and if before.unit is none or before.has_late_unit { after.unit is none or after.has_late_unit }
}

pub spec fn has_no_later_line(order: Order) -> Bool {
  every line in order.lines {
    if line.origin is :change(sequence) { sequence <= order.changes_applied }
  }
}

spec fn is_as_listed(line: OrderLine, listed: OrderLine) -> Bool {
  line.id == listed.id
    and line.is_closed == listed.is_closed
    and if not listed.is_closed {
      line.quantity == listed.quantity
        and line.price == listed.price
        and line.amount == listed.amount
    }
}

// The order mustn't have been completed yet, or a value from its lines would pass for a stated one.
pub fn apply(edit order: Order, change: Change) {
  claim keeps_lines((old order).lines, order.lines, (old order).changes_applied + 1)
  claim if has_no_later_line(old order) { has_no_later_line(order) }
  claim order.id == (old order).id
    and order.client == (old order).client
    and order.currency == (old order).currency
    and order.is_cancelled == (old order).is_cancelled

  // A change that's left out leaves an obstacle, which no later one clears.
  claim if (old order).obstacle is not none { order.obstacle == (old order).obstacle }
  claim if order.obstacle is not none { order == Order { ..old order, obstacle: order.obstacle } }
  claim if order.obstacle is none {
    order.changes_applied == (old order).changes_applied + 1 == change.sequence.value()
      and order.value == (change.value else (old order).value)
      and order.dates == if change.dates.is_empty() { (old order).dates } else { change.dates }
  }

  // Each line is as the change last lists it, or else as it was.
  claim every at, listed in change.lines {
    if order.obstacle is none and change.lines[at + 1..].all(later => later.id != listed.id) {
      any line in order.lines { is_as_listed(line, listed) }
    }
  }

  claim every at, line in (old order).lines {
    order.lines[at] == line or any listed in change.lines { listed.id == line.id }
  }

  if order.obstacle is none { order.obstacle = obstacle_to(change, order) }
  if order.obstacle is not none { return }

  order.changes_applied += 1
  for listed in change.lines { put_line(edit order.lines, listed, order.changes_applied) }
  if change.value is not none { order.value = change.value }
  if not change.dates.is_empty() { order.dates = change.dates }
}

fn obstacle_to(change: Change, order: Order) -> Obstacle? {
  if change.sequence.to_u64() != u64(order.changes_applied + 1) { return :missing }
  if change.currency is some(currency) and currency != order.currency { return :contradiction }
  for listed in change.lines {
    if order.lines.any(line => line.id == listed.id and contradicts(listed, line)) {
      return :contradiction
    }
  }

  none
}

fn contradicts(listed: OrderLine, line: OrderLine) -> Bool {
  listed.item.has_other_id(line.item)
    or listed.unit is some(new) and line.unit is some(agreed) and new != agreed
}

// New lines go last, so that no change moves a line.
fn put_line(edit lines: List<OrderLine>, listed: OrderLine, sequence: Int) {
  claim keeps_lines(old lines, lines, sequence)
  claim any line in lines { is_as_listed(line, listed) }
  claim every at, line in old lines { lines[at] == line or line.id == listed.id }

  match lines.find_where(line => line.id == listed.id) {
    some(at) => lines[at] = changed(lines[at], listed)
    none => lines.push(added(listed, sequence))
  }
}

fn changed(line: OrderLine, listed: OrderLine) -> OrderLine {
  if listed.is_closed { return OrderLine { ..line, is_closed: true } }
  OrderLine {
    ..listed,
    item: line.item,
    unit: line.unit else listed.unit,
    origin: line.origin,
    has_late_unit: line.has_late_unit or line.unit is none and listed.unit is not none,
  }
}

// A line that's closed from the start was never ordered, so it adds nothing to the order's value.
fn added(listed: OrderLine, sequence: Int) -> OrderLine {
  OrderLine {
    ..listed,
    amount: if listed.is_closed { Number(0) } else { listed.amount },
    origin: :change(sequence),
  }
}

// Lines are rounded as the client's invoices are, so one for just what was ordered fits exactly.
pub fn completed(take order: Order, rounding: Rounding) -> Order {
  for edit line in order.lines { complete_line(edit line, rounding) }
  for edit line in order.left_out { complete_line(edit line, rounding) }
  if order.value is none { order.value = total_of(order.lines)?.plus(order.adjustments) }
  order
}

fn complete_line(edit line: OrderLine, rounding: Rounding) {
  if line.amount is none and line.quantity is some(quantity) and line.price is some(price) {
    line.amount = quantity.scaled(price.amount, price.per, rounding).plus(line.adjustments)
  }
}

fn total_of(lines: [OrderLine]) -> Number? {
  var sum = Number(0)
  for line in lines { sum = sum.plus(try line.amount) }
  sum
}
