// Whether the orders have room for an invoice.
import ./documents { Order }
import ./hold { Hold }
import ./ledger { Account, Entry, Ledger, sum_for }
import ./number { Number }

fn limit_of(orders: [Order], account: Account) -> Number? {
  match account {
    :total(order) => orders.get(order)?.value
    :amount(at) => orders.get(at.order)?.lines.get(at.line)?.amount
    :quantity(at) => orders.get(at.order)?.lines.get(at.line)?.quantity
    :unordered => none
  }
}

// This doesn't call `limit_of`, so that a slip there can't hide from the claims.
pub spec fn is_within_limit(orders: [Order], entries: [Entry], account: Account) -> Bool {
  used = sum_for(entries, account)
  match account {
    :total(at) => if orders.get(at)?.value is some(value) { used <= value.value() }
    :amount(at) => if orders.get(at.order)?.lines.get(at.line)?.amount is some(amount) {
      used <= amount.value()
    }
    :quantity(at) => if orders.get(at.order)?.lines.get(at.line)?.quantity is some(quantity) {
      used <= quantity.value()
    }
    :unordered => true
  }
}

// The order itself has a negative amount for this line.
pub spec fn is_ordered_rebate(orders: [Order], account: Account) -> Bool {
  match account {
    :amount(at) | :quantity(at) =>
      orders.get(at.order)?.lines.get(at.line)?.amount is some(amount) and amount.value() < 0
    :total(_) | :unordered => false
  }
}

fn account_name(orders: [Order], account: Account) -> Text {
  match account {
    :total(order) => "order {orders[order].id} total"
    :amount(at) => "order {orders[at.order].id} line {orders[at.order].lines[at.line].id} amount"
    :quantity(at) =>
      "order {orders[at.order].id} line {orders[at.order].lines[at.line].id} quantity"
    :unordered => "no order"
  }
}

fn shortfall(account: Account, needed: Number, left: Number, limit: Number) -> Text {
  places: u8 = if account is :quantity(_) { 0 } else { 2 }
  "needs {needed.with_places(places)}, but {left.with_places(places)} of {limit.with_places(places)} is left"
}

pub fn check_room(orders: [Order], billed: Ledger, entries: [Entry]) {
  claim succeeds == every entry in entries {
    is_within_limit(orders, billed.entries + entries, entry.account)
  }

  // Several lines may draw on the same order line.
  var wanted = Ledger()
  wanted.post_all(entries)
  for entry in entries {
    check_account(orders, billed, entry.account, wanted.used(entry.account))
  }
}

// Crediting a rebate uses more of an order. What a note lowers or leaves alone can't hold it, or an
// order that's already overdrawn couldn't be put right.
pub fn check_rises(orders: [Order], billed: Ledger, changes: [Entry]) {
  claim succeeds == every entry in changes {
    sum_for(changes, entry.account) <= 0
      or is_within_limit(orders, billed.entries + changes, entry.account)
  }

  var net = Ledger()
  net.post_all(changes)
  for entry in changes {
    rise = net.used(entry.account)
    if rise.is_positive() { check_account(orders, billed, entry.account, rise) }
  }
}

fn check_account(orders: [Order], billed: Ledger, account: Account, needed: Number) {
  limit = limit_of(orders, account) else return
  left = limit.minus(billed.used(account))
  if needed.exceeds(left) {
    fail Hold {
      figure: account_name(orders, account),
      problem: shortfall(account, needed, left, limit),
    }
  }
}
