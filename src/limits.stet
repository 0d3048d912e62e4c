// Whether a bill may change what's used of the orders as it does.
import ./documents { Order }
import ./hold { Hold }
import ./ledger { Account, Entry, Ledger, sum_for }
import ./number { Number }

// A line that's been left out has no limit, except on a rebate's amount.
fn limit_of(orders: [Order], account: Account) -> Number? {
  match account {
    :total(order) => orders.get(order)?.value
    :amount(at) => {
      amount = try orders.get(at.order)?.line(at.line)?.amount
      if at.line is :left_out(_) and not amount.is_negative() { none } else { amount }
    }
    :quantity(at) if at.line is :left_out(_) => none
    :quantity(at) => orders.get(at.order)?.line(at.line)?.quantity
    :unordered => none
  }
}

fn is_rebate(orders: [Order], account: Account) -> Bool {
  account is :amount(at) | :quantity(at)
    and limit_of(orders, :amount(at)) is some(ordered)
    and ordered.is_negative()
}

// This doesn't call `limit_of`, so that a slip there can't hide from the claims.
pub spec fn is_within_limit(orders: [Order], entries: [Entry], account: Account) -> Bool {
  used = sum_for(entries, account)
  if charges_for_rebate(orders, entries, account) { return false }
  if used <= 0 and is_ordered_rebate(orders, account) { return true }
  match account {
    :total(at) => if orders.get(at)?.value is some(value) { used <= value.value() }
    :amount(at) => if at.line is :current(line)
        and orders.get(at.order)?.lines.get(line)?.amount is some(amount) {
      used <= amount.value()
    }
    :quantity(at) => if at.line is :current(line)
        and orders.get(at.order)?.lines.get(line)?.quantity is some(quantity) {
      used <= quantity.value()
    }
    :unordered => true
  }
}

// The order itself has a negative amount for this line, or had when it last listed it.
pub spec fn is_ordered_rebate(orders: [Order], account: Account) -> Bool {
  match account {
    :amount(at) | :quantity(at) =>
      orders.get(at.order)?.line(at.line)?.amount is some(amount) and amount.value() < 0
    :total(_) | :unordered => false
  }
}

pub spec fn charges_for_rebate(orders: [Order], entries: [Entry], account: Account) -> Bool {
  account is :amount(_) and is_ordered_rebate(orders, account) and sum_for(entries, account) > 0
}

fn account_name(orders: [Order], account: Account) -> Text {
  match account {
    :total(order) => "order {orders[order].id} total"
    :amount(at) => "{orders[at.order].line_title(at.line)} amount"
    :quantity(at) => "{orders[at.order].line_title(at.line)} quantity"
    :unordered => "no order"
  }
}

fn shown(account: Account, figure: Number) -> Text {
  if account is :quantity(_) { figure.text() } else { figure.as_money() }
}

fn shortfall(account: Account, needed: Number, left: Number, limit: Number) -> Text {
  "needs {shown(account, needed)}, but {shown(account, left)} of {shown(account, limit)} is left"
}

pub fn check_invoice(orders: [Order], billed: Ledger, entries: [Entry]) {
  claim succeeds == every entry in entries {
    (sum_for(entries, entry.account) >= 0 or is_ordered_rebate(orders, entry.account))
      and is_within_limit(orders, billed.entries + entries, entry.account)
  }

  // Several lines may draw on the same order line.
  var wanted = Ledger()
  wanted.post_all(entries)
  for entry in entries {
    needed = wanted.used(entry.account)
    check_frees_nothing(orders, entry.account, needed)
    check_account(orders, billed, entry.account, needed)
  }
}

// Only a credit note may free an order, since only a note is held to the rules for credits.
fn check_frees_nothing(orders: [Order], account: Account, needed: Number) {
  if not needed.is_negative() or is_rebate(orders, account) { return }
  fail Hold {
    figure: account_name(orders, account),
    problem: "would fall by {shown(account, Number(0).minus(needed))}, which takes a credit note",
  }
}

// Crediting a rebate uses more of an order. What a note lowers or leaves alone can't hold it, or an
// order that's already overdrawn couldn't be put right.
pub fn check_rises(orders: [Order], billed: Ledger, changes: [Entry]) {
  claim succeeds == every entry in changes {
    sum_for(changes, entry.account) <= 0
      or is_within_limit(orders, billed.entries + changes, entry.account)
  }

  var net = Ledger()
  net.post_all(changes)
  for entry in changes {
    rise = net.used(entry.account)
    if rise.is_positive() { check_account(orders, billed, entry.account, rise) }
  }
}

// A negative invoice may already have paid back what a note credits, though it names no invoice.
pub fn check_falls(orders: [Order], billed: Ledger, changes: [Entry]) {
  claim succeeds == every entry in changes {
    if entry.account is :total(_) | :amount(_) {
      sum_for(changes, entry.account) >= 0 or sum_for(billed.entries + changes, entry.account) >= 0
    }
  }

  var net = Ledger()
  net.post_all(changes)
  for entry in changes {
    if entry.account is :amount(_) { check_is_billed(orders, billed, net, entry.account) }
  }

  for entry in changes {
    if entry.account is :total(_) { check_is_billed(orders, billed, net, entry.account) }
  }
}

fn check_is_billed(orders: [Order], billed: Ledger, net: Ledger, account: Account) {
  spec change = sum_for(net.entries, account)
  claim succeeds == (change >= 0 or sum_for(billed.entries, account) + change >= 0)

  given_back = Number(0).minus(net.used(account))
  used = billed.used(account)
  if given_back.is_positive() and given_back.exceeds(used) {
    fail Hold {
      figure: account_name(orders, account),
      problem: "gives back {given_back.as_money()}, but {used.as_money()} is billed",
    }
  }
}

fn check_account(orders: [Order], billed: Ledger, account: Account, needed: Number) {
  limit = limit_of(orders, account) else return
  used = billed.used(account)

  // Less rebate than was ordered isn't past the order.
  if is_rebate(orders, account) and not used.plus(needed).is_positive() { return }

  left = limit.minus(used)
  if needed.exceeds(left) {
    fail Hold {
      figure: account_name(orders, account),
      problem: shortfall(account, needed, left, limit),
    }
  }
}
