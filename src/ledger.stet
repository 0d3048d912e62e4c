// How much of each order has been billed and not credited.
import ./documents { LinePosition }
import ./number { Number }

// Positions in the list of orders, and in that order.
pub data OrderLineRef { order: Int, line: LinePosition }

// Something that an order may limit. `unordered` takes what was billed without a known order.
pub type Account = total(order: Int) | amount(OrderLineRef) | quantity(OrderLineRef) | unordered

// One figure of an invoice, or a change that a credit note makes to it.
pub data Entry { account: Account, figure: Number }

pub spec fn Entry.value(self) -> Int { @figure.value() }

pub spec fn Entry.drawn(self, account: Account) -> Int {
  if @account == account { @value() } else { 0 }
}

pub fn Entry.reversed(self) -> Entry {
  Entry { account: @account, figure: Number(0).minus(@figure) }
}

pub fn Entry.releasable(self) -> Number {
  if @figure.is_positive() { @figure } else { Number(0) }
}

// Takes a credit off, and returns how much that freed. A negative credit is a further charge, so it
// always counts in full.
pub fn Entry.release(edit self, credited: Number) -> Number {
  // It frees what was credited, but no more than is still billed.
  claim result.value() == min(credited.value(), max((old self).value(), 0))
  claim @value() == (old self).value() - result.value() and @account == old @account

  most = @releasable()
  freed = if credited.exceeds(most) { most } else { credited }
  @figure = @figure.minus(freed)
  freed
}

pub spec fn sum_for(entries: [Entry], account: Account) -> Int {
  entries.sum(entry => entry.drawn(account))
}

spec fn balance(balances: Map<Account, Number>, account: Account) -> Int {
  if balances.get(account) is some(amount) { amount.value() } else { 0 }
}

pub type Ledger { pub readonly entries: List<Entry>, balances: Map<Account, Number> }
  claim every account: Account { balance(@balances, account) == sum_for(@entries, account) }

pub fn Ledger.new() -> Ledger {
  claim result.entries.is_empty()

  Ledger { entries: [], balances: Map() }
}

pub fn Ledger.used(self, account: Account) -> Number {
  claim result.value() == sum_for(@entries, account)

  @balances.get(account) else Number(0)
}

fn Ledger.post(edit self, entry: Entry) {
  claim @entries == old @entries + [entry]

  @balances[entry.account] = @used(entry.account).plus(entry.figure)
  @entries.push(entry)
}

pub fn Ledger.post_all(edit self, entries: [Entry]) {
  claim @entries == old @entries + entries

  for entry in entries { @post(entry) }
}
