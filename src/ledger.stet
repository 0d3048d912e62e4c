// How much of each order has been billed and not credited.
import ./number { Number }

// Positions in the list of orders, and in that order's lines.
pub data OrderLineRef { order: Int, line: Int }

// Something that an order may limit. `unordered` takes what was billed without a known order.
pub type Account = total(order: Int) | amount(OrderLineRef) | quantity(OrderLineRef) | unordered

// One figure of an invoice, less what has been credited of it.
pub data Entry { account: Account, amount: Number }

pub spec fn sum_for(entries: [Entry], account: Account) -> Int {
  entries.sum(entry => if entry.account == account { entry.amount.value() } else { 0 })
}

spec fn balance(balances: Map<Account, Number>, account: Account) -> Int {
  if balances.get(account) is some(amount) { amount.value() } else { 0 }
}

pub type Ledger { pub readonly entries: List<Entry>, balances: Map<Account, Number> }
  claim every account: Account { balance(@balances, account) == sum_for(@entries, account) }

pub fn Ledger.new() -> Ledger {
  claim result.entries.is_empty()

  Ledger { entries: [], balances: Map() }
}

pub fn Ledger.used(self, account: Account) -> Number {
  claim result.value() == sum_for(@entries, account)

  @balances.get(account) else Number(0)
}

fn Ledger.post(edit self, entry: Entry) {
  claim @entries == old @entries + [entry]

  @balances[entry.account] = @used(entry.account).plus(entry.amount)
  @entries.push(entry)
}

pub fn Ledger.post_all(edit self, entries: [Entry]) {
  claim @entries == old @entries + entries

  for entry in entries { @post(entry) }
}

// Takes a credit off one entry, and returns how much that freed. A negative credit is a further
// charge, so it always counts in full.
pub fn Ledger.release(edit self, at: Int, credited: Number) -> Number {
  require 0 <= at < @entries.size

  // It frees what was credited, but no more than is still billed.
  claim result.value() == min(credited.value(), max((old @entries)[at].amount.value(), 0))
  claim @entries.size == (old @entries).size
  claim @entries[at].amount.value() == (old @entries)[at].amount.value() - result.value()

  // No other line or order gains anything.
  claim every other in 0..@entries.size { other == at or @entries[other] == (old @entries)[other] }
  claim every account: Account {
    freed = if account == (old @entries)[at].account { result.value() } else { 0 }
    sum_for(@entries, account) == sum_for(old @entries, account) - freed
  }

  entry = @entries[at]
  most = if entry.amount.is_positive() { entry.amount } else { Number(0) }
  freed = if credited.exceeds(most) { most } else { credited }
  @balances[entry.account] = @used(entry.account).minus(freed)
  @entries[at] = Entry { account: entry.account, amount: entry.amount.minus(freed) }
  freed
}
