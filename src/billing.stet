// What's still billed on an invoice, after any credit notes.
import ./documents { Bill, Client, Item, Line, Order }
import ./ledger { Account, Entry, OrderLineRef, sum_for }
import ./period { Period }

// What a line bills, and for which days.
pub data Service {
  line: Text,
  item: Item,
  order_line: OrderLineRef?,
  order_line_ids: List<Text>,  // The one that the line names, or else each that its match has had.
  is_matched_to_added_line: Bool,  // By its item, to one that a change or a later version added.
  amount: Entry,
  quantity: Entry,
  days: List<Period>,
}

// Rewording a line doesn't make it new work, so sharing an order line is enough.
pub fn Service.is_same(self, other: Service) -> Bool {
  shares_order_line = @order_line is not none and @order_line == other.order_line
  @item.is_same(other.item) or shares_order_line and not @item.has_other_id(other.item)
}

// An invoice, with a service for each of its lines. `client` has the order's identifiers too.
pub data Billed { invoice: Bill, client: Client, services: List<Service>, total: Entry }
  where services.size == invoice.lines.size

pub fn Billed.line_figure(self, at: Int) -> Text {
  "{@invoice.title()} line {@services[at].line} amount"
}

pub fn Billed.total_figure(self) -> Text { "{@invoice.title()} total" }

// Every line is there at its stated figures, and one that charges for something has all its days.
pub spec fn Billed.lists_every_line(self) -> Bool {
  @services.size == @invoice.lines.size
    and every at, line in @invoice.lines { stands_for(@services[at], @invoice, line) }
}

spec fn stands_for(service: Service, invoice: Bill, line: Line) -> Bool {
  service.item == line.item
    and service.amount.value() == line.amount.value()
    and service.quantity.value() == line.quantity.value()
    and service.has_all_days(invoice, line)
}

pub spec fn Service.has_all_days(self, invoice: Bill, line: Line) -> Bool {
  if line.amount.value() > 0 {
    @days == if line.periods.size > 0 { line.periods } else { invoice.periods }
  }
}

// Its quantity counts too, unless it's in another unit than a current line had from the start.
pub spec fn Service.counts_against_its_line(self, line: Line, order: Order?) -> Bool {
  at = @order_line else return true
  if @amount.account != :amount(at) { return false }

  :current(index) = at.line else return @quantity.account == :quantity(at)
  unit = order?.lines.get(index)?.unit
  has_late_unit = order?.lines.get(index)?.has_late_unit == true
  if has_late_unit or line.unit is none or unit is none or line.unit == unit {
    @quantity.account == :quantity(at)
  }
}

spec fn Service.knows_its_order_line(self, line: Line, order: Order?) -> Bool {
  if line.order_line is some(named) { return @order_line_ids == [named] }
  at = @order_line else return true
  ordered = order?.line(at.line) else return @order_line_ids.is_empty()
  @order_line_ids.has(ordered.id) and every id in @order_line_ids {
    id == ordered.id or any listing in ordered.listings { listing.id == id }
  }
}

pub fn Billed.new(
  take invoice: Bill,
  order: read Order?,
  targets: [OrderLineRef?],
  account: Account = :unordered,
) -> Billed {
  claim result.invoice == old invoice and result.lists_every_line()
  claim if account is :total(_) {
    result.drawn(account) == (old invoice).totals.before_tax.value()
  }

  claim result.total.account == account
    and result.total.value() == (old invoice).totals.before_tax.value()
  claim every own in (old invoice).client.identifiers { result.client.identifiers.has(own) }
  claim every at, service in result.services {
    service.order_line == targets[at]
      and service.counts_against_its_line((old invoice).lines[at], order)
  }

  claim every at, service in result.services {
    service.knows_its_order_line((old invoice).lines[at], order)
  }

  var services = List<Service>()
  for at, line in invoice.lines {
    invariant every done, service in services {
      service.knows_its_order_line(invoice.lines[done], order)
    }

    (amount, quantity) = accounts_for(order, line, targets[at])
    services.push(Service {
      line: line.id,
      item: line.item,
      order_line: targets[at],
      order_line_ids: if line.order_line is some(id) { [id] } else { ids_of(order, targets[at]) },
      is_matched_to_added_line: line.order_line is none and is_added(order, targets[at]),
      amount: Entry { account: amount, figure: line.amount },
      quantity: Entry { account: quantity, figure: line.quantity },
      days: days_billed(invoice, line),
    })
  }

  var client = copy invoice.client
  if order is some(known) { client.identifiers.extend(known.client.identifiers) }
  total = Entry { account, figure: invoice.totals.before_tax }
  Billed { invoice, client, services, total }
}

// The invoice as it was before any credit note.
pub fn Billed.uncredited(self) -> Billed {
  var whole = copy self
  whole.total.figure = @invoice.totals.before_tax
  for at, line in @invoice.lines {
    edit service = whole.services[at]
    service.amount.figure = line.amount
    service.quantity.figure = line.quantity
    service.days = days_billed(@invoice, line)
  }

  whole
}

// A later version may renumber a line, and a credit note may date from before or after that.
fn ids_of(order: read Order?, target: OrderLineRef?) -> List<Text> {
  at = target else return []
  ordered = order?.line(at.line) else return []
  var ids: List<Text> = [ordered.id]
  for listing in ordered.listings { ids.push_unique(listing.id) }
  ids
}

fn is_added(order: read Order?, target: OrderLineRef?) -> Bool {
  target is some(at)
    and order?.line(at.line) is some(ordered)
    and ordered.origin is not :first_order
}

fn accounts_for(order: read Order?, line: Line, target: OrderLineRef?) -> (Account, Account) {
  at = target else return (:unordered, :unordered)
  if at.line is :left_out(_) { return (:amount(at), :quantity(at)) }  // It limits no quantity.

  // An earlier bill's days can't be added to an order's hours. But they did count while the line
  // had no unit, and a change or a version mustn't undo that.
  has_other_unit = line.unit is some(ours)
    and order?.line(at.line) is some(ordered)
    and ordered.unit is some(theirs)
    and ours != theirs
    and not ordered.has_late_unit
  (:amount(at), if has_other_unit { :unordered } else { :quantity(at) })
}

pub fn days_billed(invoice: Bill, line: Line) -> List<Period> {
  if not line.amount.is_positive() { return [] }  // A rebate or free work charges for no day.
  if line.periods.is_empty() { invoice.periods } else { line.periods }
}

pub spec fn Service.drawn(self, account: Account) -> Int {
  @amount.drawn(account) + @quantity.drawn(account)
}

// How much of an order's total, or of an order line's amount or quantity, the invoice uses up.
pub spec fn Billed.drawn(self, account: Account) -> Int {
  @services.sum(service => service.drawn(account)) + @total.drawn(account)
}

// An amount and a quantity for each line, and then the total.
pub fn Billed.entries(self) -> List<Entry> {
  claim every account: Account { sum_for(result, account) == @drawn(account) }
  claim result.last() == @total

  var entries = List<Entry>()
  for at, service in @services {
    invariant every account: Account {
      sum_for(entries, account) == @services[..at].sum(done => done.drawn(account))
    }

    entries.push(service.amount)
    entries.push(service.quantity)
  }

  entries.push(@total)
  entries
}

// The entries that take the ledger from `before` to `after`.
pub fn changes(before: Billed, after: Billed) -> List<Entry> {
  require before.services.size == after.services.size
  claim every account: Account {
    sum_for(result, account) == after.drawn(account) - before.drawn(account)
  }

  var entries = List<Entry>()
  for at, service in before.services {
    add_change(edit entries, service.amount, after.services[at].amount)
    add_change(edit entries, service.quantity, after.services[at].quantity)
  }

  add_change(edit entries, before.total, after.total)
  entries
}

fn add_change(edit entries: List<Entry>, before: Entry, after: Entry) {
  claim every account: Account {
    sum_for(entries, account)
      == sum_for(old entries, account) + after.drawn(account) - before.drawn(account)
  }

  if before.account == after.account and before.figure.equals(after.figure) { return }
  entries.push(before.reversed())
  entries.push(after)
}
