// The orders, and what has been sent against them.
part crediting

import ./arithmetic
import ./billing { Billed }
import ./creditable { Creditable, PaidBack }
import ./credits { Placement }
import ./documents { Bill, Kind, Order }
import ./formulas
import ./freeing
import ./hold { Hold }
import ./ledger { Account, Entry, Ledger, OrderLineRef, sum_for }
import ./limits
import ./matching
import ./number { Number, Positive }
import ./rebilling
import ./refunds { Outcome, Refund }
import ./rules { Rule }
import ./services

pub type Books {
  pub readonly orders: List<Order>,
  pub readonly ledger: Ledger = Ledger(),
  pub readonly invoices: List<Billed> = [],
  positions: Map<Text, Int> = Map(),        // Where each number is in `invoices`.
  history: Map<Int, List<Refund>> = Map(),  // The credits on each invoice, as they were booked.
  paid_back: List<PaidBack> = [],           // One for each of `invoices`.
  numbers: Set<(Kind, Text)> = Set(),
}
  // What's used of an order is just what's still billed on the invoices that have been sent.
  claim every account: Account {
    sum_for(@ledger.entries, account) == @invoices.sum(billed => billed.drawn(account))
  }
  claim credits.is_index_of(@positions, @invoices)
  claim @paid_back.size == @invoices.size

pub fn Books.new(take orders: List<Order>) -> Books { Books { orders } }

// No total, amount or quantity has risen to above what was ordered.
spec fn overdraws_nothing(before: Books, after: Books) -> Bool {
  identical(after.orders, before.orders) and every account: Account {
    sum_for(after.ledger.entries, account) <= sum_for(before.ledger.entries, account)
      or limits.is_within_limit(after.orders, after.ledger.entries, account)
  }
}

// No total, amount or quantity has fallen, except by a rebate that was ordered.
spec fn frees_nothing(before: Books, after: Books) -> Bool {
  every account: Account {
    sum_for(after.ledger.entries, account) >= sum_for(before.ledger.entries, account)
      or limits.is_ordered_rebate(before.orders, account)
  }
}

// No amount has risen to above zero on a rebate's line.
spec fn keeps_rebates(before: Books, after: Books) -> Bool {
  every account: Account {
    sum_for(after.ledger.entries, account) <= sum_for(before.ledger.entries, account)
      or not limits.charges_for_rebate(after.orders, after.ledger.entries, account)
  }
}

// Books a draft as sent, or fails with the reason to hold it.
pub fn Books.send(edit self, bill: Bill, rule: Rule) {
  claim if succeeds { formulas.adds_up(bill, rule) }
  claim if succeeds and bill.kind is :invoice { Books.send_invoice(invoice: bill) returned _ }
  claim if succeeds and bill.kind is :credit_note {
    Books.send_credit_note(note: bill, step: rule.step) returned _
  }

  claim if fails { identical(self, old self) }
  claim overdraws_nothing(old self, self)
  claim keeps_rebates(old self, self)
  claim if bill.kind is :invoice { frees_nothing(old self, self) }
  claim if bill.kind is :credit_note { gives_back_only_what_is_billed(old self, self) }

  if @numbers.has((bill.kind, bill.id)) {
    fail Hold { figure: "number", problem: "{bill.id} has already been used" }
  }

  arithmetic.check_figures(bill, rule)
  match bill.kind {
    :invoice => @send_invoice(bill)
    :credit_note => @send_credit_note(bill, rule.step)
  }
}

// Each line's amount and quantity count against the open order line that it belongs to, on its
// terms, and its days are within the order's dates.
spec fn draws_on(sent: Billed, orders: [Order]) -> Bool {
  :total(position) = sent.total.account else return false
  order = orders.get(position) else return false
  sent.invoice.order == order.id
    and matching.can_be_billed(order)
    and matching.keeps_to_dates(sent.invoice, order)
    and every at, service in sent.services {
      line = sent.invoice.lines[at]
      service.order_line is some(target)
        and target.order == position
        and target.line is :current(ordered)
        and matching.belongs_to(line, order, ordered)
        and not order.lines[ordered].is_closed
        and matching.keeps_terms(line, order.lines[ordered])
        and service.amount.account == :amount(target)
        and service.quantity.account == :quantity(target)
    }
}

fn Books.send_invoice(edit self, invoice: Bill) {
  claim if fails { identical(self, old self) }

  // The whole invoice counts against the client's order that it names, and fits in it.
  claim if succeeds {
    any at, order in @orders {
      used = sum_for(@ledger.entries, :total(at))
      invoice.order == order.id
        and order.client.is_same(invoice.client)
        and used == sum_for(old @ledger.entries, :total(at)) + invoice.totals.before_tax.value()
        and order.value is some(limit)
        and used <= limit.value()
    }
  }

  // No amount or quantity that it changes ends up above what was ordered.
  claim identical(@orders, old @orders)
  claim every account: Account {
    sum_for(@ledger.entries, account) == sum_for(old @ledger.entries, account)
      or limits.is_within_limit(@orders, @ledger.entries, account)
  }

  claim frees_nothing(old self, self)

  // It charges for no day of a service that the client is still billed for.
  claim if succeeds {
    @invoices.last() is some(sent)
      and sent.invoice == invoice
      and sent.lists_every_line()
      and services.repeats_nothing(sent, old @invoices)
      and services.has_no_own_repeat(invoice)
  }

  // On the days that a partial credit freed, it bills no more than that gave back.
  claim if succeeds {
    @invoices.last() is some(sent) and rebilling.keeps_to_credits(sent, old @invoices)
  }

  claim if succeeds {
    @invoices.last() is some(sent)
      and @invoices == old @invoices + [sent]
      and draws_on(sent, @orders)
  }

  order = matching.find_order(@orders, invoice)
  matching.check_can_be_billed(@orders[order])

  matched = matching.match_lines(@orders[order], invoice)
  matching.check_versions(@orders[order], invoice, matched)
  matching.check_dates(@orders[order], invoice)

  // A repeat often exhausts the order too, and then it's the cause.
  targets: List<OrderLineRef?> =
    matched.map(line => some(OrderLineRef { order, line: :current(line) }))
  draft = Billed(invoice, @orders[order], targets, :total(order))
  services.check_against_sent(draft, @invoices)
  services.check_own_lines(invoice)
  rebilling.check_against_credits(draft, @invoices)

  entries = draft.entries()
  limits.check_invoice(@orders, @ledger, entries)
  @post_invoice(draft, entries)
}

// Books an invoice that has already gone out, right or wrong, at the figures that it states.
// Returns the reason for each line that can only count toward the order's total.
pub fn Books.record_invoice(edit self, invoice: Bill, order: Int?) -> List<Hold> {
  claim @invoices.last() is some(sent)
    and @invoices == old @invoices + [sent]
    and sent.invoice == invoice
    and sent.lists_every_line()
    and sent.total.value() == invoice.totals.before_tax.value()
    and if order is some(known) { sent.total.account == :total(known) }

  var targets = List<OrderLineRef?>.filled(invoice.lines.size, none), doubts = List<Hold>()
  var total = Account.unordered
  if order is some(known) {
    total = :total(known)
    for at, line in invoice.lines {
      ordered = matching.find_sent_line(@orders[known], invoice, line) catch doubt {
        doubts.push(doubt)
        continue
      }

      targets[at] = OrderLineRef { order: known, line: ordered }
    }
  }

  billed = Billed(invoice, if order is some(known) { @orders[known] } else { none }, targets, total)
  entries = billed.entries()
  @post_invoice(billed, entries)
  doubts
}

fn Books.post_invoice(edit self, take billed: Billed, entries: [Entry]) {
  proved require every account: Account { sum_for(entries, account) == billed.drawn(account) }
  claim @ledger.entries == old @ledger.entries + entries and identical(@orders, old @orders)
  claim @invoices == old @invoices + [old billed]

  _ = @numbers.add((:invoice, billed.invoice.id))
  @positions[billed.invoice.id] = @invoices.size
  @invoices.push(billed)
  @paid_back.push(PaidBack())
  @ledger.post_all(entries)
}
