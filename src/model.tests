// A plain model of the billing desk, written from NOTES.md. It counts in whole euros and half
// hours, which the rates and percentages in batch.tests keep exact, and uses none of the program's
// code.

// Each order starts with 4 hours of each item, but its discount leaves too little money for them
// all.
pub const rates: List<Int> = [2000, 3000]
pub const ordered_halves = 8
pub const order_discount = 7000

// With negative hours, it's a rebate.
pub data Ordered {
  halves: Int = ordered_halves,
  rate: Int,
  is_closed: Bool = false,
  is_left_out: Bool = false,
}

// An order as last changed. `last_sequence` counts changes that are missing or weren't applied too.
pub data Order {
  lines: List<Ordered> = rates.map(rate => Ordered { rate }),
  value: Int = rates.sum() * ordered_halves / 2 - order_discount,
  days: List<Int> = [],
  last_sequence: Int = 0,
  is_stuck: Bool = false,
  is_cancelled: Bool = false,
  times_resent: Int = 0,
}

// It's a whole order, but a cancellation is final.
pub fn Order.resend(edit self, lines: [Ordered], value: Int?, days: [Int]) {
  for item, line in lines {
    if line.is_left_out { @lines[item].is_left_out = true } else { @lines[item] = line }
  }

  @value =
    value else lines.sum(line => if line.is_left_out { 0 } else { line.halves * line.rate / 2 })
  @days = days
  @times_resent += 1
}

// `is_sound` is false for a change that follows a gap or contradicts the order.
pub fn Order.change(edit self, item: Int, line: Ordered, value: Int?, days: [Int], is_sound: Bool) {
  @is_stuck = @is_stuck or not is_sound
  if @is_stuck { return }
  if line.is_closed { @lines[item].is_closed = true } else { @lines[item] = line }
  @value = value else @value
  if not days.is_empty() { @days = days }
}

pub data Line { item: Int, halves: Int, rate: Int, percent_off: Int = 0, days: List<Int> = [] }

pub fn Line.gross(self) -> Int { @halves * @rate / 2 }
pub fn Line.amount(self) -> Int { @gross() * (100 - @percent_off) / 100 }

// What's still billed of a line.
pub data Open { line: Line, amount: Int, halves: Int, days: List<Int> }

fn Open.new(line: Line) -> Open {
  days: List<Int> = if line.amount() > 0 { line.days } else { [] }
  Open { line, amount: line.amount(), halves: line.halves, days }
}

pub data Invoice {
  id: Text,
  client: Int,
  order: Int,
  percent_off: Int,
  lines: List<Open>,
  total: Int,
}

pub fn Invoice.new(id: Str, client: Int, order: Int, lines: [Line], percent_off: Int) -> Invoice {
  Invoice {
    id,
    client,
    order,
    percent_off,
    lines: lines.map(line => Open(line)),
    total: lines.sum(line => line.amount()) * (100 - percent_off) / 100,
  }
}

// A credit note's line, for line `at` of the invoice at position `invoice`.
pub data Credit { invoice: Int, at: Int, line: Line }

// Why the model holds a draft.
pub type Refusal =
  | over_total
  | over_amount
  | over_hours
  | frees_order
  | repeat
  | over_rebill
  | not_split
  | other_client
  | over_credit
  | shared_discount
  | deep_discount
  | line_below_zero
  | total_below_zero
  | cancelled
  | stuck
  | closed
  | left_out
  | outside_dates

// `orders` has two for each client.
pub data Model {
  orders: List<List<Order>> = List.filled(2, List.filled(2, Order {})),
  invoices: List<Invoice> = [],
}

pub fn Model.total_used(self, client: Int, order: Int) -> Int {
  @invoices.sum(invoice => if (invoice.client, invoice.order) == (client, order) {
    invoice.total
  } else {
    0
  })
}

pub fn Model.lines_on(self, client: Int, order: Int, item: Int) -> List<Open> {
  @invoices
    .filter(invoice => (invoice.client, invoice.order) == (client, order))
    .flat_map(invoice => invoice.lines.filter(open => open.line.item == item))
}

// How many order lines have been billed, and then left out.
pub fn Model.lines_lost(self) -> Int {
  var lost = 0
  for client, own in @orders {
    for number, order in own {
      for item, line in order.lines {
        if line.is_left_out and not @lines_on(client, number, item).is_empty() { lost += 1 }
      }
    }
  }

  lost
}

// Takes the state on if it bills no day twice, and breaks no limit on a figure that rises or that
// `draft` draws on. A change may have left the others overdrawn.
fn Model.adopt(edit self, take after: Model, draft: Invoice? = none) -> Refusal? {
  for client in 0..2 {
    for item in 0..rates.size {
      both = after.lines_on(client, 0, item) + after.lines_on(client, 1, item)
      days = both.flat_map(open => open.days)
      if Set.of(days).size < days.size { return :repeat }
      for order in 0..2 {
        Ordered { halves: most, rate, is_left_out, .. } = @orders[client][order].lines[item]
        if is_left_out and most >= 0 { continue }
        was = @lines_on(client, order, item)
        now = after.lines_on(client, order, item)
        is_drawn = draft is not none and now.size > was.size
        amount = now.sum(open => open.amount)
        halves = now.sum(open => open.halves)
        if amount > max(most, 0) * rate / 2
            and (is_drawn or amount > was.sum(open => open.amount)) {
          return :over_amount
        }

        if is_left_out { continue }
        if halves > max(most, 0) and (is_drawn or halves > was.sum(open => open.halves)) {
          return :over_hours
        }
      }
    }

    for order in 0..2 {
      total = after.total_used(client, order)
      is_drawn = draft?.client == client and draft?.order == order
      if total > @orders[client][order].value and (is_drawn or total > @total_used(client, order)) {
        return :over_total
      }
    }
  }

  self = after
  none
}

pub fn Model.bill(edit self, take invoice: Invoice) -> Refusal? {
  order = @orders[invoice.client][invoice.order]
  if order.is_cancelled { return :cancelled }
  if order.is_stuck { return :stuck }
  for open in invoice.lines {
    if order.lines[open.line.item].is_left_out { return :left_out }
    if order.lines[open.line.item].is_closed { return :closed }
    if not order.days.is_empty() and open.days.any(day => not order.days.has(day)) {
      return :outside_dates
    }
  }

  if invoice.total < 0 { return :frees_order }
  for item in 0..rates.size {
    if order.lines[item].halves < 0 { continue }
    lines = invoice.lines.filter(open => open.line.item == item)
    if lines.sum(open => open.amount) < 0 or lines.sum(open => open.halves) < 0 {
      return :frees_order
    }
  }

  earlier = @invoices.filter(sent => sent.client == invoice.client)
  for sent in earlier {
    for open in sent.lines {
      is_partly_credited = 0 < open.amount < open.line.amount()
      again = halves_within(invoice.lines, open.line)
      now = again + earlier.sum(other => halves_within(other.lines, open.line))
      at_first = halves_within(sent.lines.map(other => Open(other.line)), open.line)
      if is_partly_credited and again > 0 and now > at_first { return :over_rebill }
      if is_partly_credited and invoice.lines.any(new => runs_beyond(new, open)) {
        return :not_split
      }
    }
  }

  @adopt(Model { ..self, invoices: @invoices + [invoice] }, invoice)
}

// An invoice that has already gone out counts even if it's negative.
pub fn Model.record(edit self, take invoice: Invoice) -> Refusal? {
  @adopt(Model { ..self, invoices: @invoices + [invoice] })
}

// It bills a day that was freed of `work`, and one that `work` never had.
fn runs_beyond(new: Open, work: Open) -> Bool {
  new.line.item == work.line.item
    and new.days.any(day => work.line.days.has(day) and not work.days.has(day))
    and new.days.any(day => not work.line.days.has(day))
}

// What `lines` bill for the same item as `work`, on none but its days.
fn halves_within(lines: [Open], work: Line) -> Int {
  lines
    .filter(open => open.line.item == work.item and not open.days.is_empty())
    .sum(open => if open.days.all(day => work.days.has(day)) { max(open.halves, 0) } else { 0 })
}

fn is_part(credited: Int, left: Int) -> Bool { min(left, 0) <= credited <= max(left, 0) }

pub fn Model.credit(edit self, client: Int, credits: [Credit], discount: Int) -> Refusal? {
  named = Set.of(credits.map(credit => credit.invoice))
  if named.any(at => @invoices[at].client != client) { return :other_client }
  if named.size > 1 and discount != 0 { return :shared_discount }

  var after = copy self
  for position in named {
    edit invoice = after.invoices[position]
    own = credits.filter(credit => credit.invoice == position)
    credited = own.sum(credit => credit.line.amount())
    if not is_part(credited - discount, invoice.total) { return :over_credit }
    invoice.total -= credited - discount

    for at in 0..invoice.lines.size {
      lines = own.filter(credit => credit.at == at).map(credit => credit.line)
      if not is_part(lines.sum(line => line.amount()), invoice.lines[at].amount) {
        return :over_credit
      }

      invoice.lines[at].credit(lines)
    }

    is_cleared = invoice.total <= 0 and invoice.lines.all(open => open.amount == 0)
    if discount * 100 > max(credited * invoice.percent_off, 0) and not is_cleared {
      return :deep_discount
    }
  }

  for order in 0..2 {
    for item in 0..rates.size {
      was = @lines_on(client, order, item).sum(open => open.amount)
      now = after.lines_on(client, order, item).sum(open => open.amount)
      if now < was and now < 0 { return :line_below_zero }
    }

    total = after.total_used(client, order)
    if total < @total_used(client, order) and total < 0 { return :total_below_zero }
  }

  @adopt(after)
}

fn Open.credit(edit self, lines: [Line]) {
  amount = lines.sum(line => line.amount())
  @amount -= amount
  if amount != 0 and @amount == 0 {
    @halves = 0
    @days = []
    return
  }

  at_rate = lines.filter(line => line.rate == @line.rate)
  work = at_rate.filter(line => line.halves <= 0 or line.percent_off <= @line.percent_off)
  halves = work.sum(line => line.halves)
  if halves <= 0 {
    @halves -= min(at_rate.sum(line => line.halves), 0)
    return
  }

  // A rebate's discount doesn't make hours cheaper.
  percent_off = if @line.halves > 0 { @line.percent_off } else { 0 }
  if amount < Line { ..@line, halves, percent_off }.amount() or @halves <= 0 { return }
  @halves = max(@halves - halves, 0)

  named = work.filter(line => line.amount() > 0).flat_map(line => line.days)
  charged = lines.filter(line => line.amount() < 0).flat_map(line => line.days)
  rest = @days.filter(day => not named.has(day) or charged.has(day))
  if not rest.is_empty() { @days = rest }
}

// Whatever the rules above say, the client has had its money back for all that can be billed again.
pub fn Invoice.is_fair(self) -> Bool {
  billed = @lines.sum(open => open.line.amount())
  paid_back = billed * (100 - @percent_off) / 100 - @total
  freed = billed - @lines.sum(open => open.amount)
  freed * (100 - @percent_off) <= paid_back * 100 and @lines.all(open => {
    hours_freed = Line { ..open.line, halves: open.line.halves - open.halves }
    open.line.halves <= 0
      or hours_freed.amount() <= open.line.amount() - open.amount
        and (open.amount == 0 or not open.days.is_empty())
  })
}
