// Works out what a credit note frees on one invoice.
import ./arithmetic
import ./billing { Billed, Service }
import ./credit_formulas { cost_of, is_work, names_day, quantity_of }
import ./credits { Placed, Placement }
import ./discounts
import ./documents { Bill, Line, Rank, TaxCategory }
import ./formulas
import ./freeing
import ./hold { Hold }
import ./number { Number, Positive }
import ./period { Period, covers }

// The part of a credit note that's for one invoice. `off_lines` is what it adds to or takes off the
// sum of those lines, as a discount does. `step` is what the client's amounts are rounded to.
pub data Refund { note: Rank, invoice: Int, lines: List<Placed>, off_lines: Number, step: Positive }

// Makes a refund for each invoice that the note credits, or may charge.
pub fn split(note: Bill, placement: Placement, step: Positive) -> List<Refund> {
  spec charged = invoices_charged(note, placement)
  claim every at, refund in result {
    every other in result[..at] { other.invoice != refund.invoice }
  }

  claim every placed in placement.lines {
    any refund in result { refund.invoice == placed.target.invoice }
  }

  claim every at in charged {
    any refund in result { refund.invoice == at }
  }

  claim every refund in result {
    refund.lines == placement.lines.filter(placed => placed.target.invoice == refund.invoice)
      and (refund.lines.size > 0 or charged.has(refund.invoice))
      and refund.step == step
      and refund.off_lines.value()
        == if result.size == 1 {
          placement.off_lines.value()
        } else {
          min(placement.off_lines.value(), 0)
        }
  }

  claim if result is [only] { only.stated_total() == placement.stated_total() }

  invoices = invoices_in(placement, invoices_charged(note, placement))

  // Whichever invoice a discount belongs to, taking it off each one never frees too much.
  is_stray_charge = invoices.size > 1 and placement.off_lines.is_positive()
  invoices.map(invoice => Refund {
    note: note.rank(),
    invoice,
    lines: placement.lines.filter(placed => placed.target.invoice == invoice),
    off_lines: if is_stray_charge { Number(0) } else { placement.off_lines },
    step,
  })
}

// The invoices that the note may charge for something, with no line to put that on.
fn invoices_charged(note: Bill, placement: Placement) -> List<Int> {
  claim every at in result {
    any stray in placement.unplaced { stray.invoices.own.has(at) }
  }

  if not placement.off_lines.is_negative() { return [] }
  var charged = List<Int>()
  for stray in placement.unplaced {
    if stray.line.amount.is_negative() or note.totals.before_tax.is_negative() {
      charged.extend(stray.invoices.own)
    }
  }

  charged
}

fn invoices_in(placement: Placement, charged: [Int]) -> List<Int> {
  claim every at, invoice in result { not result[..at].has(invoice) }
  claim every placed in placement.lines { result.has(placed.target.invoice) }
  claim every invoice in charged { result.has(invoice) }
  claim every invoice in result {
    charged.has(invoice) or any placed in placement.lines { placed.target.invoice == invoice }
  }

  var invoices = List<Int>()
  for placed in placement.lines { invoices.push_unique(placed.target.invoice) }
  for invoice in charged { invoices.push_unique(invoice) }
  invoices
}

// What it says that it credits of one invoice line. Several of its lines may be for the same one.
pub spec fn Refund.stated_for(self, at: Int) -> Int {
  @lines.sum(placed => if placed.target.line == at { placed.line.amount.value() } else { 0 })
}

pub spec fn Refund.stated_lines(self, at: Int) -> [Line] {
  @lines.filter(placed => placed.target.line == at).map(placed => placed.line)
}

// What it says that it gives back in all, before tax.
pub spec fn Refund.stated_total(self) -> Int {
  @lines.sum(placed => placed.line.amount.value()) + @off_lines.value()
}

// What it says that it gives back in one tax category, if all of the note's discounts and charges
// are for this invoice.
pub spec fn Refund.stated_in(self, note: Bill, category: TaxCategory) -> Int {
  @lines.sum(placed => if placed.line.category == category {
    placed.line.amount.value()
  } else {
    0
  }) + formulas.adjustments_in(note, category)
}

pub fn Refund.total(self) -> Number {
  claim result.value() == @stated_total()

  var sum = Number(0)
  for placed in @lines { sum = sum.plus(placed.line.amount) }
  sum.plus(@off_lines)
}

pub fn Refund.taxable_in(self, note: Bill, category: TaxCategory) -> Number {
  claim result.value() == @stated_in(note, category)

  var sum = Number(0)
  for placed in @lines {
    if placed.line.category == category { sum = sum.plus(placed.line.amount) }
  }

  sum.plus(arithmetic.adjustments_in(note, category))
}

pub fn Refund.amounts(self, billed: Billed) -> List<Number> {
  claim result.size == billed.services.size
  claim every at, amount in result { amount.value() == @stated_for(at) }
  claim number.sum_of(result) + @off_lines.value() == @stated_total()

  var amounts = List.filled(billed.services.size, Number(0))
  for done, Placed { target, line } in @lines {
    invariant every at, amount in amounts {
      amount.value() == @lines[..done].sum(placed => if placed.target.line == at {
        placed.line.amount.value()
      } else {
        0
      })
    }

    invariant number.sum_of(amounts) == @lines[..done].sum(placed => placed.line.amount.value())

    amounts[target.line] = amounts[target.line].plus(line.amount)
  }

  amounts
}

fn Refund.lines_for(self, at: Int) -> List<Line> {
  claim result == @stated_lines(at)

  @lines.filter(placed => placed.target.line == at).map(placed => placed.line)
}

// An invoice after a refund, and the reason for each part that frees less than it says.
pub data Outcome { invoice: Int, after: Billed, doubts: List<Hold> }

pub fn Refund.outcome(self, before: Billed) -> Outcome {
  claim result.invoice == @invoice
  claim freeing.frees_only_what_it_credits(self, before, result.after)
  claim if result.doubts.is_empty() { freeing.is_booked_in_full(self, before, result.after) }

  var after = copy before
  var (amounts, doubts) = @amounts_within(before)
  worth = number.total(amounts).plus(@off_lines)
  if worth.exceeds(after.total.release(worth)) { doubts.push(too_much(before.total_figure())) }

  discount = Number(0).minus(@off_lines)
  share = discounts.discount_on(before.invoice, amounts, @step)
  is_cleared = clears(before, amounts, worth)
  if discount.exceeds(share) and not is_cleared {
    doubts.push(Hold {
      figure: "discounts",
      problem: "take off {discount.as_money()}, but these lines had at most {share.as_money()} off on {before.invoice.title()}",
    })

    amounts = less_discount(amounts, discount)
  }

  after.services = @credit_lines(before, amounts)
  prove freeing.amounts_freed(before, after) == number.values(amounts)
  prove number.values(amounts).sum() == number.sum_of(amounts)
  prove if is_cleared {
    every service in after.services { service.amount.value() == 0 }
  }

  Outcome { invoice: @invoice, after, doubts }
}

fn too_much(figure: Str) -> Hold {
  Hold { figure, problem: "credits more than is still billed" }
}

// Cuts each line's amount down to what's still billed, with a doubt for each that it has to cut.
fn Refund.amounts_within(self, billed: Billed) -> (List<Number>, List<Hold>) {
  claim result.0.size == billed.services.size
  claim every at, amount in result.0 {
    amount.value() == min(@stated_for(at), max(billed.services[at].amount.value(), 0))
      and (amount.value() == @stated_for(at) or not result.1.is_empty())
  }

  claim number.sum_of(result.0) + @off_lines.value() <= @stated_total()
  claim if result.1.is_empty() {
    number.sum_of(result.0) + @off_lines.value() == @stated_total()
  }

  var amounts = @amounts(billed), doubts = List<Hold>()
  for at, service in billed.services {
    if amounts[at].exceeds(service.amount.releasable()) {
      doubts.push(too_much(billed.line_figure(at)))
      amounts[at] = service.amount.releasable()
    }
  }

  (amounts, doubts)
}

fn Refund.credit_lines(self, before: Billed, amounts: [Number]) -> List<Service> {
  claim result.size == before.services.size
  claim every at, now in result {
    service = before.services[at]
    freeing.is_same_line(service, now)
      and freeing.amount_freed(service, now)
        == min(amounts[at].value(), max(service.amount.value(), 0))
      and freeing.frees_only_paid_work(
        service,
        now,
        before.invoice,
        before.invoice.lines[at],
        @stated_lines(at),
        @step,
      )
  }

  var services = List<Service>()
  for at, line in before.invoice.lines {
    var service = copy before.services[at]
    credit_line(edit service, before.invoice, line, @lines_for(at), amounts[at], @step)
    services.push(service)
  }

  services
}

// The records don't say in which order notes went out, so they're booked by date. A draft that
// would go ahead of one that's been sent mustn't come to free anything else once it's filed.
pub fn check_date(draft: Refund, sent: [Refund], billed: Billed) {
  later =
    sent.first_where(refund => refund.note > draft.note and may_interact(refund, draft)) else return
  as_sent = sent + [draft]
  if replay(billed, as_sent) != replay(billed, as_sent.sorted_by(refund => refund.note)) {
    fail Hold {
      figure: "date",
      problem: "has to follow credit note {later.note.id} of {later.note.issued}, since their order decides what they free",
    }
  }
}

// Notes for different lines that only give money back can go in any order, and need no replay.
fn may_interact(ours: Refund, theirs: Refund) -> Bool {
  ours.takes_money_off()
    or theirs.takes_money_off()
    or ours.lines.any(our => theirs.lines.any(their => our.target == their.target))
}

fn Refund.takes_money_off(self) -> Bool {
  @off_lines.is_negative() or @lines.any(placed => placed.line.amount.is_negative())
}

// Also returns the numbers of the notes that raise doubts.
fn replay(billed: Billed, history: [Refund]) -> (Billed, Set<Text>) {
  var current = billed.uncredited(), doubted = Set<Text>()
  for refund in history {
    Outcome { after, doubts, .. } = refund.outcome(current)
    if not doubts.is_empty() { _ = doubted.add(refund.note.id) }
    current = after
  }

  (current, doubted)
}

// The last note for an invoice has to carry whatever discount the earlier ones left.
fn clears(billed: Billed, amounts: [Number], worth: Number) -> Bool {
  not billed.total.figure.exceeds(worth)
    and every at, service in billed.services { amounts[at].equals(service.amount.figure) }
}

// Whichever line a discount belongs to, taking it off each one never frees too much.
fn less_discount(amounts: [Number], discount: Number) -> List<Number> {
  claim result.size == amounts.size
  claim if discount.value() > 0 {
    (every at, amount in result { amount.value() <= amounts[at].value() })
      and (number.sum_of(result) <= number.sum_of(amounts) - discount.value()
        or every amount in result { amount.value() <= 0 })
  }

  amounts.map(amount => if amount.exceeds(discount) {
    amount.minus(discount)
  } else if amount.is_positive() {
    Number(0)
  } else {
    amount
  })
}

// Takes `amount` off one invoice line, with any of the quantity and days in `lines` that go with
// it.
fn credit_line(
  edit service: Service,
  invoice: Bill,
  billed: Line,
  lines: [Line],
  amount: Number,
  step: Positive,
) {
  spec left = (old service).amount.value()
  claim service.amount.value() == left - min(amount.value(), max(left, 0))
  claim freeing.is_same_line(old service, service)
  claim freeing.frees_only_paid_work(old service, service, invoice, billed, lines, step)

  freed = service.amount.release(amount)
  if not freed.is_zero() and service.amount.figure.is_zero() {
    service.quantity.figure = Number(0)
    service.days = []
    return
  }

  quantity = service.quantity.release(quantity_paid_for(freed, lines, billed, step))
  if freed.is_positive() and quantity.is_positive() {
    service.days = days_left(service.days, days_named(lines, billed, step))
  } else if freed.is_negative() and service.amount.figure.is_positive() {
    service.days = billing.days_billed(invoice, billed)
  }
}

fn has_same_rate(credit: Line, billed: Line) -> Bool {
  credit.price.is_same(billed.price) and credit.unit == billed.unit
}

// A credit at another price, or with a deeper discount, is a correction or goodwill, and the work
// stays billed.
fn takes_back_work(credit: Line, billed: Line, step: Positive) -> Bool {
  claim result == is_work(credit, billed, step)

  if not has_same_rate(credit, billed) { return false }
  not credit.quantity.is_positive()
    or not discounts.least_cost(credit.quantity, billed, step).exceeds(credit.amount)
}

// The rest of the note may take the money for the work away again, and then it frees none of it.
fn quantity_paid_for(freed: Number, lines: [Line], billed: Line, step: Positive) -> Number {
  spec named = quantity_of(lines, billed, step)
  claim if named > 0 {
    result.value() == if freed.value() >= cost_of(lines, billed, step) { named } else { 0 }
  } else {
    result.value() <= 0
  }

  var quantity = Number(0), cost = Number(0)
  for at, credit in lines {
    invariant quantity.value() == quantity_of(lines[..at], billed, step)
    invariant cost.value() == cost_of(lines[..at], billed, step)

    if takes_back_work(credit, billed, step) {
      quantity = quantity.plus(credit.quantity)
      cost = cost.plus(discounts.least_cost(credit.quantity, billed, step))
    }
  }

  if quantity.is_positive() {
    return if cost.exceeds(freed) { Number(0) } else { quantity }
  }

  // Hours that a correction credits and a negative line charges for again aren't extra hours.
  net = number.total(
    lines.filter(credit => has_same_rate(credit, billed)).map(credit => credit.quantity)
  )
  if net.is_negative() { net } else { Number(0) }
}

// The days of the work that's taken back, less any that a negative line charges for again.
fn days_named(lines: [Line], billed: Line, step: Positive) -> List<Period> {
  claim every day: Int {
    if covers(result, day) { names_day(lines, billed, step, day) }
  }

  var named = List<Period>(), charged = List<Period>()
  for credit in lines {
    if credit.amount.is_negative() {
      charged.extend(credit.periods)
    } else if credit.amount.is_positive() and takes_back_work(credit, billed, step) {
      named.extend(credit.periods)
    }
  }

  period.without_all(named, charged)
}

// The days that stay billed after a credit that leaves some of the line's amount.
fn days_left(days: [Period], named: [Period]) -> List<Period> {
  // A day is freed only if the credit names it.
  claim every day: Int {
    if covers(days, day) and not covers(named, day) { covers(result, day) }
  }

  claim every day: Int {
    if covers(result, day) { covers(days, day) }
  }

  claim days.is_empty() or not result.is_empty()

  rest = period.without_all(days, named)

  // The client still pays for some of these days, and the credit doesn't say which.
  if rest.is_empty() { days } else { rest }
}
