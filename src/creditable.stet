// What a sent invoice has left to credit: on each line, in each tax category and in total. That can
// be less than is still billed, since a sent note may have paid back more than it freed.
import ./arithmetic
import ./billing { Billed }
import ./credits { Invoices, Placed, Placement, Unplaced }
import ./documents { Bill, Line, TaxCategory, TaxGroup }
import ./formulas
import ./hold { Hold }
import ./number { Number }
import ./refunds { Refund }

// What credit notes have paid back on one invoice, before tax.
pub type PaidBack {
  total: Number = Number(0),
  taxable: Map<TaxCategory, Number> = Map(),
  unfreed: Map<Int, Number> = Map(),  // By a line's position, the part that didn't come off it.
}

pub fn PaidBack.new() -> PaidBack { PaidBack {} }

pub data Creditable { billed: read Billed, paid_back: read PaidBack }

// What a sent note didn't free can bring a line nearer to zero, but not past it or further away.
fn Creditable.on_line(self, at: Int) -> Number {
  billed = @billed.services[at].amount.figure
  left = billed.minus(@paid_back.unfreed.get(at) else Number(0))
  (low, high) = if billed.is_negative() { (billed, Number(0)) } else { (Number(0), billed) }
  if low.exceeds(left) { low } else if left.exceeds(high) { high } else { left }
}

fn Creditable.in_category(self, category: TaxCategory) -> Number {
  taxable = arithmetic.taxable_in(@billed.invoice, category)
  taxable.minus(@paid_back.taxable.get(category) else Number(0))
}

fn Creditable.in_total(self) -> Number { @billed.invoice.totals.before_tax.minus(@paid_back.total) }

// `left` is negative for a rebate, and then so is its credit.
fn check_is_part(figure: Str, credited: Number, left: Number) {
  claim succeeds == (0 <= credited.value() <= left.value() or left.value() <= credited.value() <= 0)

  is_too_high = credited.is_positive() and credited.exceeds(left)
  is_too_low = credited.is_negative() and left.exceeds(credited)
  if is_too_high or is_too_low {
    fail Hold {
      figure,
      problem: "credits {credited.as_money()}, but {left.as_money()} is left to credit",
    }
  }
}

// No line's credit goes past what's still billed of it, less what was paid back without freeing it.
// For a rebate, those are all negative.
pub spec fn keeps_within_lines(refund: Refund, billed: Billed, paid_back: PaidBack) -> Bool {
  every line, service in billed.services {
    credited = refund.stated_for(line)
    earlier = paid_back.unfreed.get(line)?.value() else 0
    left = service.amount.value() - earlier
    min(left, 0) <= credited <= max(left, 0)
  }
}

pub fn Creditable.check_lines(self, refund: Refund) {
  claim if succeeds { keeps_within_lines(refund, @billed, @paid_back) }

  // It charges for no line again.
  claim if succeeds {
    every at, service in @billed.services {
      refund.stated_for(at) >= min(service.amount.value(), 0)
    }
  }

  for at, amount in refund.amounts(@billed) {
    check_is_part(@billed.line_figure(at), amount, @on_line(at))
  }
}

// `check_total` doesn't cover this. It lets any negative total through, and a sent charge to
// another client gives it room that was never billed.
pub fn Creditable.check_still_billed(self, refund: Refund) {
  check_is_part(@billed.total_figure(), refund.total(), @billed.total.figure)
}

// It pays back no more than the invoice's total, less the earlier notes.
pub spec fn keeps_within_total(refund: Refund, billed: Billed, paid_back: PaidBack) -> Bool {
  left = billed.invoice.totals.before_tax.value() - paid_back.total.value()
  refund.stated_total() <= max(left, 0)
}

pub fn Creditable.check_total(self, refund: Refund) {
  claim succeeds == keeps_within_total(refund, @billed, @paid_back)

  credited = refund.total()
  if credited.is_positive() { check_is_part(@billed.total_figure(), credited, @in_total()) }
}

// In each tax category, it pays back no more than the invoice billed there, less the earlier notes.
pub spec fn keeps_within_taxable(
  note: Bill,
  refund: Refund,
  billed: Billed,
  paid_back: PaidBack,
) -> Bool {
  every group in note.tax_groups {
    earlier = paid_back.taxable.get(group.category)?.value() else 0
    left = formulas.taxable_in(billed.invoice, group.category) - earlier
    refund.stated_in(note, group.category) <= max(left, 0)
  }
}

pub fn Creditable.check_taxable(self, note: Bill, refund: Refund) {
  claim succeeds == keeps_within_taxable(note, refund, @billed, @paid_back)

  for TaxGroup { category, .. } in note.tax_groups {
    credited = refund.taxable_in(note, category)
    if credited.is_positive() {
      figure = "{@billed.invoice.title()} {category} taxable amount"
      check_is_part(figure, credited, @in_category(category))
    }
  }
}

// Adds the most that a note can have paid back on each invoice, whether or not that frees anything.
// `sent` has the invoices as they were before the note, and `paid_back` has an entry for each.
pub fn count_note(
  edit paid_back: [PaidBack],
  sent: [Billed],
  note: Bill,
  placement: Placement,
  parts: [Refund],
) {
  count_sums(edit paid_back, note, placement)
  count_unfreed(edit paid_back, sent, note, placement, parts)
}

fn count_sums(edit paid_back: [PaidBack], note: Bill, placement: Placement) {
  var own = Set<Int>(), foreign = Set<Int>()
  for Placed { target, line } in placement.lines {
    add_line(edit paid_back, Invoices { own: [target.invoice] }, line)
    _ = own.add(target.invoice)
  }

  for Unplaced { invoices, line } in placement.unplaced {
    add_line(edit paid_back, invoices, line)
    own.extend(invoices.own)
    foreign.extend(invoices.foreign)
  }

  // What's on no line could be for any of the lines' invoices.
  all = Invoices { own: own.keys(), foreign: foreign.keys() }
  rest = note.totals.before_tax.minus(number.total(note.lines.map(line => line.amount)))
  add_to_totals(edit paid_back, all, rest)
  for category, adjustments in note.adjustments.group_by(taxed => taxed.category) {
    net = number.total(adjustments.map(taxed => taxed.adjustment.signed_amount()))
    add_to_category(edit paid_back, all, category, net)
  }
}

fn add_line(edit paid_back: [PaidBack], invoices: Invoices, line: Line) {
  add_to_totals(edit paid_back, invoices, line.amount)
  add_to_category(edit paid_back, invoices, line.category, line.amount)
}

// The money has gone out for an invoice even if it went to another client, or in another currency.
fn add_to_totals(edit paid_back: [PaidBack], invoices: Invoices, amount: Number) {
  if not counts_for_each(invoices, amount) { return }
  for at in invoices.own + invoices.foreign {
    paid_back[at].total = paid_back[at].total.plus(amount)
  }
}

// A note corrects none of a foreign invoice's tax.
fn add_to_category(
  edit paid_back: [PaidBack],
  invoices: Invoices,
  category: TaxCategory,
  amount: Number,
) {
  if not counts_for_each(invoices, amount) { return }
  for at in invoices.own { number.add_at(edit paid_back[at].taxable, category, amount) }
}

// Where it could be for any of several, a credit counts for them all, and a charge for none.
fn counts_for_each(invoices: Invoices, amount: Number) -> Bool {
  invoices.own.size + invoices.foreign.size == 1 or amount.is_positive()
}

// Adds the credits that don't fit their line, and any that go past what's still billed of it.
fn count_unfreed(
  edit paid_back: [PaidBack],
  sent: [Billed],
  note: Bill,
  placement: Placement,
  parts: [Refund],
) {
  for stray in placement.unplaced {
    target = stray.points_to(sent, note) else continue
    number.add_at(edit paid_back[target.invoice].unfreed, target.line, stray.line.amount)
  }

  for refund in parts {
    billed = sent[refund.invoice]
    for line, amount in refund.amounts(billed) {
      excess = amount.minus(billed.services[line].amount.releasable())
      if excess.is_positive() {
        number.add_at(edit paid_back[refund.invoice].unfreed, line, excess)
      }
    }
  }
}
