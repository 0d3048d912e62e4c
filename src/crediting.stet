// How credit notes change the books.
part of books

// `left` is negative for a rebate, and then so is its credit.
fn check_is_part(figure: Str, credited: Number, left: Number) {
  claim succeeds == (0 <= credited.value() <= left.value() or left.value() <= credited.value() <= 0)

  is_too_high = credited.is_positive() and credited.exceeds(left)
  is_too_low = Number(0).exceeds(credited) and left.exceeds(credited)
  if is_too_high or is_too_low {
    fail Hold {
      figure,
      problem: "credits {credited.as_money()}, but {left.as_money()} is left to credit",
    }
  }
}

fn Books.check_credit_note(self, note: Bill) {
  var by_line = Map<Target, Number>(), by_invoice = Map<Int, Number>()
  for credit in note.lines {
    target = credits.find_target(@invoices, @positions, note, credit)
    by_line[target] = credit.amount.plus(by_line.get(target) else Number(0))
    by_invoice[target.invoice] = credit.amount.plus(by_invoice.get(target.invoice) else Number(0))
  }

  for target, credited in by_line {
    invoice = @invoices[target.invoice].invoice
    left = @invoices[target.invoice].services[target.line].amount.figure
    check_is_part("{invoice.title()} line {invoice.lines[target.line].id} amount", credited, left)
  }

  if by_invoice.size > 1 and not note.adjustments.is_empty() { fail unshared_adjustments() }
  for at, of_lines in by_invoice {
    credited = if by_invoice.size == 1 { note.totals.before_tax } else { of_lines }
    check_is_part("{@invoices[at].invoice.title()} total", credited, @invoices[at].total.figure)
  }
}

fn unshared_adjustments() -> Hold {
  Hold { figure: "discounts and charges", problem: "could belong to any of several invoices" }
}

// Books a credit note that has gone out. Returns the reason for each part that frees less than it
// says.
pub fn Books.record_credit_note(edit self, note: Bill) -> List<Hold> {
  _ = @numbers.add((:credit_note, note.id))
  var doubts = List<Hold>(), by_invoice = Map<Int, Number>()
  var revised = Map<Int, Billed>()

  // What belongs to no invoice line, such as a discount.
  var off_lines = copy note.totals.before_tax

  // A negative line takes some of the credit back, so those have to count before any is cut short.
  for credit in note.lines.sorted_by(line => line.amount.is_positive()) {
    target = credits.find_target(@invoices, @positions, note, credit) catch doubt {
      doubts.push(doubt)
      if credit.amount.is_positive() { off_lines = off_lines.minus(credit.amount) }
      continue
    }

    edit billed = revised.get_or_insert_by(target.invoice, () => @invoices[target.invoice])
    line = billed.invoice.lines[target.line]
    freed = credit_line(edit billed.services[target.line], billed.invoice, line, credit)
    if credit.amount.exceeds(freed) {
      doubts.push(Hold { figure: "line {credit.id}", problem: "credits more than is still billed" })
    }

    by_invoice[target.invoice] = freed.plus(by_invoice.get(target.invoice) else Number(0))
    off_lines = off_lines.minus(credit.amount)
  }

  // Whichever invoice a discount belongs to, taking it off each one never frees too much.
  if by_invoice.size > 1 and not off_lines.is_zero() {
    doubts.push(unshared_adjustments())
    if off_lines.is_positive() { off_lines = Number(0) }
  }

  for at, freed in by_invoice {
    var billed = copy revised[at]
    _ = billed.total.release(freed.plus(off_lines))
    @revise(at, billed)
  }

  doubts
}

fn Books.revise(edit self, at: Int, take after: Billed) {
  @ledger.post_all(billing.changes(@invoices[at], after))
  @invoices[at] = after
}

// Returns the amount that it freed.
fn credit_line(edit service: Service, invoice: Bill, line: Line, credit: Line) -> Number {
  spec left = (old service).amount.value()
  claim result.value() == min(credit.amount.value(), max(left, 0))
  claim service.amount.value() == left - result.value()

  freed = service.amount.release(credit.amount)
  if not freed.is_zero() and service.amount.figure.is_zero() {
    service.quantity.figure = Number(0)
    service.days = []
    return freed
  }

  if credits.takes_back_work(credit, line) { _ = service.quantity.release(credit.quantity) }
  is_billed_again = Number(0).exceeds(freed)
  service.days = if is_billed_again {
    billing.days_billed(invoice, line)
  } else {
    credits.days_left(service.days, credit, line)
  }

  freed
}
