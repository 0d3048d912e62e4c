// How credit notes change the books.
part of books

// `left` is negative for a rebate, and then so is its credit.
fn check_is_part(figure: Str, credited: Number, left: Number) {
  claim succeeds == (0 <= credited.value() <= left.value() or left.value() <= credited.value() <= 0)

  is_too_high = credited.is_positive() and credited.exceeds(left)
  is_too_low = credited.is_negative() and left.exceeds(credited)
  if is_too_high or is_too_low {
    fail Hold {
      figure,
      problem: "credits {credited.as_money()}, but {left.as_money()} is left to credit",
    }
  }
}

fn unshared_adjustments() -> Hold {
  Hold { figure: "discounts and charges", problem: "could belong to any of several invoices" }
}

// Drafts and records are booked by the same code, so a draft that's sent raises no doubts later.
fn Books.send_credit_note(edit self, note: Bill) {
  claim if fails { identical(self, old self) }

  placement = credits.place(@invoices, @positions, note)
  if placement.doubts.first() is some(doubt) { fail doubt }

  parts = refunds.split(placement)
  for refund in parts { check_lines(refund, @invoices[refund.invoice]) }
  if parts.size > 1 and not note.adjustments.is_empty() { fail unshared_adjustments() }
  for refund in parts { check_total(refund, @invoices[refund.invoice]) }

  outcomes = parts.map(refund => refund.outcome(@invoices[refund.invoice]))
  for outcome in outcomes {
    if outcome.doubts.first() is some(doubt) { fail doubt }
  }

  @post_credit_note(note, parts, outcomes)
}

fn check_lines(refund: Refund, billed: Billed) {
  for at, amount in refund.amounts(billed) {
    check_is_part(billed.line_figure(at), amount, billed.services[at].amount.figure)
  }
}

fn check_total(refund: Refund, billed: Billed) {
  worth = number.total(refund.amounts(billed)).plus(refund.off_lines)
  check_is_part(billed.total_figure(), worth, billed.total.figure)
}

// Books a credit note that has gone out. Returns the reason for each part that frees less than it
// says.
pub fn Books.record_credit_note(edit self, note: Bill) -> List<Hold> {
  placement = credits.place(@invoices, @positions, note)
  parts = refunds.split(placement)
  outcomes = parts.map(refund => refund.outcome(@invoices[refund.invoice]))
  @post_credit_note(note, parts, outcomes)

  var doubts = placement.doubts + outcomes.flat_map(outcome => outcome.doubts)
  if parts.size > 1 and not placement.off_lines.is_zero() { doubts.push(unshared_adjustments()) }
  doubts
}

fn Books.post_credit_note(edit self, note: Bill, parts: [Refund], outcomes: [Outcome]) {
  _ = @numbers.add((:credit_note, note.id))
  for at, refund in parts { @revise(refund.invoice, outcomes[at].after) }
}

fn Books.revise(edit self, at: Int, take after: Billed) {
  @ledger.post_all(billing.changes(@invoices[at], after))
  @invoices[at] = after
}
