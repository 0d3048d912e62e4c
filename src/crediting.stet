// How credit notes change the books.
part of books

// `left` is negative for a rebate, and then so is its credit.
fn check_is_part(figure: Str, credited: Number, left: Number) {
  claim succeeds == (0 <= credited.value() <= left.value() or left.value() <= credited.value() <= 0)

  is_too_high = credited.is_positive() and credited.exceeds(left)
  is_too_low = credited.is_negative() and left.exceeds(credited)
  if is_too_high or is_too_low {
    fail Hold {
      figure,
      problem: "credits {credited.as_money()}, but {left.as_money()} is left to credit",
    }
  }
}

fn unshared_adjustments() -> Hold {
  Hold { figure: "discounts and charges", problem: "could belong to any of several invoices" }
}

// Drafts and records are booked by the same code, so a draft that's sent raises no doubts later.
fn Books.send_credit_note(edit self, note: Bill, step: Positive) {
  claim if fails { identical(self, old self) }
  claim overdraws_nothing(old self, self)

  placement = credits.place(@invoices, @positions, note)
  if placement.doubts.first() is some(doubt) { fail doubt }

  parts = refunds.split(note, placement, step)
  for refund in parts { check_lines(refund, @invoices[refund.invoice]) }
  if parts.size > 1 and not note.adjustments.is_empty() { fail unshared_adjustments() }
  for refund in parts { check_total(refund, @invoices[refund.invoice]) }

  outcomes = parts.map(refund => refund.outcome(@invoices[refund.invoice]))
  for outcome in outcomes {
    if outcome.doubts.first() is some(doubt) { fail doubt }
  }

  for refund in parts {
    if @history.get(refund.invoice) is some(sent) {
      refunds.check_date(refund, sent, @invoices[refund.invoice])
    }
  }

  changes = @changes_for(outcomes)
  limits.check_rises(@orders, @ledger, changes)
  @post_credit_note(note, parts, outcomes, changes)
}

fn check_lines(refund: Refund, billed: Billed) {
  for at, amount in refund.amounts(billed) {
    check_is_part(billed.line_figure(at), amount, billed.services[at].amount.figure)
  }
}

fn check_total(refund: Refund, billed: Billed) {
  worth = number.total(refund.amounts(billed)).plus(refund.off_lines)
  check_is_part(billed.total_figure(), worth, billed.total.figure)
}

// Books a credit note that has gone out. Returns the reason for each part that frees less than it
// says.
pub fn Books.record_credit_note(edit self, note: Bill, step: Positive) -> List<Hold> {
  placement = credits.place(@invoices, @positions, note)
  parts = refunds.split(note, placement, step)
  outcomes = parts.map(refund => refund.outcome(@invoices[refund.invoice]))
  @post_credit_note(note, parts, outcomes, @changes_for(outcomes))

  var doubts = placement.doubts + outcomes.flat_map(outcome => outcome.doubts)
  if parts.size > 1 and not placement.off_lines.is_zero() { doubts.push(unshared_adjustments()) }
  doubts
}

spec fn net_change(invoices: [Billed], outcomes: [Outcome], account: Account) -> Int {
  outcomes.sum(outcome => if invoices.get(outcome.invoice) is some(before) {
    outcome.after.drawn(account) - before.drawn(account)
  } else {
    0
  })
}

fn Books.changes_for(self, outcomes: [Outcome]) -> List<Entry> {
  claim every account: Account {
    sum_for(result, account) == net_change(@invoices, outcomes, account)
  }

  var changes = List<Entry>()
  for at, outcome in outcomes {
    invariant every account: Account {
      sum_for(changes, account) == net_change(@invoices, outcomes[..at], account)
    }

    changes.append(billing.changes(@invoices[outcome.invoice], outcome.after))
  }

  changes
}

fn Books.post_credit_note(
  edit self,
  note: Bill,
  parts: [Refund],
  outcomes: [Outcome],
  changes: [Entry],
) {
  proved require every at, outcome in outcomes {
    every other in outcomes[..at] { other.invoice != outcome.invoice }
  }

  proved require every account: Account {
    sum_for(changes, account) == net_change(@invoices, outcomes, account)
  }

  claim @ledger.entries == old @ledger.entries + changes and identical(@orders, old @orders)

  _ = @numbers.add((:credit_note, note.id))
  for refund in parts { @history.get_or_insert(refund.invoice, []).push(refund) }
  @ledger.post_all(changes)
  replace_invoices(edit @invoices, outcomes)
}

fn replace_invoices(edit invoices: List<Billed>, outcomes: [Outcome]) {
  proved require every at, outcome in outcomes {
    every other in outcomes[..at] { other.invoice != outcome.invoice }
  }

  claim every account: Account {
    invoices.sum(billed => billed.drawn(account))
      == (old invoices).sum(billed => billed.drawn(account))
        + net_change(old invoices, outcomes, account)
  }

  for at, outcome in outcomes {
    invariant invoices.size == (old invoices).size
    invariant every other in 0..invoices.size {
      invoices[other] == (old invoices)[other]
        or any done in outcomes[..at] { done.invoice == other }
    }

    invariant every account: Account {
      invoices.sum(billed => billed.drawn(account))
        == (old invoices).sum(billed => billed.drawn(account))
          + net_change(old invoices, outcomes[..at], account)
    }

    invoices[outcome.invoice] = outcome.after
  }
}
