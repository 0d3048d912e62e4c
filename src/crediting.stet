// How credit notes change the books.
part of books

fn unshared_adjustments() -> Hold {
  Hold { figure: "discounts and charges", problem: "could belong to any of several invoices" }
}

// Each refund frees only what it credits, and no other invoice changes.
spec fn is_credited(before: [Billed], after: [Billed], parts: [Refund]) -> Bool {
  after.size == before.size
    and (every refund in parts {
      0 <= refund.invoice < before.size
        and freeing.frees_only_what_it_credits(
          refund,
          before[refund.invoice],
          after[refund.invoice],
        )
    })
    and every at, billed in before {
      after[at] == billed or any refund in parts { refund.invoice == at }
    }
}

// No order's total, and no order line's amount, has fallen to below zero.
spec fn gives_back_only_what_is_billed(before: Books, after: Books) -> Bool {
  every account: Account {
    if account is :total(_) | :amount(_) {
      sum_for(after.ledger.entries, account) >= min(sum_for(before.ledger.entries, account), 0)
    }
  }
}

// Drafts and records are booked by the same code, so a draft that's sent raises no doubts later.
fn Books.send_credit_note(edit self, note: Bill, step: Positive) {
  claim if fails { identical(self, old self) }
  claim overdraws_nothing(old self, self)
  claim gives_back_only_what_is_billed(old self, self)

  spec placed = credits.place(old @invoices, old @positions, note)
  spec refunded = refunds.split(note, placed, step)
  claim if succeeds { is_credited(old @invoices, @invoices, refunded) }

  // Every line is placed and booked in full.
  claim if succeeds {
    placed.doubts.is_empty()
      and (refunded.size <= 1 or note.adjustments.is_empty())
      and every refund in refunded {
        is_plain_credit(refund, (old @invoices)[refund.invoice], @invoices[refund.invoice])
      }
  }

  // No line, even a negative one, names another order line than its invoice line's.
  claim if succeeds {
    placed.lines.map(own => own.line) == note.lines and every own in placed.lines {
      credits.keeps_order_line(own.line, old @invoices, own.target)
    }
  }

  claim if succeeds {
    every refund in refunded {
      freeing.keeps_its_tax(note, refund, (old @invoices)[refund.invoice].invoice)
    }
  }

  // It credits no more than each invoice has left.
  claim if succeeds {
    every refund in refunded {
      billed = (old @invoices)[refund.invoice]
      paid_back = (old @paid_back)[refund.invoice]
      creditable.keeps_within_lines(refund, billed, paid_back)
        and creditable.keeps_within_total(refund, billed, paid_back)
        and creditable.keeps_within_taxable(note, refund, billed, paid_back)
    }
  }

  placement = credits.place(@invoices, @positions, note)
  if placement.doubts.first() is some(doubt) { fail doubt }

  parts = refunds.split(note, placement, step)
  if parts.size > 1 and not note.adjustments.is_empty() { fail unshared_adjustments() }

  outcomes = parts.map(refund => checked_outcome(refund, @left_to_credit(refund.invoice)))
  for refund in parts { check_tax(note, refund, @invoices[refund.invoice].invoice) }
  for refund in parts { @left_to_credit(refund.invoice).check_total(refund) }

  // Without this step, the proof needs a long search.
  prove every refund in parts {
    creditable.keeps_within_total(refund, @invoices[refund.invoice], @paid_back[refund.invoice])
  }

  for refund in parts {
    sent = @history.get(refund.invoice) else continue
    refunds.check_date(refund, sent, @invoices[refund.invoice])
  }

  changes = @changes_for(outcomes)
  limits.check_rises(@orders, @ledger, changes)
  limits.check_falls(@orders, @ledger, changes)
  for refund in parts { @left_to_credit(refund.invoice).check_taxable(note, refund) }

  @post_credit_note(note, placement, parts, outcomes, changes)
}

fn Books.left_to_credit(self, invoice: Int) -> Creditable {
  Creditable { billed: @invoices[invoice], paid_back: @paid_back[invoice] }
}

fn check_tax(note: Bill, refund: Refund, invoice: Bill) {
  claim succeeds == freeing.keeps_its_tax(note, refund, invoice)

  for placed in refund.lines {
    billed = invoice.lines[placed.target.line]
    if placed.line.category != billed.category {
      fail Hold {
        figure: "line {placed.line.id} tax category",
        problem: "is {placed.line.category}, but {invoice.title()} line {billed.id} says {billed.category}",
      }
    }
  }

  for taxed in note.adjustments {
    if not invoice.tax_groups.any(group => group.category == taxed.category) {
      fail Hold { figure: "{taxed.category} subtotal", problem: "isn't on {invoice.title()}" }
    }
  }
}

spec fn is_plain_credit(refund: Refund, before: Billed, after: Billed) -> Bool {
  freeing.is_booked_in_full(refund, before, after) and every at, service in before.services {
    not freeing.is_charged_again(service, after.services[at])
  }
}

fn checked_outcome(refund: Refund, left: Creditable) -> Outcome {
  claim if succeeds {
    creditable.keeps_within_lines(refund, left.billed, left.paid_back)
  }

  claim if succeeds {
    result.invoice == refund.invoice
      and freeing.frees_only_what_it_credits(refund, left.billed, result.after)
      and is_plain_credit(refund, left.billed, result.after)
  }

  left.check_lines(refund)
  left.check_still_billed(refund)

  outcome = refund.outcome(left.billed)
  if outcome.doubts.first() is some(doubt) { fail doubt }
  outcome
}

// Books a credit note that has gone out. Returns the reason for each part that frees less than it
// says.
pub fn Books.record_credit_note(edit self, note: Bill, step: Positive) -> List<Hold> {
  spec placed = credits.place(old @invoices, old @positions, note)
  claim is_credited(old @invoices, @invoices, refunds.split(note, placed, step))

  placement = credits.place(@invoices, @positions, note)
  parts = refunds.split(note, placement, step)
  outcomes = parts.map(refund => refund.outcome(@invoices[refund.invoice]))
  @post_credit_note(note, placement, parts, outcomes, @changes_for(outcomes))

  var doubts = placement.doubts + outcomes.flat_map(outcome => outcome.doubts)
  if parts.size > 1 and not placement.off_lines.is_zero() { doubts.push(unshared_adjustments()) }
  doubts
}

spec fn net_change(invoices: [Billed], outcomes: [Outcome], account: Account) -> Int {
  outcomes.sum(outcome => if invoices.get(outcome.invoice) is some(before) {
    outcome.after.drawn(account) - before.drawn(account)
  } else {
    0
  })
}

fn Books.changes_for(self, outcomes: [Outcome]) -> List<Entry> {
  claim every account: Account {
    sum_for(result, account) == net_change(@invoices, outcomes, account)
  }

  var changes = List<Entry>()
  for outcome in outcomes {
    changes.append(billing.changes(@invoices[outcome.invoice], outcome.after))
  }

  changes
}

fn Books.post_credit_note(
  edit self,
  note: Bill,
  placement: Placement,
  parts: [Refund],
  outcomes: [Outcome],
  changes: [Entry],
) {
  proved require every at, outcome in outcomes {
    every other in outcomes[..at] { other.invoice != outcome.invoice }
  }

  proved require every account: Account {
    sum_for(changes, account) == net_change(@invoices, outcomes, account)
  }

  proved require every outcome in outcomes {
    @invoices.get(outcome.invoice)?.invoice.id == outcome.after.invoice.id
  }

  claim @ledger.entries == old @ledger.entries + changes and identical(@orders, old @orders)
  claim is_replaced(old @invoices, @invoices, outcomes)

  _ = @numbers.add((:credit_note, note.id))
  for refund in parts { @history.get_or_insert(refund.invoice, []).push(refund) }
  creditable.count_note(edit @paid_back, @invoices, note, placement, parts)
  @ledger.post_all(changes)
  replace_invoices(edit @invoices, outcomes)
}

spec fn is_replaced(before: [Billed], after: [Billed], outcomes: [Outcome]) -> Bool {
  after.size == before.size
    and (every outcome in outcomes { after.get(outcome.invoice) == outcome.after })
    and every at, billed in before {
      after[at] == billed or any outcome in outcomes { outcome.invoice == at }
    }
}

fn replace_invoices(edit invoices: List<Billed>, outcomes: [Outcome]) {
  proved require every at, outcome in outcomes {
    every other in outcomes[..at] { other.invoice != outcome.invoice }
  }

  claim is_replaced(old invoices, invoices, outcomes)
  claim every account: Account {
    invoices.sum(billed => billed.drawn(account))
      == (old invoices).sum(billed => billed.drawn(account))
        + net_change(old invoices, outcomes, account)
  }

  for at, outcome in outcomes {
    invariant is_replaced(old invoices, invoices, outcomes[..at])
    invariant every account: Account {
      invoices.sum(billed => billed.drawn(account))
        == (old invoices).sum(billed => billed.drawn(account))
          + net_change(old invoices, outcomes[..at], account)
    }

    invoices[outcome.invoice] = outcome.after
  }
}
