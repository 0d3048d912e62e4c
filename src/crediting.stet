// How credit notes change the books.
part of books

// `left` is negative for a rebate, and then so is its credit.
fn check_is_part(figure: Str, credited: Number, left: Number) {
  claim succeeds == (0 <= credited.value() <= left.value() or left.value() <= credited.value() <= 0)

  is_too_high = credited.is_positive() and credited.exceeds(left)
  is_too_low = credited.is_negative() and left.exceeds(credited)
  if is_too_high or is_too_low {
    fail Hold {
      figure,
      problem: "credits {credited.as_money()}, but {left.as_money()} is left to credit",
    }
  }
}

fn unshared_adjustments() -> Hold {
  Hold { figure: "discounts and charges", problem: "could belong to any of several invoices" }
}

// Each refund frees only what it credits, and no other invoice changes.
spec fn is_credited(before: [Billed], after: [Billed], parts: [Refund]) -> Bool {
  after.size == before.size
    and (every refund in parts {
      0 <= refund.invoice < before.size
        and freeing.frees_only_what_it_credits(
          refund,
          before[refund.invoice],
          after[refund.invoice],
        )
    })
    and every at, billed in before {
      after[at] == billed or any refund in parts { refund.invoice == at }
    }
}

// No order's total, and no order line's amount, has fallen to below zero.
spec fn gives_back_only_what_is_billed(before: Books, after: Books) -> Bool {
  every account: Account {
    if account is :total(_) | :amount(_) {
      sum_for(after.ledger.entries, account) >= min(sum_for(before.ledger.entries, account), 0)
    }
  }
}

// Drafts and records are booked by the same code, so a draft that's sent raises no doubts later.
fn Books.send_credit_note(edit self, note: Bill, step: Positive) {
  claim if fails { identical(self, old self) }
  claim overdraws_nothing(old self, self)
  claim gives_back_only_what_is_billed(old self, self)

  spec placed = credits.place(old @invoices, old @positions, note)
  spec refunded = refunds.split(note, placed, step)
  claim if succeeds { is_credited(old @invoices, @invoices, refunded) }

  // Every line is placed and booked in full.
  claim if succeeds {
    placed.doubts.is_empty()
      and (refunded.size <= 1 or note.adjustments.is_empty())
      and every refund in refunded {
        is_plain_credit(refund, (old @invoices)[refund.invoice], @invoices[refund.invoice])
      }
  }

  // No line, even a negative one, names another order line than its invoice line's.
  claim if succeeds {
    placed.lines.map(own => own.line) == note.lines and every own in placed.lines {
      credits.keeps_order_line(own.line, old @invoices, own.target)
    }
  }

  claim if succeeds {
    every refund in refunded {
      freeing.keeps_its_tax(note, refund, (old @invoices)[refund.invoice].invoice)
    }
  }

  claim if succeeds {
    every refund in refunded {
      keeps_within_lines(refund, (old @invoices)[refund.invoice], old @unfreed)
    }
  }

  claim if succeeds {
    every refund in refunded {
      keeps_within_taxable(note, refund, (old @invoices)[refund.invoice].invoice, old @given_back)
    }
  }

  placement = credits.place(@invoices, @positions, note)
  if placement.doubts.first() is some(doubt) { fail doubt }

  parts = refunds.split(note, placement, step)
  if parts.size > 1 and not note.adjustments.is_empty() { fail unshared_adjustments() }

  outcomes = parts.map(refund => checked_outcome(refund, @invoices[refund.invoice], @unfreed))
  for refund in parts { check_tax(note, refund, @invoices[refund.invoice].invoice) }

  given_back = placement.given_back(note, @invoices)
  for portion, amount in given_back {
    if portion.category is none { @check_is_owed(portion, amount) }
  }

  for refund in parts {
    sent = @history.get(refund.invoice) else continue
    refunds.check_date(refund, sent, @invoices[refund.invoice])
  }

  changes = @changes_for(outcomes)
  limits.check_rises(@orders, @ledger, changes)
  limits.check_falls(@orders, @ledger, changes)
  for refund in parts {
    check_taxable(note, refund, @invoices[refund.invoice].invoice, @given_back)
  }

  @post_credit_note(note, parts, outcomes, changes)
  add_given_back(edit @given_back, given_back)
}

fn check_tax(note: Bill, refund: Refund, invoice: Bill) {
  claim succeeds == freeing.keeps_its_tax(note, refund, invoice)

  for placed in refund.lines {
    billed = invoice.lines[placed.target.line]
    if placed.line.category != billed.category {
      fail Hold {
        figure: "line {placed.line.id} tax category",
        problem: "is {placed.line.category}, but {invoice.title()} line {billed.id} says {billed.category}",
      }
    }
  }

  for taxed in note.adjustments {
    if not invoice.tax_groups.any(group => group.category == taxed.category) {
      fail Hold { figure: "{taxed.category} subtotal", problem: "isn't on {invoice.title()}" }
    }
  }
}

// A sent note may have given back more than it freed, and that can't be given back again.
fn Books.check_is_owed(self, whole: Portion, amount: Number) {
  billed = @invoices[whole.invoice]
  left = billed.invoice.totals.before_tax.minus(@given_back.get(whole) else Number(0))
  if amount.is_positive() { check_is_part(billed.total_figure(), amount, left) }
}

// In each tax category, it gives back no more than the invoice billed there, less the earlier
// notes.
spec fn keeps_within_taxable(
  note: Bill,
  refund: Refund,
  invoice: Bill,
  given_back: Map<Portion, Number>,
) -> Bool {
  every group in note.tax_groups {
    category = group.category
    earlier = given_back.get(Portion { invoice: refund.invoice, category })?.value() else 0
    refund.stated_in(note, category) <= max(formulas.taxable_in(invoice, category) - earlier, 0)
  }
}

fn check_taxable(note: Bill, refund: Refund, invoice: Bill, given_back: Map<Portion, Number>) {
  claim succeeds == keeps_within_taxable(note, refund, invoice, given_back)

  for TaxGroup { category, .. } in note.tax_groups {
    credited = refund.taxable_in(note, category)
    earlier = given_back.get(Portion { invoice: refund.invoice, category }) else Number(0)
    left = arithmetic.taxable_in(invoice, category).minus(earlier)
    if credited.is_positive() {
      check_is_part("{invoice.title()} {category} taxable amount", credited, left)
    }
  }
}

fn add_given_back(edit totals: Map<Portion, Number>, amounts: Map<Portion, Number>) {
  for portion, amount in amounts { number.add_at(edit totals, portion, amount) }
}

spec fn is_plain_credit(refund: Refund, before: Billed, after: Billed) -> Bool {
  freeing.is_booked_in_full(refund, before, after) and every at, service in before.services {
    not freeing.is_charged_again(service, after.services[at])
  }
}

// No line's credit goes past what's still billed of it, less what was given back without freeing
// it. For a rebate, those are all negative.
spec fn keeps_within_lines(refund: Refund, billed: Billed, unfreed: Map<Target, Number>) -> Bool {
  every line, service in billed.services {
    credited = refund.stated_for(line)
    earlier = unfreed.get(Target { invoice: refund.invoice, line })?.value() else 0
    left = service.amount.value() - earlier
    min(left, 0) <= credited <= max(left, 0)
  }
}

// What a sent note didn't free can bring this nearer to zero, but not past it or further away.
fn left_to_credit(billed: Number, unfreed: Number) -> Number {
  left = billed.minus(unfreed)
  (low, high) = if billed.is_negative() { (billed, Number(0)) } else { (Number(0), billed) }
  if low.exceeds(left) { low } else if left.exceeds(high) { high } else { left }
}

fn checked_outcome(refund: Refund, billed: Billed, unfreed: Map<Target, Number>) -> Outcome {
  claim if succeeds { keeps_within_lines(refund, billed, unfreed) }
  claim if succeeds {
    result.invoice == refund.invoice
      and freeing.frees_only_what_it_credits(refund, billed, result.after)
      and is_plain_credit(refund, billed, result.after)
  }

  amounts = refund.amounts(billed)
  for at, amount in amounts {
    earlier = unfreed.get(Target { invoice: refund.invoice, line: at }) else Number(0)
    left = left_to_credit(billed.services[at].amount.figure, earlier)
    check_is_part(billed.line_figure(at), amount, left)
  }

  check_is_part(
    billed.total_figure(),
    number.total(amounts).plus(refund.off_lines),
    billed.total.figure,
  )

  outcome = refund.outcome(billed)
  if outcome.doubts.first() is some(doubt) { fail doubt }
  outcome
}

// Books a credit note that has gone out. Returns the reason for each part that frees less than it
// says.
pub fn Books.record_credit_note(edit self, note: Bill, step: Positive) -> List<Hold> {
  spec placed = credits.place(old @invoices, old @positions, note)
  claim is_credited(old @invoices, @invoices, refunds.split(note, placed, step))

  placement = credits.place(@invoices, @positions, note)
  parts = refunds.split(note, placement, step)
  outcomes = parts.map(refund => refund.outcome(@invoices[refund.invoice]))
  add_unfreed(edit @unfreed, placement, parts, @invoices)
  @post_credit_note(note, parts, outcomes, @changes_for(outcomes))
  add_given_back(edit @given_back, placement.given_back(note, @invoices))

  var doubts = placement.doubts + outcomes.flat_map(outcome => outcome.doubts)
  if parts.size > 1 and not placement.off_lines.is_zero() { doubts.push(unshared_adjustments()) }
  doubts
}

// Adds the credits that don't fit their line, and any that go past what's still billed of it.
fn add_unfreed(
  edit unfreed: Map<Target, Number>,
  placement: Placement,
  parts: [Refund],
  sent: [Billed],
) {
  for misfit in placement.misfits {
    number.add_at(edit unfreed, misfit.target, misfit.line.amount)
  }

  for refund in parts {
    billed = sent[refund.invoice]
    for line, amount in refund.amounts(billed) {
      excess = amount.minus(billed.services[line].amount.creditable())
      if excess.is_positive() {
        number.add_at(edit unfreed, Target { invoice: refund.invoice, line }, excess)
      }
    }
  }
}

spec fn net_change(invoices: [Billed], outcomes: [Outcome], account: Account) -> Int {
  outcomes.sum(outcome => if invoices.get(outcome.invoice) is some(before) {
    outcome.after.drawn(account) - before.drawn(account)
  } else {
    0
  })
}

fn Books.changes_for(self, outcomes: [Outcome]) -> List<Entry> {
  claim every account: Account {
    sum_for(result, account) == net_change(@invoices, outcomes, account)
  }

  var changes = List<Entry>()
  for outcome in outcomes {
    changes.append(billing.changes(@invoices[outcome.invoice], outcome.after))
  }

  changes
}

fn Books.post_credit_note(
  edit self,
  note: Bill,
  parts: [Refund],
  outcomes: [Outcome],
  changes: [Entry],
) {
  proved require every at, outcome in outcomes {
    every other in outcomes[..at] { other.invoice != outcome.invoice }
  }

  proved require every account: Account {
    sum_for(changes, account) == net_change(@invoices, outcomes, account)
  }

  proved require every outcome in outcomes {
    @invoices.get(outcome.invoice)?.invoice.id == outcome.after.invoice.id
  }

  claim @ledger.entries == old @ledger.entries + changes and identical(@orders, old @orders)
  claim is_replaced(old @invoices, @invoices, outcomes)

  _ = @numbers.add((:credit_note, note.id))
  for refund in parts { @history.get_or_insert(refund.invoice, []).push(refund) }
  @ledger.post_all(changes)
  replace_invoices(edit @invoices, outcomes)
}

spec fn is_replaced(before: [Billed], after: [Billed], outcomes: [Outcome]) -> Bool {
  after.size == before.size
    and (every outcome in outcomes { after.get(outcome.invoice) == outcome.after })
    and every at, billed in before {
      after[at] == billed or any outcome in outcomes { outcome.invoice == at }
    }
}

fn replace_invoices(edit invoices: List<Billed>, outcomes: [Outcome]) {
  proved require every at, outcome in outcomes {
    every other in outcomes[..at] { other.invoice != outcome.invoice }
  }

  claim is_replaced(old invoices, invoices, outcomes)
  claim every account: Account {
    invoices.sum(billed => billed.drawn(account))
      == (old invoices).sum(billed => billed.drawn(account))
        + net_change(old invoices, outcomes, account)
  }

  for at, outcome in outcomes {
    invariant is_replaced(old invoices, invoices, outcomes[..at])
    invariant every account: Account {
      invoices.sum(billed => billed.drawn(account))
        == (old invoices).sum(billed => billed.drawn(account))
          + net_change(old invoices, outcomes[..at], account)
    }

    invoices[outcome.invoice] = outcome.after
  }
}
