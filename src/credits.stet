// Works out which invoice line a credit note's line credits, and which days that frees.
import ./billing { Billed }
import ./documents { Bill, Line }
import ./hold { Hold }
import ./period { Period, covers }

// Positions in the list of sent invoices, and in that invoice's lines.
pub data Target { invoice: Int, line: Int }

fn invoices_named(note: Bill, credit: Line) -> Set<Text> {
  own = credit.references.filter_map(reference => reference.invoice)
  Set.of(
    if own.is_empty() { note.references.filter_map(reference => reference.invoice) } else { own }
  )
}

fn may_mean(note: Bill, credit: Line, invoice: Bill, billed: Line) -> Bool {
  own = credit.references.filter(reference => not reference.lines.is_empty())
  if not own.is_empty() {
    return own.any(
      reference => (reference.invoice else invoice.id) == invoice.id
        and reference.lines.has(billed.id)
    )
  }

  listed = note.references
    .filter(reference => reference.invoice == invoice.id)
    .flat_map(reference => reference.lines)
  credit.item.is_same(billed.item) and (listed.is_empty() or listed.has(billed.id))
}

fn contradicts(credit: Line, invoice: Bill, billed: Line) -> Bool {
  if credit.item.has_other_id(billed.item) { return true }
  if credit.order_line is some(ours) and billed.order_line is some(theirs) and ours != theirs {
    return true
  }

  days = billing.days_billed(invoice, billed)
  not credit.periods.is_empty()
    and not days.is_empty()
    and period.shared_days(credit.periods, days) is none
}

// Fails unless just one line fits. `positions` finds an invoice in `sent` by its number.
pub fn find_target(sent: [Billed], positions: Map<Text, Int>, note: Bill, credit: Line) -> Target {
  figure = "line {credit.id}"
  named = invoices_named(note, credit)
  if named.is_empty() { fail Hold { figure, problem: "names no invoice" } }

  var found = List<Target>()
  for id in named {
    at = positions.get(id) else fail Hold { figure, problem: "invoice {id} isn't in the records" }
    invoice = sent[at].invoice
    if not sent[at].client.is_same(note.client) {
      fail Hold { figure, problem: "invoice {id} is another client's" }
    }

    if invoice.currency != note.currency {
      fail Hold { figure, problem: "invoice {id} is in {invoice.currency}, not {note.currency}" }
    }

    for line, billed in invoice.lines {
      if may_mean(note, credit, invoice, billed) and not contradicts(credit, invoice, billed) {
        found.push(Target { invoice: at, line })
      }
    }
  }

  match found {
    [only] => only
    [] => fail Hold { figure, problem: "matches no invoice line" }
    else => fail Hold { figure, problem: "could credit any of {found.size} invoice lines" }
  }
}

// A credit at another price is a correction or goodwill, and the work stays billed.
pub fn takes_back_work(credit: Line, billed: Line) -> Bool {
  credit.price.is_same(billed.price) and credit.unit == billed.unit
}

// The days that stay billed after a credit that leaves some of the line's amount.
pub fn days_left(days: [Period], credit: Line, billed: Line) -> List<Period> {
  // A day is freed only if the credit names it.
  claim every day: Int {
    if covers(days, day) and not covers(credit.periods, day) { covers(result, day) }
  }

  if not credit.amount.is_positive() or not takes_back_work(credit, billed) { return days }

  var rest: List<Period> = days
  for gap in credit.periods { rest = period.without(rest, gap) }

  // The client still pays for some of these days, and the credit doesn't say which.
  if rest.is_empty() { days } else { rest }
}
