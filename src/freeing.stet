// What a refund may do to an invoice. None of this runs: refunds.stet is proved against it.
import ./billing { Billed, Service }
import ./credit_formulas { cost_of, discount_on, names_day, quantity_of }
import ./documents { Bill, Line }
import ./number { Positive }
import ./period { covers }
import ./refunds { Refund }

// This holds for every note, even one that went out unchecked.
pub spec fn frees_only_what_it_credits(refund: Refund, before: Billed, after: Billed) -> Bool {
  has_same_lines(before, after)
    and is_at_most(
      before.total.value() - after.total.value(),
      refund.stated_total(),
      before.total.value(),
    )
    and (every at, service in before.services {
      now = after.services[at]
      is_at_most(amount_freed(service, now), refund.stated_for(at), service.amount.value())
        and frees_only_paid_work(
          service,
          now,
          before.invoice,
          before.invoice.lines[at],
          refund.stated_lines(at),
          refund.step,
        )
    })
    and pays_for_its_lines(refund, before, after)
}

// The total and every line fall by just what the note says.
pub spec fn is_booked_in_full(refund: Refund, before: Billed, after: Billed) -> Bool {
  has_same_lines(before, after)
    and before.total.value() - after.total.value() == refund.stated_total()
    and every at, service in before.services {
      amount_freed(service, after.services[at]) == refund.stated_for(at)
    }
}

// Nothing is moved to another client, service or order line.
pub spec fn has_same_lines(before: Billed, after: Billed) -> Bool {
  after.invoice == before.invoice
    and after.client == before.client
    and after.total.account == before.total.account
    and after.services.size == before.services.size == before.invoice.lines.size
    and every at, service in before.services { is_same_line(service, after.services[at]) }
}

pub spec fn is_same_line(before: Service, after: Service) -> Bool {
  after.item == before.item
    and after.order_line == before.order_line
    and after.order_line_ids == before.order_line_ids
    and after.is_matched_to_added_line == before.is_matched_to_added_line
    and after.amount.account == before.amount.account
    and after.quantity.account == before.quantity.account
}

spec fn is_at_most(freed: Int, credited: Int, left: Int) -> Bool {
  freed <= credited and freed <= max(left, 0)
}

pub spec fn amount_freed(before: Service, after: Service) -> Int {
  before.amount.value() - after.amount.value()
}

// Unless all of a line's money goes back, it frees only the hours that the note names and gives the
// money back for, and only with those, the days that it names.
pub spec fn frees_only_paid_work(
  before: Service,
  after: Service,
  invoice: Bill,
  billed: Line,
  lines: [Line],
  step: Positive,
) -> Bool {
  money = amount_freed(before, after)
  hours = before.quantity.value() - after.quantity.value()
  if money != 0 and after.amount.value() == 0 {
    return after.quantity.value() == 0 and after.days.is_empty()
  }

  is_paid_for = hours <= min(quantity_of(lines, billed, step), before.quantity.value())
    and money >= cost_of(lines, billed, step)
  if hours > 0 and not is_paid_for { return false }
  if is_charged_again(before, after) { return after.has_all_days(invoice, billed) }

  (before.days.is_empty() or not after.days.is_empty()) and every day: Int {
    if covers(before.days, day) != covers(after.days, day) {
      covers(before.days, day) and money > 0 and hours > 0 and names_day(lines, billed, step, day)
    }
  }
}

pub spec fn is_charged_again(before: Service, after: Service) -> Bool {
  after.amount.value() > max(before.amount.value(), 0)
}

pub spec fn amounts_freed(before: Billed, after: Billed) -> [Int] {
  range_list(0, before.services.size).map(at => {
    (before.services.get(at)?.amount.value() else 0)
      - (after.services.get(at)?.amount.value() else 0)
  })
}

// The lines that it frees come to no more than the whole note gives back, plus their share of the
// invoice's discount. Or else it frees no line, or leaves the client nothing to pay.
pub spec fn pays_for_its_lines(refund: Refund, before: Billed, after: Billed) -> Bool {
  freed = amounts_freed(before, after)
  freed.sum() <= refund.stated_total() + discount_on(before.invoice, freed, refund.step)
    or (every amount in freed { amount <= 0 })
    or after.total.value() <= 0 and every service in after.services { service.amount.value() == 0 }
}

// Each line has the tax category and rate of the one that it credits, and no discount or charge has
// one that the invoice didn't.
pub spec fn keeps_its_tax(note: Bill, refund: Refund, invoice: Bill) -> Bool {
  (every placed in refund.lines {
    invoice.lines.get(placed.target.line)?.category == placed.line.category
  })
    and every taxed in note.adjustments {
      any group in invoice.tax_groups { group.category == taxed.category }
    }
}
