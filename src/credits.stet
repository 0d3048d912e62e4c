// Works out which invoice line a credit note's line credits.
import ./billing { Billed, Service }
import ./documents { Bill, Line }
import ./hold { Hold }
import ./number { Number }
import ./period

// Positions in the list of sent invoices, and in that invoice's lines.
pub data Target { invoice: Int, line: Int }

fn invoices_named(note: Bill, credit: Line) -> Set<Text> {
  claim every id in result {
    (any reference in credit.references { reference.invoice == id })
      or any reference in note.references { reference.invoice == id }
  }

  own = credit.references.filter_map(reference => reference.invoice)
  Set.of(
    if own.is_empty() { note.references.filter_map(reference => reference.invoice) } else { own }
  )
}

fn may_mean(note: Bill, credit: Line, invoice: Bill, billed: Line) -> Bool {
  own = credit.references.filter(reference => not reference.lines.is_empty())
  if not own.is_empty() {
    return own.any(
      reference => (reference.invoice else invoice.id) == invoice.id
        and reference.lines.has(billed.id)
    )
  }

  listed = note.references
    .filter(reference => reference.invoice == invoice.id)
    .flat_map(reference => reference.lines)
  credit.item.is_same(billed.item) and (listed.is_empty() or listed.has(billed.id))
}

fn differs(ours: Text?, theirs: Text?) -> Bool {
  ours is not none and theirs is not none and ours != theirs
}

fn is_off_line(credit: Line, service: Service) -> Bool {
  known = service.order_line_ids
  credit.order_line is some(id) and not known.is_empty() and not known.has(id)
}

fn names_other_order_line(credit: Line, sent: [Billed], target: Target) -> Bool {
  is_off_line(credit, sent[target.invoice].services[target.line])
}

// This leaves out what's only known from a change to the order. If that could rule out one of two
// lines, filing the change would free the other.
fn contradicts(note: Bill, credit: Line, sent: Billed, at: Int) -> Bool {
  billed = sent.invoice.lines[at]
  service = sent.services[at]
  if credit.item.has_other_id(billed.item)
      or differs(credit.order else note.order, sent.invoice.order)
      or not service.is_matched_by_change and is_off_line(credit, service) {
    return true
  }

  days = billing.days_billed(sent.invoice, billed)
  not credit.periods.is_empty()
    and not days.is_empty()
    and period.shared_days(credit.periods, days) is none
}

pub spec fn is_index_of(positions: Map<Text, Int>, sent: [Billed]) -> Bool {
  every id, at in positions { 0 <= at < sent.size and sent[at].invoice.id == id }
}

// The note names the invoice, and is for its client and in its currency.
spec fn is_for(note: Bill, credit: Line, billed: Billed) -> Bool {
  names_invoice = (any reference in credit.references { reference.invoice == billed.invoice.id })
    or any reference in note.references { reference.invoice == billed.invoice.id }
  names_invoice and billed.client.is_same(note.client) and billed.invoice.currency == note.currency
}

spec fn agrees(ours: Text?, theirs: Text?) -> Bool {
  ours is none or theirs is none or ours == theirs
}

// The credit gives the line's number or its item, and no other item number, order or order line.
// But a change to the order doesn't take a charge off its line, which would free its days.
pub spec fn can_credit(note: Bill, credit: Line, sent: [Billed], target: Target) -> Bool {
  is_candidate(note, credit, sent, target)
    and (credit.amount.value() < 0 or keeps_order_line(credit, sent, target))
}

// The credit names no other order line than its invoice line's.
pub spec fn keeps_order_line(credit: Line, sent: [Billed], target: Target) -> Bool {
  service = sent.get(target.invoice)?.services.get(target.line) else return false
  if credit.order_line is some(id) {
    service.order_line_ids.is_empty() or service.order_line_ids.has(id)
  }
}

// The same, apart from what's only known from a change.
spec fn is_candidate(note: Bill, credit: Line, sent: [Billed], target: Target) -> Bool {
  billed = sent.get(target.invoice) else return false
  line = billed.invoice.lines.get(target.line) else return false
  names_line = any reference in credit.references { reference.lines.has(line.id) }
  service = billed.services[target.line]
  is_for(note, credit, billed)
    and (names_line or credit.item.is_same(line.item))
    and not credit.item.has_other_id(line.item)
    and agrees(credit.order else note.order, billed.invoice.order)
    and (service.is_matched_by_change or keeps_order_line(credit, sent, target))
}

fn no_match(credit: Line) -> Hold {
  Hold { figure: "line {credit.id}", problem: "matches no invoice line" }
}

// Fails unless just one line fits. `positions` finds an invoice in `sent` by its number.
pub fn find_target(sent: [Billed], positions: Map<Text, Int>, note: Bill, credit: Line) -> Target {
  proved require is_index_of(positions, sent)
  claim if succeeds { can_credit(note, credit, sent, result) }

  figure = "line {credit.id}"
  named = invoices_named(note, credit)
  if named.is_empty() { fail Hold { figure, problem: "names no invoice" } }

  var found = List<Target>()
  for id in named {
    invariant every target in found { is_candidate(note, credit, sent, target) }

    at = positions.get(id) else fail Hold { figure, problem: "invoice {id} isn't in the records" }
    invoice = sent[at].invoice
    if not sent[at].client.is_same(note.client) {
      fail Hold { figure, problem: "invoice {id} is another client's" }
    }

    if invoice.currency != note.currency {
      fail Hold { figure, problem: "invoice {id} is in {invoice.currency}, not {note.currency}" }
    }

    for line, billed in invoice.lines {
      if may_mean(note, credit, invoice, billed) and not contradicts(note, credit, sent[at], line) {
        found.push(Target { invoice: at, line })
      }
    }
  }

  if not credit.amount.is_negative()
      and found.all(target => names_other_order_line(credit, sent, target)) {
    fail no_match(credit)
  }

  match found {
    [only] => only
    [] => fail no_match(credit)
    else => fail Hold { figure, problem: "could credit any of {found.size} invoice lines" }
  }
}

// The line that a credit names, or else the only one for its item, whatever else the credit says.
fn pointed_to(sent: [Billed], invoices: [Int], note: Bill, credit: Line) -> Target? {
  var meant: Target? = none, hinted = List<Target>()
  for at in invoices {
    invoice = sent[at].invoice
    for line, billed in invoice.lines {
      if may_mean(note, credit, invoice, billed) {
        if meant is not none { return none }
        meant = Target { invoice: at, line }
      } else if credit.item.is_same(billed.item) or lists_line(note, invoice, billed) {
        hinted.push(Target { invoice: at, line })
      }
    }
  }

  if meant is none and hinted is [only] { only } else { meant }
}

fn lists_line(note: Bill, invoice: Bill, billed: Line) -> Bool {
  note.references.any(
    reference => reference.invoice == invoice.id and reference.lines.has(billed.id)
  )
}

// A credit note's line, and the invoice line that it credits.
pub data Placed { target: Target, line: Line }

// `off_lines` is the part of the note's total that belongs to no invoice line, such as a discount.
// There's a doubt for each line that doesn't fit just one, and `misfits` has those of them that
// still point to one. `candidates` has the invoices that each of the note's lines may be for,
// placed or not. `charged` has those that it may charge for something, with no line to put that on.
pub data Placement {
  lines: List<Placed>,
  off_lines: Number,
  doubts: List<Hold>,
  misfits: List<Placed>,
  candidates: List<List<Int>>,
  charged: List<Int>,
}

pub spec fn Placement.stated_total(self) -> Int {
  @lines.sum(placed => placed.line.amount.value()) + @off_lines.value()
}

pub fn place(sent: [Billed], positions: Map<Text, Int>, note: Bill) -> Placement {
  proved require is_index_of(positions, sent)
  claim every placed in result.lines {
    note.lines.has(placed.line) and can_credit(note, placed.line, sent, placed.target)
  }

  claim every at in result.charged {
    0 <= at < sent.size and any credit in note.lines { is_for(note, credit, sent[at]) }
  }

  claim result.stated_total() <= note.totals.before_tax.value()
  claim if result.doubts.is_empty() {
    result.lines.map(placed => placed.line) == note.lines
      and result.stated_total() == note.totals.before_tax.value()
      and result.charged.is_empty()
      and every placed in result.lines { keeps_order_line(placed.line, sent, placed.target) }
  }

  var lines = List<Placed>(), doubts = List<Hold>(), off_lines = copy note.totals.before_tax
  var misfits = List<Placed>(), candidates = List<List<Int>>(), charged = List<Int>()
  for line in note.lines {
    target = find_target(sent, positions, note, line) catch doubt {
      doubts.push(doubt)
      candidates.push(invoices_named(note, line).filter_map(id => positions.get(id)))
      own = own_invoices(sent, positions, note, line)
      if pointed_to(sent, own, note, line) is some(meant) {
        misfits.push(Placed { target: meant, line })
      }

      if line.amount.is_negative() or note.totals.before_tax.is_negative() { charged.append(own) }

      // What it credits can't be freed, but what it charges still comes off the rest.
      if line.amount.is_positive() { off_lines = off_lines.minus(line.amount) }
      continue
    }

    if names_other_order_line(line, sent, target) { doubts.push(no_match(line)) }
    lines.push(Placed { target, line })
    candidates.push([target.invoice])
    off_lines = off_lines.minus(line.amount)
  }

  if not off_lines.is_negative() { charged.clear() }
  Placement { lines, off_lines, doubts, misfits, candidates, charged }
}

fn own_invoices(sent: [Billed], positions: Map<Text, Int>, note: Bill, credit: Line) -> List<Int> {
  proved require is_index_of(positions, sent)
  claim every at in result { 0 <= at < sent.size and is_for(note, credit, sent[at]) }

  var found = List<Int>()
  for id in invoices_named(note, credit) {
    at = positions.get(id) else continue
    if is_own(note, sent[at]) { found.push(at) }
  }

  found
}

pub fn is_own(note: Bill, billed: Billed) -> Bool {
  billed.client.is_same(note.client) and billed.invoice.currency == note.currency
}
