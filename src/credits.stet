// Works out which invoice line a credit note's line credits.
import ./billing { Billed, Service }
import ./documents { Bill, Line }
import ./hold { Hold }
import ./number { Number }
import ./period

// Positions in the list of sent invoices, and in that invoice's lines.
pub data Target { invoice: Int, line: Int }

fn invoices_named(note: Bill, credit: Line) -> Set<Text> {
  claim every id in result {
    (any reference in credit.references { reference.invoice == id })
      or any reference in note.references { reference.invoice == id }
  }

  own = credit.references.filter_map(reference => reference.invoice)
  Set.of(
    if own.is_empty() { note.references.filter_map(reference => reference.invoice) } else { own }
  )
}

fn may_mean(note: Bill, credit: Line, invoice: Bill, billed: Line) -> Bool {
  own = credit.references.filter(reference => not reference.lines.is_empty())
  if not own.is_empty() {
    return own.any(
      reference => (reference.invoice else invoice.id) == invoice.id
        and reference.lines.has(billed.id)
    )
  }

  listed = note.references
    .filter(reference => reference.invoice == invoice.id)
    .flat_map(reference => reference.lines)
  credit.item.is_same(billed.item) and (listed.is_empty() or listed.has(billed.id))
}

fn differs(ours: Text?, theirs: Text?) -> Bool {
  ours is not none and theirs is not none and ours != theirs
}

fn is_off_line(credit: Line, service: Service) -> Bool {
  known = service.order_line_ids
  credit.order_line is some(id) and not known.is_empty() and not known.has(id)
}

fn names_other_order_line(credit: Line, sent: [Billed], target: Target) -> Bool {
  is_off_line(credit, sent[target.invoice].services[target.line])
}

// This leaves out an order line that's only known from a change or a later version. If that could
// rule out one of two invoice lines, filing it would free the other.
fn contradicts(note: Bill, credit: Line, sent: Billed, at: Int) -> Bool {
  billed = sent.invoice.lines[at]
  service = sent.services[at]
  if credit.item.has_other_id(billed.item)
      or differs(credit.order else note.order, sent.invoice.order)
      or not service.is_matched_to_added_line and is_off_line(credit, service) {
    return true
  }

  days = billing.days_billed(sent.invoice, billed)
  not credit.periods.is_empty()
    and not days.is_empty()
    and period.shared_days(credit.periods, days) is none
}

pub spec fn is_index_of(positions: Map<Text, Int>, sent: [Billed]) -> Bool {
  every id, at in positions { 0 <= at < sent.size and sent[at].invoice.id == id }
}

// The note names the invoice, and is for its client and in its currency.
spec fn is_for(note: Bill, credit: Line, billed: Billed) -> Bool {
  names_invoice = (any reference in credit.references { reference.invoice == billed.invoice.id })
    or any reference in note.references { reference.invoice == billed.invoice.id }
  names_invoice and billed.client.is_same(note.client) and billed.invoice.currency == note.currency
}

spec fn is_for_each(note: Bill, credit: Line, sent: [Billed], invoices: [Int]) -> Bool {
  every at in invoices { 0 <= at < sent.size and is_for(note, credit, sent[at]) }
}

spec fn agrees(ours: Text?, theirs: Text?) -> Bool {
  ours is none or theirs is none or ours == theirs
}

// The credit gives the line's number or its item, and no other item number, order or order line.
// But no change or later version takes a charge off its line, which would free its days.
pub spec fn can_credit(note: Bill, credit: Line, sent: [Billed], target: Target) -> Bool {
  is_candidate(note, credit, sent, target)
    and (credit.amount.value() < 0 or keeps_order_line(credit, sent, target))
}

// The credit names no other order line than its invoice line's.
pub spec fn keeps_order_line(credit: Line, sent: [Billed], target: Target) -> Bool {
  service = sent.get(target.invoice)?.services.get(target.line) else return false
  if credit.order_line is some(id) {
    service.order_line_ids.is_empty() or service.order_line_ids.has(id)
  }
}

// The same, apart from what's only known from a change or a later version.
spec fn is_candidate(note: Bill, credit: Line, sent: [Billed], target: Target) -> Bool {
  billed = sent.get(target.invoice) else return false
  line = billed.invoice.lines.get(target.line) else return false
  names_line = any reference in credit.references { reference.lines.has(line.id) }
  service = billed.services[target.line]
  is_for(note, credit, billed)
    and (names_line or credit.item.is_same(line.item))
    and not credit.item.has_other_id(line.item)
    and agrees(credit.order else note.order, billed.invoice.order)
    and (service.is_matched_to_added_line or keeps_order_line(credit, sent, target))
}

fn doubt_about(credit: Line, problem: Str) -> Hold { Hold { figure: "line {credit.id}", problem } }

fn no_match(credit: Line) -> Hold { doubt_about(credit, "matches no invoice line") }

// Positions in the list of sent invoices. A note's `own` are for its client and in its currency,
// and it can free or charge only those.
pub data Invoices { own: List<Int> = [], foreign: List<Int> = [] }

// The invoices that a credit names. The problem is that it names none, or else is with the first
// that's foreign or isn't in the records.
data Lookup { invoices: Invoices, problem: Text? }

// `positions` finds an invoice in `sent` by its number.
fn look_up(sent: [Billed], positions: Map<Text, Int>, note: Bill, credit: Line) -> Lookup {
  proved require is_index_of(positions, sent)
  claim is_for_each(note, credit, sent, result.invoices.own)

  named = invoices_named(note, credit)
  if named.is_empty() {
    return Lookup { invoices: Invoices {}, problem: "names no invoice" }
  }

  var own = List<Int>(), foreign = List<Int>(), problem: Text? = none
  for id in named {
    match positions.get(id) {
      some(at) if is_own(note, sent[at]) => own.push(at)
      some(at) => {
        foreign.push(at)
        if problem is none { problem = why_foreign(note, sent[at]) }
      }
      none => if problem is none { problem = "invoice {id} isn't in the records" }
    }
  }

  Lookup { invoices: Invoices { own, foreign }, problem }
}

fn is_own(note: Bill, billed: Billed) -> Bool {
  billed.client.is_same(note.client) and billed.invoice.currency == note.currency
}

fn why_foreign(note: Bill, billed: Billed) -> Text {
  invoice = billed.invoice
  if not billed.client.is_same(note.client) { return "invoice {invoice.id} is another client's" }
  "invoice {invoice.id} is in {invoice.currency}, not {note.currency}"
}

// Fails unless just one line fits.
fn find_target(sent: [Billed], named: Lookup, note: Bill, credit: Line) -> Target {
  proved require is_for_each(note, credit, sent, named.invoices.own)
  claim if succeeds { can_credit(note, credit, sent, result) }

  if named.problem is some(problem) { fail doubt_about(credit, problem) }

  var found = List<Target>()
  for at in named.invoices.own {
    invariant every target in found { is_candidate(note, credit, sent, target) }

    invoice = sent[at].invoice
    for line, billed in invoice.lines {
      if may_mean(note, credit, invoice, billed) and not contradicts(note, credit, sent[at], line) {
        found.push(Target { invoice: at, line })
      }
    }
  }

  if not credit.amount.is_negative()
      and found.all(target => names_other_order_line(credit, sent, target)) {
    fail no_match(credit)
  }

  match found {
    [only] => only
    [] => fail no_match(credit)
    else => fail doubt_about(credit, "could credit any of {found.size} invoice lines")
  }
}

// A credit note's line, and the invoice line that it credits.
pub data Placed { target: Target, line: Line }

// A credit note's line that doesn't fit just one invoice line, and the invoices that it names.
pub data Unplaced { invoices: Invoices, line: Line }

// `off_lines` is the part of the note's total that belongs to no invoice line, such as a discount.
// There's a doubt for each unplaced line, and for each charge that names another order line.
pub data Placement {
  lines: List<Placed>,
  unplaced: List<Unplaced>,
  off_lines: Number,
  doubts: List<Hold>,
}

pub spec fn Placement.stated_total(self) -> Int {
  @lines.sum(placed => placed.line.amount.value()) + @off_lines.value()
}

pub fn place(sent: [Billed], positions: Map<Text, Int>, note: Bill) -> Placement {
  proved require is_index_of(positions, sent)
  claim every placed in result.lines {
    note.lines.has(placed.line) and can_credit(note, placed.line, sent, placed.target)
  }

  claim every stray in result.unplaced {
    note.lines.has(stray.line) and is_for_each(note, stray.line, sent, stray.invoices.own)
  }

  claim result.stated_total() <= note.totals.before_tax.value()
  claim if result.doubts.is_empty() {
    result.lines.map(placed => placed.line) == note.lines
      and result.stated_total() == note.totals.before_tax.value()
      and result.unplaced.is_empty()
      and every placed in result.lines { keeps_order_line(placed.line, sent, placed.target) }
  }

  var lines = List<Placed>(), unplaced = List<Unplaced>(), doubts = List<Hold>()
  var off_lines = copy note.totals.before_tax
  for line in note.lines {
    named = look_up(sent, positions, note, line)
    target = find_target(sent, named, note, line) catch doubt {
      doubts.push(doubt)
      unplaced.push(Unplaced { invoices: named.invoices, line })

      // What it credits can't be freed, but what it charges still comes off the rest.
      if line.amount.is_positive() { off_lines = off_lines.minus(line.amount) }
      continue
    }

    if names_other_order_line(line, sent, target) { doubts.push(no_match(line)) }
    lines.push(Placed { target, line })
    off_lines = off_lines.minus(line.amount)
  }

  Placement { lines, unplaced, off_lines, doubts }
}

// The line that it names, or else the only one for its item, whatever else it says.
pub fn Unplaced.points_to(self, sent: [Billed], note: Bill) -> Target? {
  var meant: Target? = none, hinted = List<Target>()
  for at in @invoices.own {
    invoice = sent[at].invoice
    for line, billed in invoice.lines {
      if may_mean(note, @line, invoice, billed) {
        if meant is not none { return none }
        meant = Target { invoice: at, line }
      } else if @line.item.is_same(billed.item) or lists_line(note, invoice, billed) {
        hinted.push(Target { invoice: at, line })
      }
    }
  }

  if meant is none and hinted is [only] { only } else { meant }
}

fn lists_line(note: Bill, invoice: Bill, billed: Line) -> Bool {
  note.references.any(
    reference => reference.invoice == invoice.id and reference.lines.has(billed.id)
  )
}
