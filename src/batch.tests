// Compares whole runs with the model in model.tests.
import random
import time { Date }
import ./documents { LinePosition, Order }
import ./ledger { OrderLineRef }
import ./model { Credit, Invoice, Line, Model, Ordered, Refusal, rates }
import ./records
import ./samples { Row, dated, for_client, in_unit }
import ./ubl

// There are few of everything, so that documents often meet.
type Pick = Int where 0 <= it <= 1
type Halves = Int where -4 <= it <= 8
type Hours = Int where -2 <= it <= 8
type Day = Int where 1 <= it <= 16

table Off | percent: Int {
  nothing | 0
  tenth   | 10
  half    | 50
}

data Work { item: Pick, halves: Halves, off: Off, first_day: Day, more_days: Pick }

// How a credit note's line is priced. `rest` credits all that's left, as one unit.
type Terms = as_billed | less(Off) | correction | rest

data Refund { is_for_next_invoice: Bool, line: u8, halves: Halves, terms: Terms, day: Pick? }

// A credit note's discount on the whole document. `rest` leaves nothing of the invoice's total.
type Discount = as_billed | less(Off) | everything | rest

type Works = List<Work> where 1 <= it.size <= 3
type Refunds = List<Refund> where 1 <= it.size <= 3

data Job { client: Pick, order: Pick, works: Works, off: Off }

type Fate = applied | after_gap | contradictory | cancellation
type Thousands = Int where 0 <= it <= 30

// A change to one line. `valid_from` gives the order 10 days.
data Amendment {
  client: Pick,
  order: Pick,
  fate: Fate,
  item: Pick,
  hours: Hours,
  is_dearer: Bool,
  is_closed: Bool,
  value: Thousands?,
  valid_from: Day?,
}

// The whole order again, with the same hours of each item. Its lines are numbered from `first_id`.
data Reissue {
  client: Pick,
  order: Pick,
  hours: Hours,
  is_dearer: Bool,
  left_out: Pick?,
  first_id: Pick,
  is_reversed: Bool,
  value: Thousands?,
  valid_from: Day?,
}

// A `record` is an invoice that went out unchecked.
type Step =
  | amend(Amendment)
  | resend(Reissue)
  | record(Job)
  | bill(Job)
  | credit(invoice: u8, refunds: Refunds, discount: Discount)

type Steps = List<Step> where it.size <= 6
type Runs = List<Steps> where it.size <= 4

// Both use the same order numbers.
const clients: List<Text> = ["Client 0", "Client 1"]

fn row_for(at: Int, line: Line, extra: Str = "") -> Row {
  period = if line.days.first() is some(first) {
    samples.days(first, first + line.days.size - 1)
  } else {
    ""
  }

  Row {
    id: "{at}",
    item: "Item {line.item}",
    hours: 0,
    halves: line.halves,
    rate: line.rate,
    discount: line.gross() - line.amount(),
    extra: period + extra,
  }
}

// These two return none where the order would have both versions and changes, which stops the run.
fn amend(edit desk: Model, amendment: Amendment) -> Text? {
  Amendment { client, fate, item, is_closed, valid_from, .. } = amendment
  id = "PO-{amendment.order}"
  edit order = desk.orders[client][amendment.order]
  if fate is :cancellation {
    order.is_cancelled = true
    return for_client(samples.cancellation(id), clients[client])
  }

  if order.times_resent > 0 { return none }

  halves = 2 * amendment.hours
  rate = rates[item] + if amendment.is_dearer { 1000 } else { 0 }
  value = amendment.value.map(thousands => 1000 * thousands)
  days = valid_from.map(first => List.filled_by(10, later => first + later)) else []
  order.last_sequence += if fate is :after_gap { 2 } else { 1 }
  order.change(item, Ordered { halves, rate, is_closed }, value, days, is_sound: fate is :applied)

  row = row_for(
    item,
    Line { item, halves, rate },
    samples.status(if is_closed { "2" } else { "3" }),
  )
  totals = value.map(samples.worth) else ""
  dates = valid_from.map(first => samples.valid(first, first + 9)) else ""
  text = for_client(samples.change(order.last_sequence, [row], totals + dates, id), clients[client])
  if fate is :contradictory { in_unit(text, "DAY") } else { text }
}

fn resend(edit desk: Model, reissue: Reissue) -> Text? {
  Reissue { client, left_out, valid_from, .. } = reissue
  edit order = desk.orders[client][reissue.order]
  if order.last_sequence > 0 { return none }

  lines = [0, 1].map(item => Ordered {
    halves: 2 * reissue.hours,
    rate: rates[item] + if reissue.is_dearer { 1000 } else { 0 },
    is_left_out: left_out == item,
  })

  value = reissue.value.map(thousands => 1000 * thousands)
  days = valid_from.map(first => List.filled_by(10, later => first + later)) else []
  order.resend(lines, value, days)

  var rows = List<Row>()
  for item in if reissue.is_reversed { [1, 0] } else { [0, 1] } {
    Ordered { halves, rate, is_left_out, .. } = lines[item]
    if not is_left_out {
      rows.push(row_for(reissue.first_id + rows.size, Line { item, halves, rate }))
    }
  }

  totals = value.map(samples.worth) else ""
  dates = valid_from.map(first => samples.valid(first, first + 9)) else ""
  text = dated(
    samples.order_of(rows, totals + dates, "PO-{reissue.order}"),
    "{2027 + order.times_resent}-02-01",
  )
  for_client(text, clients[client])
}

// These two return the document, and the model's reason to hold it.
fn bill(edit desk: Model, id: Str, job: Job, is_draft: Bool) -> (Text, Refusal?) {
  Job { client, order, works, off } = job
  lines = works.map(work => Line {
    item: work.item,
    halves: work.halves,
    rate: desk.orders[client][order].lines[work.item].rate,
    percent_off: work.off.percent,
    days: List.filled_by(work.more_days + 1, later => work.first_day + later),
  })

  gross = lines.sum(line => line.amount())
  invoice = Invoice(id, client, order, lines, if gross > 0 { off.percent } else { 0 })
  rows = List.filled_by(lines.size, at => row_for(at, lines[at]))
  text = samples.invoice(id, rows, "PO-{order}", gross - invoice.total)
  (
    for_client(text, clients[client]),
    if is_draft { desk.bill(invoice) } else { desk.record(invoice) },
  )
}

fn credit(
  edit desk: Model,
  id: Str,
  chosen: Int,
  refunds: [Refund],
  discount: Discount,
) -> (Text, Refusal?) {
  credits = refunds.map(refund => credit_for(desk, chosen, refund))
  rows = List.filled_by(credits.size, at => {
    Credit { invoice, at: line_at, line } = credits[at]
    row_for(at, line, samples.crediting(desk.invoices[invoice].id, "{line_at}"))
  })

  first = desk.invoices[chosen]
  credited = credits.sum(credit => credit.line.amount())
  off = match discount {
    :as_billed => credited * first.percent_off / 100
    :less(share) => credited * share.percent / 100
    :everything => credited
    :rest => credited - first.total
  }

  text = for_client(samples.credit_note(id, first.id, rows, off), clients[first.client])
  (text, desk.credit(first.client, credits, off))
}

fn credit_for(desk: Model, chosen: Int, refund: Refund) -> Credit {
  invoice = if refund.is_for_next_invoice { (chosen + 1) % desk.invoices.size } else { chosen }
  at = Int(refund.line) % desk.invoices[invoice].lines.size
  open = desk.invoices[invoice].lines[at]
  days: List<Int> = if refund.day is some(day) {
    [open.line.days[day % open.line.days.size]]
  } else {
    []
  }

  billed = Line { ..open.line, halves: refund.halves, days }
  line = match refund.terms {
    :as_billed => billed
    :less(off) => Line { ..billed, percent_off: off.percent }
    :correction => Line { ..billed, rate: 200, percent_off: 0 }
    :rest => Line { ..billed, halves: 2, rate: open.amount, percent_off: 0 }
  }

  Credit { invoice, at, line }
}

fn source(name: Str, text: Str) -> Source { Source { name, contents: :document(ubl.parse(text)) } }

fn line_for(order: Order, item: Int) -> LinePosition {
  name = "Item {item}"
  if order.lines.find_where(line => line.item.name == name) is some(at) { return :current(at) }
  at = order.left_out.find_where(line => line.item.name == name)
  :left_out(at else panic("the first version has every item"))
}

fn expect_same_balances(books: Books, desk: Model) {
  for position, order in books.orders {
    client = if order.client.identifiers[0].key == "client 0" { 0 } else { 1 }
    number = if order.id == "PO-0" { 0 } else { 1 }
    expect "{books.ledger.used(:total(position))}" == "{desk.total_used(client, number)}"
    for item in 0..rates.size {
      lines = desk.lines_on(client, number, item)
      at = OrderLineRef { order: position, line: line_for(order, item) }
      expect "{books.ledger.used(:amount(at))}" == "{lines.sum(open => open.amount)}"
      expect "{books.ledger.used(:quantity(at))}" == "{F64(lines.sum(open => open.halves)) / 2.0}"
    }
  }

  for invoice in desk.invoices {
    billed = books.invoices.first_where(billed => billed.invoice.id == invoice.id)
      else panic("it was sent")
    for at, open in invoice.lines {
      days = billed.services[at].days.flat_map(
        period => List.filled_by(
          period.last - period.first + 1,
          later => Int(Date.from_day_number(period.first + later).day),
        )
      )
      expect days == open.days
    }
  }
}

fn kind_of(step: Step, desk: Model) -> Text {
  :credit(_, refunds, _) = step else return "invoice"
  named = Set.of(refunds.map(refund => refund.is_for_next_invoice))
  if min(named.size, desk.invoices.size) == 2 { "note for two" } else { "note" }
}

// Returns each draft's kind, and the model's reason to hold it. With `backdates`, each run has one
// draft, dated ahead of all the others. The model knows no dates, so it forgets one that's held for
// its date, but any other has to count the same from the records.
fn compare_with_model(runs: [Steps], backdates: Bool = false) -> List<(Text, Refusal?)> {
  supplied = rules.parse(samples.euro_rules)
  ordered = [0, 1].map(item => row_for(item, Line {
    item,
    halves: model.ordered_halves,
    rate: rates[item],
  }))

  var filed = List<Source>(), desk = Model {}, seen = List<(Text, Refusal?)>()
  for client in 0..2 {
    for id in ["PO-0", "PO-1"] {
      filed.push(
        source(id, for_client(samples.order(id, ordered, model.order_discount), clients[client]))
      )
    }
  }

  for run, steps in runs {
    var drafts = List<Source>(), expected = List<(Text, Bool)>()
    before = copy desk
    year = if backdates { 2027 - run } else { 2027 }
    for at, step in steps.sorted_by(
      step => (step is :bill(_) | :credit(_, _, _), step is :bill(_))
    ) {
      id = "{run}-{at}"
      (text, refusal) = match step {
        :amend(amendment) => {
          if amend(edit desk, amendment) is some(news) { filed.push(source(id, news)) }
          continue
        }
        :resend(reissue) => {
          if resend(edit desk, reissue) is some(news) { filed.push(source(id, news)) }
          continue
        }
        :record(job) => {
          (sent, misfit) = bill(edit desk, id, job, is_draft: false)
          if misfit is none { filed.push(source(id, sent)) }
          continue
        }
        :bill(job) => bill(edit desk, id, job, is_draft: true)
        :credit(invoice, refunds, discount) => {
          if desk.invoices.is_empty() { continue }
          credit(edit desk, id, Int(invoice) % desk.invoices.size, refunds, discount)
        }
      }

      drafts.push(source(id, dated(text, "{year}-02-01")))
      expected.push((id, refusal is none))
      seen.push((kind_of(step, desk), refusal))
      expect desk.invoices.all(invoice => invoice.is_fair())
    }

    // The order of the files mustn't matter.
    var (books, _) = records.open_books(filed.reversed(), supplied)
    verdicts = review(edit books, drafts.reversed(), supplied)
    if backdates and verdicts.first()?.hold?.figure == "date" {
      desk = before
      continue
    }

    expect verdicts.map(verdict => (verdict.file, verdict.hold is none)) == expected
    expect_same_balances(books, desk)

    // What's been sent counts the same from the records.
    for at, draft in drafts {
      if expected[at].1 { filed.push(draft) }
    }

    (reopened, warnings) = records.open_books(filed.reversed(), supplied)
    expect warnings.size == desk.lines_lost()
    expect warnings.all(warning => warning.ends_with("but the latest version leaves it out"))
    expect_same_balances(reopened, desk)
  }

  seen
}

test "runs agree with a model, as what's sent moves into the records" (runs: Runs) {
  _ = compare_with_model(runs)
}

// Generated steps are mostly held. These lean toward ordinary bills, so that runs get further.
// Negative lines are likelier in a record, since a draft is often held for one.
fn likely_bill(edit rng: random.Rng) -> Step {
  is_record = rng.chance(0.25)
  works = List.filled_by(1 + rng.below(3), _ => Work {
    item: rng.below(2),
    halves: if rng.chance(if is_record { 0.6 } else { 0.3 }) {
      -rng.below(5)
    } else {
      1 + rng.below(6)
    },
    off: likely_off(edit rng),
    first_day: 1 + rng.below(16),
    more_days: rng.below(2),
  })

  job = Job { client: rng.below(4) / 3, order: rng.below(4) / 3, works, off: likely_off(edit rng) }
  if is_record { :record(job) } else { :bill(job) }
}

fn likely_credit(edit rng: random.Rng) -> Step {
  is_cancellation = rng.chance(0.3)
  refunds = List.filled_by(1 + rng.below(3), _ => Refund {
    is_for_next_invoice: rng.chance(0.15),
    line: u8(rng.below(6)),
    halves: if rng.chance(0.2) { -rng.below(3) } else { 1 + rng.below(3) },
    terms: match if is_cancellation { 0 } else { rng.below(6) } {
      0 => :rest
      1 => :correction
      2 => :less(likely_off(edit rng))
      else => :as_billed
    },
    day: if rng.chance(0.4) { rng.below(2) } else { none },
  })

  discount: Discount = match rng.below(10) {
    0 => :rest
    1 => :everything
    2..=5 => :less(likely_off(edit rng))
    else => :as_billed
  }

  :credit(u8(rng.below(256)), refunds, discount)
}

fn likely_off(edit rng: random.Rng) -> Off {
  if rng.chance(0.6) { :nothing } else { Off.all[1 + rng.below(2)] }
}

fn plain_job(halves: Halves, first_day: Day) -> Job {
  work = Work { item: 0, halves, off: :nothing, first_day, more_days: 1 }
  Job { client: 0, order: 0, works: [work], off: :nothing }
}

// Runs that chance seldom finds. One bills around a day that was freed, and the other credits a
// negative record after its room has been used.
fn opening(edit rng: random.Rng) -> List<Steps> {
  refund = Refund { is_for_next_invoice: false, line: 0, halves: 1, terms: :as_billed, day: none }
  if rng.chance(0.5) {
    return [
      [:bill(plain_job(4, 2))],
      [
        :credit(0, [Refund { ..refund, day: rng.below(2) }], :as_billed),
        :bill(plain_job(1, 1 + rng.below(4))),
      ],
    ]
  }

  [
    [:record(plain_job(-2, 1)), :bill(plain_job(6, 1)), :bill(plain_job(1 + rng.below(4), 3))],
    [:credit(0, [Refund { ..refund, halves: -1 - rng.below(2) }], :as_billed)],
  ]
}

fn likely_runs(edit rng: random.Rng) -> List<Steps> {
  first: List<Steps> = if rng.chance(0.3) { opening(edit rng) } else { [] }
  first + List.filled_by(8, _ => List.filled_by(6, _ => if rng.chance(0.5) {
    likely_bill(edit rng)
  } else {
    likely_credit(edit rng)
  }))
}

fn amended_runs(edit rng: random.Rng) -> List<Steps> {
  var runs = List<Steps>()
  for steps in likely_runs(edit rng) {
    runs.push(steps)
    runs.push([
      :amend(Amendment {
        client: rng.below(4) / 3,
        order: rng.below(4) / 3,
        fate: if rng.chance(0.85) { :applied } else { Fate.all[1 + rng.below(3)] },
        item: rng.below(2),
        hours: rng.below(11) - 2,
        is_dearer: rng.chance(0.3),
        is_closed: rng.chance(0.2),
        value: if rng.chance(0.4) { rng.below(31) } else { none },
        valid_from: if rng.chance(0.2) { 1 + rng.below(8) } else { none },
      }),
    ])
  }

  runs
}

fn resent_runs(edit rng: random.Rng) -> List<Steps> {
  var runs = List<Steps>()
  for steps in likely_runs(edit rng) {
    runs.push(steps)
    runs.push([
      :resend(Reissue {
        client: rng.below(4) / 3,
        order: rng.below(4) / 3,
        hours: rng.below(11) - 2,
        is_dearer: rng.chance(0.3),
        left_out: if rng.chance(0.3) { rng.below(2) } else { none },
        first_id: rng.below(2),
        is_reversed: rng.chance(0.3),
        value: if rng.chance(0.4) { rng.below(31) } else { none },
        valid_from: if rng.chance(0.2) { 1 + rng.below(8) } else { none },
      }),
    ])
  }

  runs
}

test "longer runs agree with the model, and meet each of its reasons to hold" {
  set_time_limit(120s)
  var rng = random.new(1), seen = Set<(Text, Refusal?)>()
  for _ in 0..150 { seen.extend(compare_with_model(likely_runs(edit rng))) }
  for _ in 0..60 { seen.extend(compare_with_model(amended_runs(edit rng))) }
  for _ in 0..60 { seen.extend(compare_with_model(resent_runs(edit rng))) }

  for kind in ["invoice", "note", "note for two"] { expect seen.has((kind, none)) }
  for refusal in Refusal.all { expect seen.any(outcome => outcome.1 == refusal) }
  for limit in [Refusal.over_amount, :over_hours] { expect seen.has(("note", limit)) }
}

test "longer runs agree with the model, from any seed" (seed: u32) {
  var rng = random.new(seed)
  _ = compare_with_model(likely_runs(edit rng))
}

test "a backdated note that's sent counts the same from the records" (seed: u32) {
  var rng = random.new(seed)
  bills = List.filled_by(3, _ => likely_bill(edit rng))
  steps = bills + List.filled_by(20, _ => likely_credit(edit rng))
  runs: List<Steps> = steps.map(step => [step])
  _ = compare_with_model(runs, backdates: true)
}
