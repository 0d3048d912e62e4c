// Compares whole runs with a model that keeps one plain row for each line that's billed.
import ./records
import ./samples { Row }
import ./ubl

// There are few of everything, so that documents often meet.
type Pick = Int where 0 <= it <= 1
type Hours = Int where 1 <= it <= 4
type Day = Int where 1 <= it <= 8
data Work { item: Pick, hours: Hours, first_day: Day, more_days: Pick }

type Step =
  | bill(order: Pick, first: Work, second: Work?)
  | credit(row: u8, hours: Hours, names_a_day: Bool)

type Steps = List<Step> where it.size <= 6
type Runs = List<Steps> where it.size <= 4

data ModelRow {
  invoice: Text,
  order: Pick,
  item: Pick,
  hours: Int,
  first_day: Int,
  days: List<Int>,
}

data Model { rows: List<ModelRow> = [] }

// Each order allows 6 hours of each item, but its discount leaves money for only 10 in all.
fn Model.is_sound(self) -> Bool {
  @rows.all(row => {
    same_order = @rows.filter(other => other.order == row.order)
    same_order.sum(other => other.hours) <= 10
      and same_order.filter(other => other.item == row.item).sum(other => other.hours) <= 6
      and row.days.all(
        day => @rows.count(other => other.item == row.item and other.days.has(day)) == 1
      )
  })
}

fn row_for(item: Pick, hours: Int, extra: Str = "") -> Row {
  Row { id: "{item}", item: "Item {item}", hours, extra }
}

// These two return the draft, and whether to send it.
fn Model.bill(edit self, id: Str, order: Pick, works: [Work]) -> (Text, Bool) {
  var after = copy self, rows = List<Row>()
  for Work { item, hours, first_day, more_days } in works {
    days = List.filled_by(more_days + 1, later => first_day + later)
    after.rows.push(ModelRow { invoice: id, order, item, hours, first_day, days })
    rows.push(row_for(item, hours, samples.days(first_day, first_day + more_days)))
  }

  is_sent = after.is_sound()
  if is_sent { self = after }
  (samples.invoice(id, rows, "PO-{order}"), is_sent)
}

fn ModelRow.credit(edit self, id: Str, hours: Int, names_a_day: Bool) -> (Text, Bool) {
  period = if names_a_day { samples.days(@first_day, @first_day) } else { "" }
  draft = samples.credit_note(id, @invoice, [row_for(@item, hours, period)])
  if hours > @hours { return (draft, false) }

  @hours -= hours
  if @hours == 0 { @days = [] }
  if names_a_day and @days.size == 2 { @days = [@first_day + 1] }
  (draft, true)
}

fn source(name: Str, text: Str) -> Source { Source { name, contents: :document(ubl.parse(text)) } }

test "runs agree with a model, as what's sent moves into the records" (runs: Runs) {
  ordered = [row_for(0, 6), row_for(1, 6)]
  var filed = ["PO-0", "PO-1"].map(id => source(id, samples.order(id, ordered, discount: 200)))
  var model = Model {}
  for run, steps in runs {
    var drafts = List<Source>(), expected = List<(Text, Bool)>()
    for at, step in steps.sorted_by(step => step is :bill(_, _, _)) {
      id = "{run}-{at}"
      (text, is_sent) = match step {
        :bill(order, first, none) => model.bill(id, order, [first])
        :bill(order, first, some(second)) =>
          model.bill(id, order, [first, Work { ..second, item: 1 - first.item }])
        :credit(row, hours, names_a_day) => {
          if model.rows.is_empty() { continue }
          chosen = Int(row) % model.rows.size
          model.rows[chosen].credit(id, hours, names_a_day)
        }
      }

      drafts.push(source(id, text))
      expected.push((id, is_sent))
    }

    // The order of the files mustn't matter.
    supplied = rules.parse(samples.euro_rules)
    var (desk, warnings) = records.open_books(filed.reversed(), supplied)
    verdicts = review(edit desk, drafts.reversed(), supplied)
    expect warnings.is_empty()
    expect verdicts.map(verdict => (verdict.file, verdict.hold is none)) == expected
    for at, draft in drafts {
      if expected[at].1 { filed.push(draft) }
    }
  }
}
