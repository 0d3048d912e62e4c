// Follows an order from the records to the list.
import ./batch
import ./fields { Unreadable }
import ./files { Source }
import ./records { BadRecord }
import ./rules
import ./samples { Row, also_called, cancellation, credit_note, days, delivered, invoice, valid }
import ./ubl

fn sources(texts: [Text]) -> List<Source> {
  List.filled_by(texts.size, at => Source {
    name: "{at}.xml",
    contents: :document(ubl.parse(texts[at])),
  })
}

// What becomes of each draft, in the list's order.
fn listed(filed: [Text], drafts: [Text]) -> List<Text> {
  supplied = rules.parse(samples.euro_rules)
  var (desk, _) = records.open_books(sources(filed), supplied)
  batch.review(edit desk, sources(drafts), supplied)
    .map(verdict => verdict.hold?.text() else "sent")
}

fn hour(id: Str, extra: Str = "") -> Text { invoice(id, [Row { hours: 1 }], extra: extra) }

fn outside(day: Int, line: Str = "1") -> Text {
  "line {line} period: 2027-01-{day.zero_pad(2)} is outside the dates of order PO-1"
}

fn dated(periods: Str) -> Text {
  order = samples.order("PO-1", [Row {}], extra: valid(20, 25) + valid(5, 9) + valid(10, 15))
  listed([order], [hour("I1", periods)])[0]
}

test dated {
  days(5, 15) + days(20, 25) => "sent"
  ""                         => "sent"
  days(4, 5)                 => outside(4)
  days(25, 26)               => outside(26)
  days(5, 25)                => outside(16)
  days(28, 29) + days(2, 6)  => outside(2)
  delivered(17)              => outside(17)
}

test "an order's period needs both of its dates" {
  half = each(
    valid(5, 9).replace("StartDate", "Other"),
    valid(5, 9).replace("EndDate", "Other"),
    valid(5, 9).replace("2027-01-05", ""),
  )
  expect listed([samples.order("PO-1", [Row {}], extra: half)], [hour("I1", days(1, 31))])
    == ["sent"]
}

test "an order's dates that make no sense are unreadable" {
  source = samples.order("PO-1", [Row {}], extra: each(valid(9, 5), valid(5, 32)))
  expect ubl.parse(source) fails Unreadable { .. }
}

test "dates are checked after every line's terms, and ahead of repeats" {
  filed = [samples.order("PO-1", [Row {}], extra: valid(5, 9)), hour("I1", days(1, 9))]
  early = Row { id: "2", hours: 1, extra: days(4, 4) }
  expect listed(filed, [
    invoice("I2", [early, Row { rate: 90 }]),
    invoice("I3", [Row { hours: 1, extra: days(5, 5) }, early]),
  ]) == ["line 1 price: is 90.00, but order line 1 says 100.00", outside(4, "2")]
}

test "free work and credits can be outside the order's dates" {
  filed = [samples.order("PO-1", [Row {}], extra: valid(5, 9)), hour("I1", days(1, 1))]
  early = Row { hours: 1, extra: days(1, 1) }
  drafts = [credit_note("C1", "I1", [early]), invoice("I2", [Row { ..early, discount: 100 }])]
  expect listed(filed, drafts) == ["sent", "sent"]
}

// An order that leaves its value to be worked out from its lines.
fn order_of(rows: [Row], extra: Str = "") -> Text {
  samples.order("PO-1", rows, extra: extra).replace("AnticipatedMonetaryTotal", "Other")
}

test "a cancelled order can be credited, but not billed" {
  filed = [cancellation(), order_of([Row {}]), invoice("I1", [Row { hours: 5 }]), cancellation()]
  expect listed(filed, [credit_note("C1", "I1", [Row { hours: 2 }]), hour("I2")])
    == ["sent", "order PO-1: is cancelled"]
}

fn for_bolt(source: Str) -> Text { source.replace("Acme", "Bolt") }

test "a client alters only its own order" {
  filed = [order_of([Row {}]), for_bolt(order_of([Row {}])), for_bolt(cancellation())]
  expect listed(filed, [hour("I1"), for_bolt(hour("I2"))]) == ["sent", "order PO-1: is cancelled"]
}

test "the run stops unless the client fits exactly one order with that number" {
  filed = [order_of([Row {}]), for_bolt(order_of([Row {}]))]
  source = cancellation()
  (misfit, problem) = each(
    (source.replace("Acme", "Cog"), "is another client's"),
    (also_called(source, "Bolt"), "fits more than one order in the records"),
  )
  outcome = listed(filed + [misfit], []).join("") catch BadRecord(e) { "{e.file}: {e.problem}" }
  expect outcome == "2.xml: order PO-1: {problem}"
}
