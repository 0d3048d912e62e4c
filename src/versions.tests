// Follows an order that's sent again from the records to the list.
import random
import ./batch
import ./records
import ./rules
import ./runs { hour, listed, outside, sources, stop_for }
import ./samples {
  Row, also_called, cancellation, change, credit_note, dated, days, for_client, for_order_line,
  in_unit, invoice, order_of, valid, with_item_id, without, worth,
}

// It's issued in January, ahead of the sample bills.
fn version(day: Int, rows: [Row], extra: Str = "") -> Text {
  dated(order_of(rows, extra), "2027-01-{day.zero_pad(2)}")
}

fn undated(rows: [Row]) -> Text {
  source = order_of(rows)
  each(
    without(source, ["IssueDate"]),
    dated(source, ""),
    dated(source, "2027-02-30"),
    dated(source, "2027-03-01</cbc:IssueDate><cbc:IssueDate>2027-03-02"),
  )
}

fn short(line: Str, needed: Int, left: Int, limit: Int) -> Text {
  "order PO-1 line {line} amount: needs {needed}.00, but {left}.00 of {limit}.00 is left"
}

const audit = Row { id: "2", item: "Audit" }

test "a later version's hours count, less what's been billed" {
  filed = [version(9, [Row { hours: 20 }]), version(1, [Row {}]), invoice("I1", [Row {}])]
  expect listed(filed, [invoice("I2", [Row {}]), hour("I3")]) == ["sent", short("1", 100, 0, 2000)]
}

test "a version can go back to an earlier one's terms, even for a draft that's older" {
  filed = [
    version(1, [Row {}]),
    dated(order_of([Row {}]), "2027-04-30"),
    version(9, [Row { hours: 30 }]),
  ]
  expect listed(filed, [invoice("I1", [Row { hours: 11 }]), invoice("I2", [Row {}])])
    == [short("1", 1100, 1000, 1000), "sent"]
}

test "an invoice meets the new price and dates, and a credit the billed price" {
  dearer = Row { hours: 1, rate: 110 }
  filed = [
    version(1, [Row { hours: 40 }], valid(1, 20)),
    version(15, [Row { hours: 40, rate: 110 }], valid(2, 30)),
    invoice("I1", [Row { hours: 5 }], extra: days(2, 10)),
  ]
  drafts = [
    credit_note("C1", "I1", [Row { hours: 1 }]),
    hour("I2", days(21, 30)),
    invoice("I3", [dearer], extra: days(21, 31)),
    invoice("I4", [dearer], extra: days(1, 1)),
    invoice("I5", [dearer], extra: days(21, 30)),
  ]
  expect listed(filed, drafts) == [
    "sent",
    "line 1 price: is 100.00, but order line 1 says 110.00",
    outside(31),
    outside(1),
    "sent",
  ]
}

test "a version takes no line, total or dates from an earlier one" {
  rows = [Row {}, Row { id: "3", item: "Training", hours: 5 }]
  filed = [version(1, [Row {}, audit], valid(1, 10) + worth(500)), version(20, rows)]
  drafts = [
    invoice("I1", [Row { item: "Audit", hours: 1, extra: for_order_line("2") }]),
    invoice("I2", [audit]),
    invoice("I3", rows, extra: days(11, 31)),
  ]
  expect listed(filed, drafts)
    == ["line 1: order PO-1 has no line 2", "line 2: order PO-1 has no line for Audit", "sent"]
}

test "a later version doesn't undo a cancellation, or touch another client's order" {
  filed = [
    version(10, [Row {}]),
    dated(cancellation(), "2027-01-15"),
    version(20, [Row { hours: 20 }]),
    for_client(version(1, [Row { hours: 5 }]), "Bolt"),
  ]
  drafts = [
    hour("I1"),
    for_client(invoice("I2", [Row { hours: 6 }]), "Bolt"),
    for_client(invoice("I3", [Row { hours: 5 }]), "Bolt"),
  ]
  expect listed(filed, drafts) == ["order PO-1: is cancelled", short("1", 600, 500, 500), "sent"]
}

fn differs(file: Int, from: Int) -> Text {
  "{file}.xml: {from}.xml has the same number, but differs"
}

test "two versions of one day stop the run, even if there's a later one" {
  rival = dated(order_of([Row { hours: 30 }]), each("2027-01-09", "2027-01-09+01:00"))
  expect stop_for([version(each(1, 20), [Row {}]), version(9, [Row { hours: 20 }]), rival])
    == differs(2, 1)
}

test "a version without a valid date stops the run, even if it has a dated copy" {
  rows = [Row { hours: 20 }]
  expect stop_for([version(1, [Row {}]), undated(rows)]) == differs(1, 0)
  expect stop_for([version(9, rows), undated(rows), version(1, [Row {}])]) == differs(2, 1)
}

test "versions stop the run if their own order has any change" {
  filed = [
    version(1, [Row {}]),
    version(9, [Row { hours: 20 }]),
    for_client(order_of([Row {}]), "Bolt"),
  ]
  news = change(each(1, 2), [Row { hours: 15 }])
  expect stop_for(filed + [news, cancellation()]) == differs(1, 0)
  expect stop_for(filed + [for_client(news, "Bolt")]) is none
}

test "copies of an order need no date, and it can still be changed" {
  filed = [undated([Row {}]), change(1, [Row { hours: 15 }])]
  copies: List<Text> = each([], [version(1, [Row {}]), version(9, [Row {}])])
  expect listed(filed + copies, [invoice("I1", [Row { hours: 16 }])])
    == [short("1", 1600, 1500, 1500)]
}

test "an order is known by every version's names, in any order of the files" {
  var filed: List<Text> = [
    version(1, [Row {}]),
    also_called(version(2, [Row { hours: 15 }]), "Bolt"),
    for_client(version(3, [Row { hours: 20 }]), "Bolt"),
  ]
  filed.swap(0, each(0..3))
  filed.swap(1, each(1..3))
  drafts = [for_client(invoice("I2", [Row { hours: 11 }]), "Bolt")]
  expect listed(filed + [invoice("I1", [Row {}])], drafts) == [short("1", 1100, 1000, 2000)]
  expect listed(filed + [cancellation()], drafts) == ["order PO-1: is cancelled"]
}

fn on_line(id: Str, row: Row = Row {}) -> Row { Row { ..row, extra: for_order_line(id) } }

fn warnings_for(filed: [Text]) -> List<Text> { records.open_books(sources(filed), []).1 }

// Four hours of advice have been billed on line 1. Returns the lines of `rows` that they count on.
fn billed_on(rows: [Row]) -> Text {
  filed = [
    version(1, [Row {}, audit]),
    version(9, rows, worth(9000)),
    dated(
      invoice("I1", [on_line(each("", "1"), Row { hours: 4 })]),
      each("2026-12-31", "2027-01-05", "2027-02-01"),
    ),
  ]
  warnings: List<Text> = if rows == [audit] { [was_billed("1", "leaves it out")] } else { [] }
  expect warnings_for(filed) == warnings
  rows
    .filter(row => listed(filed, [invoice("I2", [on_line(row.id, row)])]) != ["sent"])
    .map(row => row.id)
    .join(" ")
}

test "what's been billed follows its line into a later version" {
  dearer = Row { id: "3", rate: 110 }
  (rows, expected): (List<Row>, Text) = each(
    ([dearer, Row {}, audit], "1"),
    ([Row { item: "Counsel" }, audit], "1"),
    ([dearer, audit], "3"),
    ([dearer, Row { id: "4" }, audit], "4"),
    ([Row { ..audit, id: "1" }, Row { id: "2" }], "2"),
    ([Row { item: "Training" }, audit, dearer], "3"),
    ([audit], ""),
  )
  expect billed_on(rows) == expected
}

test "what's been billed follows its rate, unless it named its number after that was reused" {
  (named, date) = (each("", "1"), each("2026-12-31", "2027-01-05", "2027-02-01"))
  rows = [Row { rate: 110 }, Row { id: "3" }, audit]
  filed = [
    version(1, [Row {}, audit]),
    version(9, rows, worth(9000)),
    dated(invoice("I0", [on_line(named, Row { hours: 4 })]), date),
  ]
  expected: List<Text> = if named == "1" and date == "2027-02-01" {
    [short("1", 1100, 700, 1100), "sent", "sent"]
  } else {
    ["sent", "sent", short("3", 1000, 600, 1000)]
  }

  expect warnings_for(filed) == []
  expect listed(filed, rows.map(row => invoice("I{row.id}", [on_line(row.id, row)]))) == expected
}

test "a used-up line stays used up when a version adds a line above it" {
  senior = Row { id: "2", rate: 150 }
  junior = Row { id: "3", hours: 40 }
  filed = [
    version(1, [Row { ..senior, id: "1" }, Row { ..junior, id: "2" }]),
    dated(invoice("I1", [on_line("1", senior)]), "2027-01-05"),
    version(9, [Row { item: "Workshop", hours: 1, rate: 500 }, senior, junior]),
  ]
  drafts = [senior, junior].map(row => invoice("I{row.id}", [on_line(row.id, row)]))
  expect listed(filed, drafts) == [short("2", 1500, 0, 1500), "sent"]
}

test "the number decides between lines for one item where the price doesn't" {
  (other, rows, left): (Int, List<Row>, Int) = each(
    (100, [Row { id: "2", hours: 20 }, Row {}], 0),
    (150, [Row { id: "2", rate: 160 }, Row { rate: 110 }], 100),
  )
  filed = [
    version(1, [Row {}, Row { id: "2", rate: other }]),
    dated(invoice("I1", [on_line("1")]), "2027-01-05"),
    version(9, rows),
  ]
  expect listed(filed, [invoice("I2", [on_line("1", Row { ..rows[1], hours: 1 })])])
    == [short("1", rows[1].rate, left, rows[1].amount())]
}

fn was_billed(line: Str, fate: Str) -> Text {
  "order PO-1 line {line}: was billed, but the latest version {fate}"
}

test "a billed line that's both reworded and renumbered gets a warning" {
  annual = Row { id: "20", item: "Annual audit" }
  filed = [
    version(1, [Row {}, audit]),
    dated(invoice("I1", [on_line("2", audit)]), "2027-01-05"),
    version(9, [Row { id: "10" }, annual]),
  ]
  expect listed(filed, [invoice("I2", [on_line("20", annual)])]) == ["sent"]
  expect warnings_for(filed) == [was_billed("2", "leaves it out")]
}

test "a billed line that goes from days to hours gets a warning" {
  filed = [
    in_unit(version(1, [Row { rate: 800 }]), "DAY"),
    in_unit(dated(invoice("I1", [Row { rate: 800 }]), "2027-01-05"), "DAY"),
    version(9, [Row { hours: 80, rate: 120 }]),
  ]
  drafts = [
    invoice("I2", [Row { hours: 13, rate: 120 }]),
    invoice("I3", [Row { hours: 1, rate: 120 }]),
  ]
  expect listed(filed, drafts) == ["sent", short("1", 120, 40, 9600)]
  expect warnings_for(filed) == [was_billed("1", "changes its unit")]
}

test "a reworded line goes by the numbers of its invoice's day" {
  (date, expected): (Text, List<Text>) = each(
    ("2027-01-08", [short("2", 100, 0, 1000), "sent"]),
    ("2027-01-09", ["sent", short("1", 1000, 0, 1000)]),
  )
  filed = [
    version(1, [Row {}, audit]),
    version(9, [Row { ..audit, id: "1" }, Row { id: "2" }]),
    dated(invoice("I1", [on_line("1", Row { item: "January's work" })]), date),
  ]
  expect listed(filed, [hour("I2"), invoice("I3", [audit])]) == expected
}

test "what's billed on a line that's left out uses up the total, and no other line" {
  dearer = Row { id: "2", rate: 110 }
  filed = [
    version(1, [Row {}]),
    version(9, [Row {}, dearer]),
    version(20, [dearer]),
    dated(invoice("I1", [on_line(each("", "1"), Row { hours: 4 })]), "2027-01-05"),
  ]
  expect warnings_for(filed) == [was_billed("1", "leaves it out")]
  expect listed(filed, [invoice("I2", [dearer])])
    == ["order PO-1 total: needs 1100.00, but 700.00 of 1100.00 is left"]
}

test "a credit for a line that's left out makes room in the total, but not for its old work" {
  filed = [
    version(1, [Row {}, audit]),
    dated(invoice("I1", [on_line("1", Row { hours: 6 })]), "2027-01-05"),
    version(9, [Row { ..audit, id: "1" }]),
  ]
  drafts = [
    credit_note("C1", "I1", [Row { hours: 2 }]),
    invoice("I2", [on_line("1", Row { hours: 1 })]),
    invoice("I3", [on_line("1", Row { ..audit, hours: 7 })]),
    invoice("I4", [on_line("1", Row { ..audit, hours: 6 })]),
  ]
  expect warnings_for(filed) == [was_billed("1", "leaves it out")]
  expect listed(filed, drafts) == [
    "sent",
    "line 1: fits another line in an earlier version of order PO-1",
    "order PO-1 total: needs 700.00, but 600.00 of 1000.00 is left",
    "sent",
  ]
}

test "a line that comes back has what was billed on it" {
  id = each("1", "3")
  filed = [
    version(1, [Row {}, audit]),
    version(9, [audit]),
    version(20, [audit, Row { id }]),
    invoice("I1", [on_line("1")]),
  ]
  expect listed(filed, [hour("I2")]) == [short(id, 100, 0, 1000)]
}

test "a line that's left out can be credited, but not to below zero" {
  filed = [
    version(1, [Row {}, audit]),
    version(9, [Row {}]),
    invoice("I1", [Row {}, audit]),
    invoice("I2", [Row { ..audit, hours: -6 }]),
  ]
  drafts = [5, 4].map(hours => credit_note("C{9 - hours}", "I1", [Row { ..audit, hours }]))
  expect listed(filed, drafts)
    == ["order PO-1 line 2 amount: gives back 500.00, but 400.00 is billed", "sent"]
}

test "a sent line that fits no line of any version still gets its warning" {
  audits = ["2", "3"].map(id => Row { id, item: "Audit" })
  filed = [version(1, [Row {}]), version(9, audits), invoice("I1", [Row { item: "Audit" }])]
  expect warnings_for(filed) == [
    "2.xml: line 1: order PO-1 has several lines for Audit, so it counts only against the order's total",
  ]
}

test "a line's money keeps counting under another unit or item number" {
  filed = [
    with_item_id(version(1, [Row { hours: 80 }]), "ANN"),
    in_unit(with_item_id(version(9, [Row { rate: 800 }]), "BEN"), "DAY"),
    with_item_id(invoice("I1", [Row { hours: 40 }]), "ANN"),
  ]
  drafts = [6, 5].map(hours => invoice("I{9 - hours}", [Row { hours, rate: 800 }]))
  expect listed(filed, drafts.map(draft => in_unit(draft, "DAY")))
    == [short("1", 4800, 4000, 8000), "sent"]
}

test "a sent quantity keeps counting when a version gives its order line a unit" {
  filed = [
    in_unit(version(1, [Row {}]), ""),
    version(9, [Row {}]),
    in_unit(invoice("I1", [Row { hours: 8, rate: 10 }]), "DAY"),
  ]
  expect listed(filed, [invoice("I2", [Row { hours: 3 }])])
    == ["order PO-1 line 1 quantity: needs 3, but 2 of 10 is left"]
}

test "a draft is held if it would count on another line once it's filed" {
  held = "line 1: fits another line in an earlier version of order PO-1"
  (item, date, expected): (Text, Text, Text) = each(
    ("Advice", "2027-01-08", held),
    ("Advice", "2027-01-09", held),
    ("January's work", "2027-01-08", held),
    ("January's work", "2027-01-09", "sent"),
    ("Audit", "2027-01-08", "sent"),
  )
  moved: List<Row> = each([], [Row { id: "2", rate: 110 }])
  filed = [version(1, [Row {}, audit]), version(9, [Row { ..audit, id: "1" }] + moved)]
  expect listed(filed, [dated(invoice("I1", [on_line("1", Row { item })]), date)]) == [expected]
}

test "a credit may give a renumbered line's old number or its new one, but no other" {
  filed = [
    version(1, [Row {}, audit]),
    version(9, [Row { id: "3" }, audit]),
    invoice("I1", [Row {}]),
  ]
  note = credit_note("C1", "I1", [on_line(each("1", "3"))])
  again = invoice("I2", [Row {}])
  expect listed(filed, [note, again]) == ["sent", "sent"]
  expect listed(filed + [note], [again]) == ["sent"]

  misfit = on_line("2", Row { id: "2", hours: each(1, -1) })
  expect listed(filed, [credit_note("C1", "I1", [Row { hours: 5 }, misfit])])
    == ["line 2: matches no invoice line"]
}

test "leaving a line out doesn't let a note for another line free it" {
  work = Row { hours: 1, extra: days(4, 4) }
  filed = [
    version(1, [Row {}, audit]),
    version(9, [audit]),
    invoice("I1", [work]),
    credit_note("C1", "I1", [on_line("2", work)]),
    samples.order("PO-2", [Row {}]),
  ]
  expect listed(filed, [invoice("I2", [work], "PO-2")])
    == ["line 1 period: 2027-01-04 is already billed on invoice I1 line 1"]
}

test "a version that adds a line doesn't settle which line a sent note credits" {
  unordered = Row { ..audit, hours: 1 }
  named = Row { ..unordered, id: "1", extra: days(4, 4) + for_order_line("1") }
  filed = [
    version(1, [Row {}]),
    version(9, [Row {}, audit]),
    invoice("I1", [named, unordered]),
    credit_note("C1", "I1", [named]),
  ]
  expect listed(filed, [invoice("I2", [named])])
    == ["line 1 period: 2027-01-04 is already billed on invoice I1 line 1"]
}

test "a line that a change or a version adds takes what was billed, and credits that name it" {
  filed = [
    version(1, [Row {}]),
    invoice("I1", [Row { item: "Audit" }]),
    each(change(1, [audit]), dated(order_of([Row {}, audit]), "2027-03-01")),
  ]
  credit = Row { item: "Audit", hours: 4 }
  drafts = [
    credit_note("C1", "I1", [on_line("1", credit)]),
    credit_note("C2", "I1", [on_line("2", credit)]),
    invoice("I2", [Row { ..audit, hours: 5 }]),
  ]
  expect listed(filed, drafts)
    == ["line 1: matches no invoice line", "sent", short("2", 500, 400, 1000)]
}

// Lines with few enough numbers and items that versions often reuse them for other work.
fn random_lines(edit rng: random.Rng) -> List<Row> {
  first = rng.below(3)
  List.filled_by(1 + rng.below(3), at => Row {
    id: "{first + at}",
    item: "Item {rng.below(3)}",
    hours: 1 + rng.below(4),
    rate: 100 + 10 * rng.below(2),
  })
}

test "a draft that's sent counts the same once it's filed, in any order of the files" (seed: u32) {
  var rng = random.new(seed), filed = List<Text>()
  for day in 1..=4 {
    rows = random_lines(edit rng)
    filed.push(version(2 * day, rows, worth(9000)))
    drafts = List.filled_by(4, n => {
      row = rows[rng.below(rows.size)]
      item: Text = if rng.chance(0.3) { "Item {rng.below(4)}" } else { row.item }
      line = on_line(if rng.chance(0.6) { row.id } else { "" }, Row { ..row, item, hours: 1 })
      dated(invoice("I{day}{n}", [line]), "2027-01-0{1 + rng.below(9)}")
    })

    supplied = rules.parse(samples.euro_rules)
    var (desk, _) = records.open_books(sources(filed), supplied)
    verdicts = batch.review(edit desk, sources(drafts), supplied)
    for at, draft in drafts {
      if verdicts.any(verdict => verdict.file == "{at}.xml" and verdict.hold is none) {
        filed.push(draft)
      }
    }

    rng.shuffle(edit filed)
    (reopened, warnings) = records.open_books(sources(filed), supplied)
    order = desk.orders[0]
    lost = Set.of(desk.invoices.filter_map(billed => billed.services[0].order_line?.line))
      .filter_map(at => if at is :left_out(index) { some(order.left_out[index].id) } else { none })
    expect warnings.sorted() == lost.map(id => was_billed(id, "leaves it out")).sorted()
    expect reopened.orders == desk.orders
    expect reopened.invoices.sorted_by(billed => billed.invoice.rank())
      == desk.invoices.sorted_by(billed => billed.invoice.rank())
  }
}

test "each item and rate keeps its billed hours, however lines are added and moved" (seed: u32) {
  var rng = random.new(seed), filed = List<Text>(), rows = List<Row>()
  var work = List.filled_by(6, n => Row { item: "Item {n % 2}", rate: 100 + 10 * (n / 2) })
  rng.shuffle(edit work)

  // Each version adds two lines, and then an invoice bills an hour of every line that it has.
  for day in 1..=3 {
    rows = work[..2 * day]
    var numbers = List.filled_by(rows.size, at => at + 1)
    rng.shuffle(edit numbers)
    for at, number in numbers { rows[at].id = "{number}" }
    filed.push(version(day, rows.sorted_by(row => row.id[..])))
    billed = rows.map(row => on_line(row.id, Row { ..row, hours: 1 }))
    filed.push(dated(invoice("I{day}", billed), "2027-01-0{day}"))
  }

  drafts = List.filled_by(6, at => invoice("D{at}", [on_line(rows[at].id, rows[at])]))
  for at, verdict in listed(filed, drafts) {
    Row { id, rate, .. } = rows[at]
    hours_billed = 3 - at / 2
    expect verdict == short(id, 10 * rate, (10 - hours_billed) * rate, 10 * rate)
  }
}

test "each billed line that's left out or in another unit gets one warning, and no other does" {
  rows = [Row {}, audit]
  times_billed = [each(0..3), each(0..3)]
  is_kept = [each(true, false), each(true, false)]
  unit = each("HUR", "DAY")

  var filed: List<Text> = [version(1, rows)], expected = List<Text>()
  var latest: List<Row> = [Row { id: "3", item: "Training" }]
  for at, row in rows {
    for n in 0..times_billed[at] { filed.push(invoice("I{at}{n}", [row])) }
    if is_kept[at] { latest.push(Row { ..row, id: "{row.id}0" }) }
    if times_billed[at] == 0 { continue }
    if not is_kept[at] {
      expected.push(was_billed(row.id, "leaves it out"))
    } else if unit == "DAY" {
      expected.push(was_billed("{row.id}0", "changes its unit"))
    }
  }

  expect warnings_for(filed + [in_unit(version(9, latest), unit)]) == expected
}

fn warns_of_unit(first: Str, billed: Str, latest: Str) -> Bool {
  filed = [
    in_unit(version(1, [Row {}]), first),
    in_unit(hour("I1"), billed),
    in_unit(version(9, [Row { hours: 20 }]), latest),
  ]
  not warnings_for(filed).is_empty()
}

test warns_of_unit {
  "DAY", "DAY", "HUR" => true
  "DAY", "", "HUR"    => true
  "", "DAY", "HUR"    => true
  "DAY", "HUR", "HUR" => false
  "HUR", "DAY", "HUR" => false
  "DAY", "DAY", ""    => false
  "", "HUR", "HUR"    => false
  "", "", "HUR"       => false
}
