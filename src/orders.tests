// Follows an order from the records to the list.
import random
import ./books { Books }
import ./fields { Unreadable }
import ./ledger { Account, OrderLineRef }
import ./period
import ./records
import ./rules
import ./runs { hour, listed, outside, sources, stop_for }
import ./samples {
  Row, also_called, cancellation, change, credit_note, dated, days, delivered, for_client,
  for_order_line, in_unit, invoice, order_of, status, valid, with_item_id, without, worth,
}
import ./ubl

fn verdict_on_days(periods: Str) -> Text {
  order = samples.order("PO-1", [Row {}], extra: valid(20, 25) + valid(5, 9) + valid(10, 15))
  listed([order], [hour("I1", periods)])[0]
}

test verdict_on_days {
  days(5, 15) + days(20, 25) => "sent"
  ""                         => "sent"
  days(4, 5)                 => outside(4)
  days(25, 26)               => outside(26)
  days(5, 25)                => outside(16)
  days(28, 29) + days(2, 6)  => outside(2)
  delivered(17)              => outside(17)
}

test "an order's period needs both of its dates" {
  half = each(
    without(valid(5, 9), ["StartDate"]),
    without(valid(5, 9), ["EndDate"]),
    valid(5, 9).replace("2027-01-05", ""),
  )
  expect listed([samples.order("PO-1", [Row {}], extra: half)], [hour("I1", days(1, 31))])
    == ["sent"]
}

test "an order's dates that make no sense are unreadable" {
  source = samples.order("PO-1", [Row {}], extra: each(valid(9, 5), valid(5, 32)))
  expect ubl.parse(source) fails Unreadable { .. }
}

test "dates are checked after every line's terms, and ahead of repeats" {
  filed = [samples.order("PO-1", [Row {}], extra: valid(5, 9)), hour("I1", days(1, 9))]
  early = Row { id: "2", hours: 1, extra: days(4, 4) }
  expect listed(filed, [
    invoice("I2", [early, Row { rate: 90 }]),
    invoice("I3", [Row { hours: 1, extra: days(5, 5) }, early]),
  ]) == ["line 1 price: is 90.00, but order line 1 says 100.00", outside(4, "2")]
}

test "free work and credits can be outside the order's dates" {
  filed = [samples.order("PO-1", [Row {}], extra: valid(5, 9)), hour("I1", days(1, 1))]
  early = Row { hours: 1, extra: days(1, 1) }
  drafts = [credit_note("C1", "I1", [early]), invoice("I2", [Row { ..early, discount: 100 }])]
  expect listed(filed, drafts) == ["sent", "sent"]
}

test "a cancelled order can be credited, but not billed" {
  filed = [cancellation(), order_of([Row {}]), invoice("I1", [Row { hours: 5 }]), cancellation()]
  expect listed(filed, [credit_note("C1", "I1", [Row { hours: 2 }]), hour("I2")])
    == ["sent", "order PO-1: is cancelled"]
}

test "a client alters only its own order" {
  filed = [
    order_of([Row {}]),
    for_client(order_of([Row {}]), "Bolt"),
    for_client(cancellation(), "Bolt"),
    change(1, []),
    for_client(change(1, [Row { hours: 0 }]), "Bolt"),
  ]
  expect listed(filed, [hour("I1"), for_client(hour("I2"), "Bolt")])
    == ["sent", "order PO-1: is cancelled"]
}

test "the run stops unless the client fits exactly one order with that number" {
  filed = [order_of([Row {}]), for_client(order_of([Row {}]), "Bolt")]
  source = each(cancellation(), change(1, []))
  (misfit, problem) = each(
    (for_client(source, "Cog"), "is another client's"),
    (also_called(source, "Bolt"), "fits more than one order in the records"),
  )
  expect stop_for(filed + [misfit]) == "2.xml: order PO-1: {problem}"
}

test "changes apply by sequence, whatever their own numbers and dates, and a copy counts once" {
  last = change(2, [Row { hours: 20 }])
  redated = dated(last, each("2020-01-01", "2030-01-01", "")).replace("CHANGE", "")
  filed = [
    redated,
    order_of([Row {}]),
    invoice("I1", [Row {}]),
    change(1, [Row { hours: 30 }]),
    last,
  ]
  expect listed(filed, [invoice("I2", [Row {}]), hour("I3")])
    == ["sent", "order PO-1 line 1 amount: needs 100.00, but 0.00 of 2000.00 is left"]
}

test "two changes that differ under one number stop the run, even if neither would be applied" {
  sequence = each(1, 3)
  other = each(change(sequence, [Row { hours: 30 }]), change(sequence, [Row {}], valid(1, 2)))
  expect stop_for([order_of([Row {}]), change(sequence, [Row {}]), other, cancellation()])
    == "2.xml: 1.xml has the same number, but differs"
}

fn verdict_after_change(sequence: Str) -> Text {
  source = change(1, []).replace("NumberID>1<", "NumberID>{sequence}<")
  listed([order_of([Row {}]), source], [hour("I1")])[0] catch Unreadable(_) { "unreadable" }
}

test verdict_after_change {
  "001"                  => "sent"
  "2"                    => "order PO-1: change 1 isn't in the records"
  "18446744073709551617" => "order PO-1: change 1 isn't in the records"
}

expect verdict_after_change(each("", "0", "-1", "1.5", "1_0", "one")) == "unreadable"

test "an order is held for its first change that's missing or contradicts it" {
  row = Row { hours: 20 }
  filed = [with_item_id(order_of([Row {}]), "ADV"), change(1, [row]), change(4, [row])]
  contradiction = each(
    change(2, [row]).replace("EUR", "USD"),
    without(change(2, [row]), ["DocumentCurrencyCode"]).replace("EUR", "USD"),
    in_unit(change(2, [row]), "DAY"),
    in_unit(change(2, [Row { extra: status("2") }]), "DAY"),
    with_item_id(change(2, [row]), "TAX"),
  )
  expect listed(filed + [contradiction], [hour("I1")])
    == ["order PO-1: change 2 alters a currency, unit or item number"]
  expect listed(filed + [contradiction.replace("NumberID>2", "NumberID>3")], [hour("I1")])
    == ["order PO-1: change 2 isn't in the records"]
  expect listed(filed + [contradiction, cancellation()], [hour("I1")])
    == ["order PO-1: is cancelled"]
}

test "a credit meets the limits of just the changes that were applied" {
  rebate = Row { hours: -2 }
  filed = [
    order_of([Row {}]),
    invoice("I0", [Row {}]),
    invoice("I1", [rebate]),
    change(1, [], worth(900)),
  ]
  note = credit_note("C1", "I1", [rebate])
  top_up = change(2, [Row {}], worth(1000))
  expect listed(filed + [top_up, cancellation()], [note]) == ["sent"]
  unapplied: List<Text> = each([], [in_unit(top_up, "DAY")])
  expect listed(filed + unapplied + [change(3, [], worth(1000))], [note])
    == ["order PO-1 total: needs 200.00, but 100.00 of 900.00 is left"]
}

test "hours are freed at the billed price, and billed again at the new one" {
  filed = [order_of([Row {}]), invoice("I1", [Row {}]), change(1, [Row { hours: 8, rate: 110 }])]
  drafts = [
    credit_note("C1", "I1", [Row { hours: 4 }]),
    hour("I2"),
    invoice("I3", [Row { hours: 2, halves: 1, rate: 110 }]),
    invoice("I4", [Row { hours: 2, rate: 110 }]),
  ]
  expect listed(filed, drafts) == [
    "sent",
    "line 1 price: is 100.00, but order line 1 says 110.00",
    "order PO-1 line 1 quantity: needs 2.5, but 2 of 8 is left",
    "sent",
  ]
}

fn current(filed: [Text]) -> Order {
  (desk, _) = records.open_books(sources(filed), rules.parse(samples.euro_rules))
  desk.orders[0]
}

test "a changed line keeps its item and unit, but none of its figures" {
  bare = without(change(1, [Row { item: "Counsel", hours: 20 }]), ["Quantity", "Price"])
  line = current([order_of([Row {}]), with_item_id(bare, "ADV")]).lines[0]
  expect line.item.name == "Advice" and line.item.id is none and line.unit == "HUR"
  expect line.quantity is none and line.price is none and line.amount?.text() == "2000"
}

fn value_of(filed: [Text]) -> Text? { current(filed).value?.text() }

test "a value from totals stays until other totals replace it" {
  top_up = [Row { hours: 20 }]
  stated = samples.order("PO-1", [Row {}])
  expect value_of([stated, change(1, top_up)]) == "1000"

  first = each(stated, order_of([Row {}]))
  expect value_of([first, change(1, [Row { hours: 15 }], worth(1500)), change(2, top_up)]) == "1500"
  of_lines = worth(1500).replace("TaxExclusive", "LineExtension")
  expect value_of([first, change(1, top_up, of_lines, discount: 50)]) == "1450"
}

test "a topped-up line is still held to the order's stated value, to the cent" {
  stated = samples.order("PO-1", [Row {}])
  expect listed([stated, change(1, [Row { hours: 20 }])], [invoice("I1", [Row { hours: 11 }])])
    == ["order PO-1 total: needs 1100.00, but 1000.00 of 1000.00 is left"]

  rows = [Row { hours: 15 }]
  filed = [stated, change(1, rows, worth(1500)), change(2, [Row { hours: 20 }])]
  over = invoice("I2", rows, discount: -7).replace(">7<", ">0.01<").replace(">1507<", ">1500.01<")
  expect listed(filed, [over, invoice("I3", rows)])
    == ["order PO-1 total: needs 1500.01, but 1500.00 of 1500.00 is left", "sent"]
}

test "a value from the lines is worked out again" {
  first = order_of([Row {}, Row { id: "2", item: "Audit" }], discount: 50)
  rows = [Row { hours: 5, discount: 7 }, Row { id: "3", item: "Tax", hours: 1 }]
  cut = without(change(1, rows), ["LineExtensionAmount"])
  expect value_of([first, cut]) == "1543"
  expect value_of([first, without(cut, ["Quantity"])]) is none
}

test "a change's dates replace the order's, if it has any" {
  filed = [
    order_of([Row {}], valid(1, 10)),
    without(change(1, [], valid(5, 20)), ["DocumentCurrencyCode"]),
    change(2, [Row { hours: 50 }], each("", without(valid(1, 31), ["StartDate"]))),
  ]
  drafts = [hour("I1", days(4, 5)), hour("I2", days(18, 25)), hour("I3", days(5, 20))]
  expect listed(filed, drafts) == [outside(4), outside(21), "sent"]
}

test "a line is closed until a later change lists it, and can still be credited" {
  audit = Row { id: "2", item: "Audit" }
  closing = status(each("2", "Cancelled"))
  filed = [
    order_of([Row {}, audit]),
    invoice("I1", [Row { hours: 4 }, Row { ..audit, hours: 5 }]),
    change(1, [Row { hours: 0, extra: closing }, Row { ..audit, hours: 0, extra: closing }]),
    change(2, [Row { hours: 12, extra: status(each("", "1", "3")) }]),
  ]
  drafts = [
    credit_note("C1", "I1", [Row { ..audit, hours: 1 }]),
    invoice("I2", [Row { item: "Audit", hours: each(1, 0), rate: 90 }]),
    invoice("I3", [Row { hours: 9 }]),
    invoice("I4", [Row { hours: 8 }]),
    invoice("I5", [Row { rate: 90 }, audit]),
  ]
  expect listed(filed, drafts) == [
    "sent",
    "line 1: order PO-1 line 2 is closed",
    "order PO-1 line 1 amount: needs 900.00, but 800.00 of 1200.00 is left",
    "sent",
    "line 1 price: is 90.00, but order line 1 says 100.00",
  ]
  expect value_of(filed) == "2200"
}

test "closing a line that was never ordered adds nothing to the order" {
  audit = Row { id: "2", item: "Audit" }
  filed = [order_of([Row {}]), change(1, [Row { ..audit, extra: status("2") }])]
  expect listed(filed, [invoice("I1", [audit])]) == ["line 2: order PO-1 line 2 is closed"]
  expect value_of(filed) == "1000"
}

test "a draft's line is matched among closed lines too" {
  filed = [order_of([Row {}]), change(1, [Row { extra: status("2") }, Row { id: "2" }])]
  expect listed(filed, [hour("I1"), invoice("I2", [Row { extra: for_order_line("2") }])])
    == ["line 1: order PO-1 has several lines for Advice", "sent"]
}

test "only a change closes a line" {
  expect listed([order_of([Row { extra: status("2") }])], [hour("I1")]) == ["sent"]
}

test "a sent line keeps its order line when a change adds another for its item" {
  dearer = Row { id: "2", rate: 110 }
  first: List<Text> = each(
    [order_of([Row {}]), change(1, [])],
    [order_of([Row { id: "9", item: "Audit" }]), change(1, [Row {}])],
  )
  filed = first + [invoice("I1", [Row { hours: 8 }]), change(2, [dearer, Row {}])]
  drafts = [
    invoice("I2", [Row { hours: 3, extra: for_order_line("1") }]),
    invoice("I3", [Row { hours: 1, rate: 110 }]),
    invoice("I4", [
      Row { hours: 2, extra: for_order_line("1") },
      Row { ..dearer, extra: for_order_line("2") },
    ]),
  ]
  expect listed(filed, drafts) == [
    "order PO-1 line 1 amount: needs 300.00, but 200.00 of 1000.00 is left",
    "line 1: order PO-1 has several lines for Advice",
    "sent",
  ]
}

test "a sent line fits no order line if the change that adds its item adds several" {
  audits = ["2", "3"].map(id => Row { id, item: "Audit" })
  filed = [order_of([Row {}]), change(1, audits), invoice("I1", [Row { item: "Audit" }])]
  (_, warnings) = records.open_books(sources(filed), [])
  expect warnings == [
    "2.xml: line 1: order PO-1 has several lines for Audit, so it counts only against the order's total",
  ]
}

test "a sent quantity keeps counting when a change gives its order line a unit" {
  filed = [
    in_unit(order_of([Row {}]), ""),
    in_unit(invoice("I1", [Row { hours: 8, rate: 10 }]), "DAY"),
    change(1, [Row {}]),
    change(2, [Row {}]),
  ]
  expect listed(filed, [invoice("I2", [Row { hours: 3 }]), in_unit(hour("I3"), "DAY")]) == [
    "order PO-1 line 1 quantity: needs 3, but 2 of 10 is left",
    "line 1 unit: is DAY, but order line 1 says HUR",
  ]
}

test "a change doesn't settle which line a sent note credits" {
  audit = Row { id: "2", item: "Audit", hours: 1 }
  named = Row { ..audit, id: "1", extra: days(4, 4) + for_order_line("1") }
  filed = [
    order_of([Row {}]),
    invoice("I1", [named, audit]),
    credit_note("C1", "I1", [named]),
    each(change(1, []), change(1, [audit])),
  ]
  expect listed(filed, [invoice("I2", [named])])
    == ["line 1 period: 2027-01-04 is already billed on invoice I1 line 1"]
}

test "a note for another order line than a change added frees nothing, but its charge stands" {
  audit = Row { item: "Audit", hours: 1, extra: days(4, 4) }
  misfit = Row { ..audit, extra: for_order_line("1") }
  filed = [order_of([Row {}]), invoice("I1", [audit]), change(1, [Row { id: "2", item: "Audit" }])]
  charge = Row { ..misfit, id: "2", hours: -1 }
  notes: List<Text> = each(
    [credit_note("C1", "I1", [misfit])],
    [credit_note("C1", "I1", [audit]), credit_note("C2", "I1", [charge])],
  )
  drafts = [
    credit_note("C3", "I1", [misfit]),
    credit_note("C4", "I1", [audit, charge]),
    invoice("I2", [audit]),
  ]
  expect listed(filed + notes, drafts) == [
    "line 1: matches no invoice line",
    "line 2: matches no invoice line",
    "line 1 period: 2027-01-04 is already billed on invoice I1 line 1",
  ]
}

test "a change frees a day that was kept only as the last that a misplaced note had left" {
  audit = Row { item: "Audit", hours: 1 }
  filed = [
    order_of([Row {}]),
    samples.order("PO-2", [audit]),
    invoice("I1", [Row { ..audit, hours: 3, extra: days(4, 5) }]),
    credit_note("C1", "I1", [Row { ..audit, extra: days(4, 4) + for_order_line("1") }]),
    credit_note("C2", "I1", [Row { ..audit, extra: days(5, 5) }]),
  ]
  drafts = [invoice("I2", [Row { ..audit, extra: days(5, 5) }], "PO-2")]
  expect listed(filed, drafts)
    == ["line 1 period: 2027-01-05 is already billed on invoice I1 line 1"]
  expect listed(filed + [change(1, [Row { ..audit, id: "2" }])], drafts) == ["sent"]
}

// Lines with few enough items, order lines and days that they often meet.
fn random_rows(edit rng: random.Rng, fewest_hours: Int) -> List<Row> {
  first = rng.below(4)
  List.filled_by(1 + rng.below(2), at => {
    day = 1 + rng.below(3)
    Row {
      id: "{first + at}",
      item: "Item {rng.below(3)}",
      hours: fewest_hours + rng.below(5),
      extra: days(day, day + rng.below(2))
        + for_order_line(if rng.chance(0.3) { "{rng.below(5)}" } else { "" })
        + status(if rng.chance(0.2) { "2" } else { "" }),
    }
  })
}

fn random_unit(edit rng: random.Rng) -> Text {
  match rng.below(6) {
    0 => "DAY"
    1 | 2 => ""
    else => "HUR"
  }
}

fn expect_nothing_freed(before: Books, after: Books) {
  var accounts: List<Account> = [:total(0)]
  for line in 0..before.orders[0].lines.size {
    at = OrderLineRef { order: 0, line: :current(line) }
    accounts.extend([:amount(at), :quantity(at)])
  }

  for account in accounts {
    expect not before.ledger.used(account).exceeds(after.ledger.used(account))
  }

  for position, billed in before.invoices {
    for at, service in billed.services {
      expect period.without_all(service.days, after.invoices[position].services[at].days) == []
    }
  }
}

test "filing a change or a cancellation frees nothing, and the files' order doesn't matter" {
  set_time_limit(120s)
  var rng = random.new(1)
  for _ in 0..300 {
    var filed: List<Text> = [order_of(random_rows(edit rng, 10))]
    for n in 0..3 { filed.push(invoice("I{n}", random_rows(edit rng, -1))) }
    for n in 0..4 {
      filed.push(credit_note("C{n}", "I{rng.below(3)}", random_rows(edit rng, -1)))
    }

    filed = filed.map(source => in_unit(source, random_unit(edit rng)))

    var news = [1, 2, 3].map(sequence => change(sequence, random_rows(edit rng, 0)))
    news.push(cancellation())
    rng.shuffle(edit news)
    drafts = ["I7", "I8", "I9"].map(id => invoice(id, random_rows(edit rng, 1)))
    for source in news {
      (before, _) = records.open_books(sources(filed), [])
      filed.push(in_unit(source, random_unit(edit rng)))
      expect_nothing_freed(before, records.open_books(sources(filed), []).0)

      list = listed(filed, drafts)
      rng.shuffle(edit filed)
      expect listed(filed, drafts) == list
    }
  }
}
