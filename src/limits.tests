// Ordered rebates, from the records to the list.
import ./runs { listed }
import ./samples { Row, credit_note, dated, days, invoice, order_of, without }

const rebate = Row { id: "2", item: "Rebate", hours: -1 }

fn half_of(row: Row) -> Row { Row { ..row, hours: 0, halves: row.hours } }

// The order may give a rebate's amount, its quantity and price, or all three.
fn order_with(rows: [Row]) -> Text {
  source = order_of(rows)
  each(source, without(source, ["LineExtensionAmount"]), without(source, ["Quantity", "Price"]))
}

fn work_and_rebate() -> List<Row> {
  [Row {}, each(rebate, Row { ..rebate, hours: 1, rate: -100 })]
}

test "an invoice with an ordered rebate can be reversed and billed again" {
  rows = work_and_rebate()
  filed = [order_with(rows), invoice("I1", rows, extra: days(1, 31))]
  drafts = [
    credit_note("C1", "I1", rows[1..]),
    credit_note("C2", "I1", rows),
    invoice("I2", rows, extra: days(1, 31)),
  ]
  expect listed(filed, drafts)
    == ["invoice I1 total: credits -100.00, but 900.00 is left to credit", "sent", "sent"]
}

test "an ordered rebate can be billed in halves, but not as a charge" {
  rows = work_and_rebate()
  drafts = [
    invoice("I1", [half_of(Row { ..rows[1], hours: -rows[1].hours })]),
    invoice("I2", rows.map(half_of)),
    invoice("I3", rows.map(half_of)),
  ]
  expect listed([order_with(rows)], drafts)
    == ["order PO-1 line 2 amount: needs 50.00, but -100.00 of -100.00 is left", "sent", "sent"]
}

test "half of an invoice and its rebate can be reversed, and then the rest" {
  rows = work_and_rebate()
  drafts = [
    credit_note("C1", "I1", rows.map(half_of)),
    credit_note("C2", "I1", rows.map(half_of)),
    invoice("I2", rows),
  ]
  expect listed([order_with(rows), invoice("I1", rows)], drafts) == ["sent", "sent", "sent"]
}

test "less rebate still has to fit the order's total" {
  expect listed([order_with([Row {}, rebate])], [invoice("I1", [Row {}, half_of(rebate)])])
    == ["order PO-1 total: needs 950.00, but 900.00 of 900.00 is left"]
}

fn verdict_for(ordered: Row, billed: Row) -> Text {
  listed([order_of([Row {}, ordered])], [invoice("I1", [Row { hours: 5 }, billed])])[0]
}

test "a quantity may rise to zero only if it's negative, and a rebate's" {
  as_unit = Row { ..rebate, hours: 1, rate: -100 }
  fee = Row { ..rebate, rate: -100 }
  expect verdict_for(rebate, Row { ..rebate, hours: 1, discount: 200 })
    == "order PO-1 line 2 quantity: needs 1, but -1 of -1 is left"
  expect verdict_for(as_unit, Row { ..as_unit, hours: 2 })
    == "order PO-1 line 2 quantity: needs 2, but 1 of 1 is left"
  expect verdict_for(fee, Row { ..fee, hours: 0 })
    == "order PO-1 line 2 quantity: needs 0, but -1 of -1 is left"
}

test "a rebate that's been charged back can't be reversed too, even once it's left out" {
  rows = [Row {}, rebate]
  later: List<Text> = each([], [dated(order_of([Row { hours: 20 }]), "2027-03-01")])
  filed = [order_with(rows), invoice("I1", rows), invoice("I2", [Row { ..rebate, hours: 1 }])]
  expect listed(filed + later, [credit_note("C1", "I1", rows)])
    == ["order PO-1 line 2 amount: needs 100.00, but -100.00 of -100.00 is left"]
}
