// Ordered rebates, from the records to the list.
import ./runs { listed, order_of }
import ./samples { Row, credit_note, days, invoice }

const rebate = Row { id: "2", item: "Rebate", hours: -1 }

fn half_of(row: Row) -> Row { Row { ..row, hours: 0, halves: row.hours } }

// The order may give a rebate's amount, its quantity and price, or all three.
fn order_with(rows: [Row]) -> Text {
  source = order_of(rows)
  each(
    source,
    source.replace("LineExtension", "Other"),
    source.replace("Quantity", "Other").replace("cac:Price>", "cac:Other>"),
  )
}

fn work_and_rebate() -> List<Row> {
  [Row {}, each(rebate, Row { ..rebate, hours: 1, rate: -100 })]
}

test "an invoice with an ordered rebate can be reversed and billed again" {
  rows = work_and_rebate()
  filed = [order_with(rows), invoice("I1", rows, extra: days(1, 31))]
  drafts = [
    credit_note("C1", "I1", rows[1..]),
    credit_note("C2", "I1", rows),
    invoice("I2", rows, extra: days(1, 31)),
  ]
  expect listed(filed, drafts)
    == ["invoice I1 total: credits -100.00, but 900.00 is left to credit", "sent", "sent"]
}

test "an ordered rebate can be billed in halves, but not as a charge" {
  rows = work_and_rebate()
  drafts = [
    invoice("I1", [half_of(Row { ..rows[1], hours: -rows[1].hours })]),
    invoice("I2", rows.map(half_of)),
    invoice("I3", rows.map(half_of)),
  ]
  expect listed([order_with(rows)], drafts)
    == ["order PO-1 line 2 amount: needs 50.00, but -100.00 of -100.00 is left", "sent", "sent"]
}
