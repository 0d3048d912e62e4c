// What an invoice has left to credit, from the records to the list.
import ./runs { listed, order_of }
import ./samples { Row, credit_note, crediting, invoice, worth }

const advice = Row { tax: :standard }
const design = Row { id: "2", item: "Design", tax: :zero }

fn roomy_order() -> Text {
  order_of([advice, design]).replace("</Order>", "{worth(9000)}</Order>")
}

fn over(figure: Str, credited: Int, left: Int) -> Text {
  "invoice {figure} amount: credits {credited}.00, but {left}.00 is left to credit"
}

fn discounted_invoice() -> Text {
  invoice("I1", [advice, Row { ..design, hours: 2 }], discount: 200, discount_tax: :standard)
}

test "a note can't leave out the discount in its tax category" {
  drafts = [
    credit_note("C1", "I1", [advice]),
    credit_note("C2", "I1", [advice], 200, :standard),
    credit_note("C3", "I1", [Row { ..design, hours: 2 }]),
  ]
  expect listed([roomy_order(), discounted_invoice()], drafts)
    == [over("I1 VAT S 19% taxable", 1000, 800), "sent", "sent"]
}

test "sent notes and the drafts ahead use up a tax category" {
  notes = ["C1", "C2", "C3"].map(id => credit_note(id, "I1", [Row { ..advice, hours: 3 }]))
  expect listed([roomy_order(), discounted_invoice(), notes[0]], notes[1..])
    == ["sent", over("I1 VAT S 19% taxable", 300, 200)]
}

test "a charge can't be credited at a higher rate than it was billed" {
  filed = [roomy_order(), invoice("I2", [advice], discount: -500, discount_tax: :zero)]
  drafts = [
    credit_note("C4", "I2", [advice], -500, :standard),
    credit_note("C5", "I2", [advice], -500, :zero),
  ]
  expect listed(filed, drafts) == [over("I2 VAT S 19% taxable", 1500, 1000), "sent"]
}
