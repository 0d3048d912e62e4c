// What an invoice has left to credit: in a tax category, then on a line, and then in total.
import ./books { Books }
import ./runs { listed }
import ./sample_books { exhausted_books, file_note, offer }
import ./samples {
  Row, Tax, credit_note, crediting, days, delivered, for_client, for_order, for_order_line, invoice,
  order_of, reduced_rate, standard_rate, untaxed, worth, zero_rate,
}

const advice = Row { tax: standard_rate }
const design = Row { id: "2", item: "Design", tax: zero_rate }

fn roomy_order() -> Text { order_of([advice, design], worth(9000)) }

fn over(figure: Str, credited: Int, left: Int) -> Text {
  "invoice {figure} amount: credits {credited}.00, but {left}.00 is left to credit"
}

fn discounted_invoice() -> Text {
  invoice("I1", [advice, Row { ..design, hours: 2 }], discount: 200, discount_tax: standard_rate)
}

test "a note can't leave out the discount in its tax category" {
  drafts = [
    credit_note("C1", "I1", [advice]),
    credit_note("C2", "I1", [advice], 200, standard_rate),
    credit_note("C3", "I1", [Row { ..design, hours: 2 }]),
  ]
  expect listed([roomy_order(), discounted_invoice()], drafts)
    == [over("I1 VAT S 19% taxable", 1000, 800), "sent", "sent"]
}

test "sent notes and the drafts ahead use up a tax category" {
  notes = ["C1", "C2", "C3"].map(id => credit_note(id, "I1", [Row { ..advice, hours: 3 }]))
  expect listed([roomy_order(), discounted_invoice(), notes[0]], notes[1..])
    == ["sent", over("I1 VAT S 19% taxable", 300, 200)]
}

test "a charge can't be credited at a higher rate than it was billed" {
  filed = [roomy_order(), invoice("I2", [advice], discount: -500, discount_tax: zero_rate)]
  drafts = [
    credit_note("C4", "I2", [advice], -500, standard_rate),
    credit_note("C5", "I2", [advice], -500, zero_rate),
  ]
  expect listed(filed, drafts) == [over("I2 VAT S 19% taxable", 1500, 1000), "sent"]
}

test "a sent note that fits no line uses up a tax category, unless it's another client's" {
  goodwill = credit_note("C1", "I1", [Row { ..advice, item: "Goodwill", hours: 1 }])
  filed = [roomy_order(), discounted_invoice()]
  draft = credit_note("C2", "I1", [Row { ..advice, hours: 8 }])
  expect listed(filed + [goodwill], [draft]) == [over("I1 VAT S 19% taxable", 800, 700)]
  expect listed(filed + [for_client(goodwill, "Bolt")], [draft]) == ["sent"]
}

test "a charge to another client makes no room in a tax category" {
  charge = for_client(credit_note("C1", "I1", [Row { ..advice, hours: -2 }]), "Bolt")
  expect listed([roomy_order(), discounted_invoice(), charge], [credit_note("C2", "I1", [advice])])
    == [over("I1 VAT S 19% taxable", 1000, 800)]
}

test "what's left of a tax category is checked after the order's balances" {
  filed = [roomy_order(), discounted_invoice(), invoice("I2", [Row { ..advice, hours: -1 }])]
  expect listed(filed, [credit_note("C1", "I1", [advice])])
    == ["order PO-1 line 1 amount: gives back 1000.00, but 900.00 is billed"]
}

test "a tax rate is the same however it's written" {
  sent = credit_note("C1", "I1", [Row { ..advice, hours: 6 }]).replace(">19<", ">19.00<")
  draft = credit_note("C2", "I1", [Row { ..advice, hours: 3 }]).replace(">19<", ">+019.0<")
  expect listed([roomy_order(), discounted_invoice(), sent], [draft])
    == [over("I1 VAT S 19% taxable", 300, 200)]
}

// Invoices I0 and I1 each have a line for each of these, which is named after it.
type Band = outside | zero | reduced | standard

fn Band.tax(self) -> Tax {
  match self {
    :outside => untaxed
    :zero => zero_rate
    :reduced => reduced_rate
    :standard => standard_rate
  }
}

type Pick = Int where 0 <= it <= 1
type Hundreds = Int where -3 <= it <= 9

data TaxedSum { hundreds: Hundreds, band: Band }
data TaxedRow { invoice: Pick, line: Band, hours: Hundreds, other_band: Band? }
type TaxedRows = List<TaxedRow> where 1 <= it.size <= 2

data TaxedNote { is_draft: Bool, rows: TaxedRows, charge: TaxedSum? }
type TaxedNotes = List<TaxedNote> where it.size <= 4

fn TaxedRow.band(self) -> Band { @other_band else @line }

fn TaxedNote.xml(self, id: Str) -> Text {
  rows = List.filled_by(@rows.size, at => Row {
    id: "{at}",
    item: @rows[at].line.name,
    hours: @rows[at].hours,
    tax: @rows[at].band().tax(),
    extra: crediting("I{@rows[at].invoice}"),
  })

  credit_note(id, "I0", rows, -100 * (@charge?.hundreds else 0), @charge?.band.tax() else untaxed)
}

// The most that it can have given back of I0 under one tax. Nothing says which of two invoices a
// discount or a charge is for.
fn TaxedNote.credited(self, band: Band) -> Int {
  own = @rows.filter(row => row.invoice == 0)
  if own.is_empty() { return 0 }
  lines = own.sum(row => if row.band() == band { 100 * row.hours } else { 0 })
  rest = if @charge is some(charge) and charge.band == band { 100 * charge.hundreds } else { 0 }
  lines + if own.size == @rows.size { rest } else { max(rest, 0) }
}

test "a tax category can be credited to what's left of it, and no further" (
  off: TaxedSum,
  notes: TaxedNotes,
) {
  band = each(Band.zero, :reduced, :standard)

  // A large untaxed line keeps the invoice's total from being the limit.
  rows = Band.all.map(own => Row {
    id: own.name,
    item: own.name,
    hours: if own is :outside { 900 } else { 10 },
    tax: own.tax(),
  })

  var filed: List<Text> = [order_of(rows)], drafts = List<Text>()
  for id in ["I0", "I1"] {
    filed.push(invoice(id, rows, discount: 100 * off.hundreds, discount_tax: off.band.tax()))
  }

  var left = 1000 - if off.band == band { 100 * off.hundreds } else { 0 }
  for at, note in notes.sorted_by(note => note.is_draft) {
    if note.is_draft {
      drafts.push(note.xml("C{at}"))
      if listed(filed, drafts).last() != "sent" { continue }
      expect note.credited(band) <= max(left, 0)
    } else {
      filed.push(note.xml("C{at}"))
    }

    left -= note.credited(band)
  }

  // A charge on the whole note gives money back without needing room on a line.
  most = max(left, 0)
  tax = band.tax()
  no_hours = [Row { ..rows[0], hours: 0 }]
  drafts.push(credit_note("C8", "I0", no_hours, -most - 100, tax))
  drafts.push(credit_note("C9", "I0", no_hours, -most, tax))
  expect listed(filed, drafts).last_items(2)
    == [over("I0 VAT {tax.code} {tax.percent else 0}% taxable", most + 100, left), "sent"]
}

test "nothing can be credited twice" {
  var books = exhausted_books()
  rows = [Row { hours: 6 }]
  expect offer(edit books, credit_note("C", "A", rows)) == "sent"
  expect offer(edit books, credit_note("C", "A", rows)) == "number: C has already been used"
  expect offer(edit books, credit_note("D", "A", rows))
    == "invoice A line 1 amount: credits 600.00, but 400.00 is left to credit"
  expect offer(edit books, credit_note("D", "A", [Row { hours: -1 }])).contains("credits -100.00")
}

// Advice and design for 1000.00 each, dated only by their delivery.
fn delivered_invoice(id: Str) -> Text {
  invoice(id, [advice, Row { ..design, tax: standard_rate }], extra: delivered(31))
}

test "a sent credit for other days frees nothing, but its line can't be paid back again" {
  other = Row { ..design, tax: standard_rate }
  first_line = crediting("I1", "1")
  filed = [
    order_of([advice, other].map(row => Row { ..row, hours: 20 })),
    delivered_invoice("I1"),
    delivered_invoice("I2"),
    credit_note("C1", "I1", [Row { ..advice, extra: days(5, 9) + first_line }]),
    credit_note("C2", "I2", [Row { ..advice, hours: 4, extra: days(5, 9) }]),
  ]
  drafts = [
    credit_note("C3", "I1", [Row { ..advice, extra: first_line }]),
    credit_note("C4", "I1", [other]),
    credit_note("C5", "I2", [Row { ..advice, hours: 7 }]),
    credit_note("C6", "I2", [Row { ..advice, hours: 6 }]),
    invoice("I3", [Row { ..advice, hours: 7 }]),
  ]
  expect listed(filed, drafts) == [
    over("I1 line 1", 1000, 0),
    "sent",
    over("I2 line 1", 700, 600),
    "sent",
    "order PO-1 line 1 amount: needs 700.00, but 600.00 of 2000.00 is left",
  ]
}

// How a sent note says that it's for the advice, and what else it says that doesn't fit.
type Pointer = item | number | number_on_note | item_and_unknown_number
type Misfit = other_days | other_order_line | other_order

data SentCredit { hours: Hundreds, pointer: Pointer, misfit: Misfit? }
type SentCredits = List<SentCredit> where it.size <= 4

fn SentCredit.xml(self, id: Str) -> Text {
  var row = Row { ..advice, hours: @hours }, references = crediting("I1")
  if @pointer is :number | :number_on_note { row.item = "Refund" }
  match @pointer {
    :item => {}
    :number => row.extra = crediting("I1", "1")
    :number_on_note => references = crediting("I1", "1")
    :item_and_unknown_number => row.extra = crediting("I1", "9")
  }

  match @misfit {
    none => {}
    some(:other_days) => row.extra += days(5, 9)
    some(:other_order_line) => row.extra += for_order_line("2")
    some(:other_order) => references += for_order("PO-2")
  }

  credit_note(id, "I1", [row]).replace(crediting("I1"), references)
}

fn SentCredit.is_stray_charge(self) -> Bool {
  @hours < 0 and not (@misfit is none and @pointer is :item | :number)
}

test "a line can be credited to what sent notes left of it, and no further" (sent: SentCredits) {
  // A large line keeps the invoice's total from being the limit.
  other = Row { ..design, hours: 100, tax: standard_rate }
  var filed: List<Text> = [
    order_of([advice, other]),
    invoice("I1", [advice, other], extra: delivered(31)),
  ]
  for at, credit in sent { filed.push(credit.xml("C{at}")) }

  left = max(10 - sent.sum(credit => credit.hours), 0)
  verdicts = listed(filed, [
    credit_note("C7", "I1", [Row { ..other, hours: 101 }]),
    credit_note("C8", "I1", [Row { ..advice, hours: left + 1 }]),
    credit_note("C9", "I1", [Row { ..advice, hours: left }]),
  ])
  expect verdicts[0] == over("I1 line 2", 10100, 10000)

  // A charge that fits no line isn't billed on this one, so there may be less to credit.
  if sent.any(credit => credit.is_stray_charge()) {
    expect verdicts[1].starts_with("invoice I1 line 1 amount")
  } else {
    expect verdicts[1..] == [over("I1 line 1", 100 * left + 100, 100 * left), "sent"]
  }
}

test "a sent credit lowers no line unless it points to just one of its own client's" {
  rows = [advice, design, Row { ..design, id: "3" }, Row { ..advice, id: "4", item: "Audit" }]
  misfit = Row { ..advice, extra: days(5, 9) }
  sent = each(
    credit_note("C1", "I1", [design]),
    credit_note("C1", "I1", [Row { ..advice, item: "Goodwill" }]),
    credit_note("C1", "I1", [Row { ..advice, extra: crediting("I1", "1") + crediting("I1", "2") }]),
    credit_note("C1", "I1", [Row { ..advice, extra: crediting("I1") + crediting("I2") }]),
    for_client(credit_note("C1", "I1", [misfit]), "Bolt"),
    credit_note("C1", "I1", [misfit]).replace("EUR", "USD"),
  )
  filed = [roomy_order(), invoice("I1", rows, extra: delivered(31)), invoice("I2", rows), sent]
  row = rows[each(0..4)]
  draft = credit_note("C2", "I1", [Row { ..row, extra: crediting("I1", row.id) }])
  expect listed(filed, [draft]) == ["sent"]
}

test "the line that a sent credit names outranks its item" {
  sent = credit_note("C1", "I1", [Row { ..advice, extra: days(5, 9) + crediting("I1", "2") }])
  drafts = [
    credit_note("C2", "I1", [Row { ..design, tax: standard_rate }]),
    credit_note("C3", "I1", [advice]),
  ]
  expect listed([roomy_order(), delivered_invoice("I1"), sent], drafts)
    == [over("I1 line 2", 1000, 0), "sent"]
}

test "a sent charge and credit for other days are netted, but add nothing to their line" {
  (charged, left) = each((1, 700), (4, 1000), (9, 1000))
  filed = [
    roomy_order(),
    delivered_invoice("I1"),
    credit_note("C1", "I1", [Row { ..advice, hours: 4, extra: days(5, 9) }]),
    credit_note(each("C0", "C2"), "I1", [Row { ..advice, hours: -charged, extra: days(5, 9) }]),
  ]
  expect listed(filed, [credit_note("C3", "I1", [Row { ..advice, hours: 11 }])])
    == [over("I1 line 1", 1100, left)]
}

test "a negative line that a sent note reversed without freeing it can't be reversed again" {
  rows = [advice, Row { ..design, hours: -2 }]
  sent = credit_note("C1", "I1", [Row { ..design, hours: -1, extra: for_order_line("9") }])
  expect listed([roomy_order(), invoice("I1", rows), sent], [credit_note("C2", "I1", rows)])
    == [over("I1 line 2", -200, -100)]
}

test "what a sent note credited beyond a line counts against it once it's charged for again" {
  rows = [advice, Row { ..design, tax: standard_rate }]
  filed = [
    order_of(rows),
    invoice("I2", rows),
    credit_note("C5", "I2", [Row { ..advice, hours: 12 }]),
    credit_note("C6", "I2", [Row { ..advice, hours: -5 }]),
  ]
  drafts = [
    credit_note("C7", "I2", [Row { ..advice, hours: 4 }]),
    credit_note("C8", "I2", [Row { ..advice, hours: 3 }]),
  ]
  expect listed(filed, drafts) == [over("I2 line 1", 400, 300), "sent"]
}

test "what a sent note gave back can't be credited again, even if it freed nothing" {
  var books = exhausted_books()
  rows: List<Row> = each([Row { item: "Goodwill", hours: 15 }], [Row { hours: 15 }])
  expect file_note(edit books, credit_note("C", "A", rows)).size == 1
  expect offer(edit books, credit_note("D", "A", [Row { item: "Audit" }]))
    == "invoice A total: credits 1000.00, but 500.00 is left to credit"
  expect offer(edit books, credit_note("D", "A", [Row { item: "Audit", hours: 5 }])) == "sent"
}

test "a sent note to another client lowers its invoice's total, but no line or tax category" {
  rows = [advice, design]
  note = credit_note("C1", "I1", [Row { ..advice, hours: 4 }])
  filed = [
    order_of(rows),
    invoice("I1", rows),
    each(for_client(note, "Bolt"), note.replace("EUR", "USD")),
  ]
  drafts = [
    credit_note("C2", "I1", [advice]),
    credit_note("C3", "I1", [Row { ..design, hours: 7 }]),
    credit_note("C4", "I1", [Row { ..design, hours: 6 }]),
  ]
  expect listed(filed, drafts)
    == ["sent", "invoice I1 total: credits 700.00, but 600.00 is left to credit", "sent"]
}

test "a total meets what's still billed ahead of the lines' tax, and what's been paid back after" {
  goodwill = credit_note("C1", "I1", [Row { ..advice, item: "Goodwill", hours: 4 }])
  filed = [roomy_order(), invoice("I1", [advice]), goodwill]
  mistaxed = [Row { ..advice, tax: reduced_rate }]
  drafts = [
    credit_note("C2", "I1", mistaxed, -100, standard_rate),
    credit_note("C3", "I1", mistaxed),
    credit_note("C4", "I1", [advice]),
  ]
  expect listed(filed, drafts) == [
    "invoice I1 total: credits 1100.00, but 1000.00 is left to credit",
    "line 1 tax category: is VAT S 7%, but invoice I1 line 1 says VAT S 19%",
    "invoice I1 total: credits 1000.00, but 600.00 is left to credit",
  ]
}

// Notes that went out unchecked can say anything. Each of these names invoice A or B, or both.
type Hours = Int where -12 <= it <= 12
type Discount = Int where -6 <= it <= 6  // In hundreds.
type Wording = advice | audit | goodwill

data SentRow { wording: Wording, hours: Hours, is_for_b: Bool }
type SentRows = List<SentRow> where 1 <= it.size <= 3

data SentNote { rows: SentRows, discount: Discount }
type SentNotes = List<SentNote> where it.size <= 3

// The most that it can have given back for an invoice. Nothing says which of two a discount is for.
fn SentNote.given_back(self, is_for_b: Bool) -> Int {
  own = @rows.filter(row => row.is_for_b == is_for_b)
  lines = own.sum(row => row.hours * 100)
  whole = lines - @discount * 100
  if own.is_empty() { return 0 }
  if own.size == @rows.size { whole } else { max(lines, whole) }
}

// Invoices A and B have used up PO-1 and PO-2, and then the notes were sent.
fn books_after(notes: [SentNote]) -> Books {
  var books = exhausted_books()
  expect offer(edit books, invoice("B", [Row {}, Row { id: "2", item: "Audit" }], "PO-2")) == "sent"
  for number, note in notes {
    rows = List.filled_by(note.rows.size, at => Row {
      id: "{at}",
      item: note.rows[at].wording.name,
      hours: note.rows[at].hours,
      extra: crediting(if note.rows[at].is_for_b { "B" } else { "A" }),
    })

    _ = file_note(edit books, credit_note("C{number}", "A", rows, note.discount * 100))
  }

  books
}

test "no draft gives back more than is left of an invoice" (notes: SentNotes) {
  var books = books_after(notes)
  left = 2000 - notes.sum(note => note.given_back(is_for_b: false))

  // A charge on the whole note gives money back without needing room on a line. The draft's number
  // puts it after the sent notes.
  draft = credit_note("C9", "A", [Row { hours: 0 }], discount: -max(left, 0) - 1)
  expect offer(edit books, draft).starts_with("invoice A total")

  if left > 0 and notes.all(note => note.rows.all(row => not row.is_for_b)) {
    expect offer(edit books, credit_note("C9", "A", [Row { hours: 0 }], discount: -left)) == "sent"
  }
}

test "an order never has more room than its notes gave back" (notes: SentNotes) {
  books = books_after(notes)
  for order in 0..2 {
    used = books.ledger.used(:total(order)).text().to_int() else panic("it's in whole euros")
    expect used >= 2000 - notes.sum(note => note.given_back(is_for_b: order == 1))
  }
}
