import server/scenarios { CommandResult, run_command, write_file }
import ./samples { Row, euro_rules, for_client, invoice, without }

const discounted: Str = embed "../testdata/discounted.xml"
const arguments = "--rules rules.json --records records drafts"

// Starts with an order for 10 hours, and a draft for 6 of them.
fn with_desk(scene: fn()) {
  order = samples.order("PO-1", [Row {}])
  draft = invoice("INV-1", [Row { hours: 6 }])
  scenarios.run(
    main,
    autostart: false,
    files: [("rules.json", euro_rules), ("records/order.xml", order), ("drafts/a.xml", draft)],
    scene,
  )
}

fn stopped(message: Str) -> CommandResult {
  CommandResult { exit_code: 2, stderr: "preflight: {message}\n" }
}

test "a right invoice is sent" with scenarios {
  with_desk(() => {
    expect run_command(arguments) == CommandResult {
      stdout: "SEND  invoice INV-1  600.00 EUR  drafts/a.xml\n1 to send, 0 to hold\n",
    }
  })
}

test "every draft is listed, with its first wrong figure" with scenarios {
  with_desk(() => {
    write_file("drafts/b.XML", discounted.replace("INV-1", "INV-10").replace("171.51", "171.50"))
    write_file("drafts/us/c.xml", discounted.replace("INV-1", "INV-9").replace("EUR", "USD"))
    write_file("drafts/d.xml", "<Invoice>")
    write_file("drafts/e.xml", invoice("INV-2", [Row { hours: 5 }]))
    write_file("drafts/f.xml", invoice("INV-3", [Row { hours: 4 }]))
    write_file("drafts/g.xml", samples.order("PO-2", [Row {}]))
    write_file("drafts/timesheet.pdf", "%PDF")
    stdout = """
      HOLD  -                         -  drafts/d.xml
            unreadable: XML syntax error on line 1: unexpected EOF
      HOLD  order PO-2                -  drafts/g.xml
            document: an order belongs with the records
      SEND  invoice INV-1    600.00 EUR  drafts/a.xml
      HOLD  invoice INV-2    500.00 EUR  drafts/e.xml
            order PO-1 line 1 amount: needs 500.00, but 400.00 of 1000.00 is left
      SEND  invoice INV-3    400.00 EUR  drafts/f.xml
      HOLD  invoice INV-9   1043.43 USD  drafts/us/c.xml
            rounding: no rule covers this client in USD
      HOLD  invoice INV-10  1043.43 EUR  drafts/b.XML
            VAT S 19% tax: is 171.50, should be 171.51
      2 to send, 5 to hold

      """
    expect run_command(arguments) == CommandResult { exit_code: 1, stdout }
  })
}

test "a draft that's named twice has one verdict" with scenarios {
  with_desk(() => {
    expect run_command(arguments + " drafts/a.xml") == run_command(arguments)
  })
}

type Naming = file | folder | dotted | slashed | other_file
type Namings = List<Naming> where 1 <= it.size <= 4

test "each file is listed once, however it's named" (namings: Namings) with scenarios {
  operands = namings.map(naming => match naming {
    :file => Text("drafts/a.xml")
    :folder => "drafts"
    :dotted => "./drafts/a.xml"
    :slashed => "drafts/"
    :other_file => "copy.xml"
  })

  with_desk(() => {
    write_file("copy.xml", invoice("INV-1", [Row { hours: 6 }]))
    list = run_command("--rules rules.json --records records {operands.join(" ")}").stdout
    expect list.count("a.xml") == if namings.any(naming => naming != :other_file) { 1 } else { 0 }
    expect list.count("copy.xml") == if namings.has(:other_file) { 1 } else { 0 }
  })
}

test "a document's text can't add a row to the list" with scenarios {
  with_desk(() => {
    write_file("drafts/a.xml", discounted.replace("EUR", "X&#10;SEND"))
    expect not run_command(arguments).stdout.contains("\nSEND")
  })
}

test "without its inputs there's no list" with scenarios {
  with_desk(() => {
    expect run_command("--rules rules.json --records records").exit_code == 2
    expect run_command("--rules rules.json drafts").exit_code == 2
    expect run_command(arguments + " gone") == stopped(`"gone": no such file or folder`)
    write_file("rules.json", euro_rules.replace("0.01", "0"))
    expect run_command(arguments) == stopped(`rules.json: "[0].step": must be above 0`)
  })
}

test "a record that's filed twice counts once" with scenarios {
  with_desk(() => {
    write_file("records/copy.xml", samples.order("PO-1", [Row {}]))
    write_file("records/x.xml", invoice("INV-0", [Row { hours: 5 }]))
    write_file("records/y.xml", invoice("INV-0", [Row { hours: 5 }]))
    expect run_command(arguments).stdout.contains("needs 600.00, but 500.00 of 1000.00 is left")
  })
}

test "a record that leaves a balance in doubt stops the run" with scenarios {
  (record, problem) = each(
    (Text(), "there's no XML in it"),
    (
      samples.order("PO-1", [Row { hours: 20 }]),
      "records/order.xml has the same number, but differs",
    ),
    (invoice("INV-0", [Row {}]).replace("EUR", "USD"), "order PO-1: is in EUR, not USD"),
    (for_client(invoice("INV-0", [Row {}]), "Acme Ltd"), "order PO-1: is another client's"),
  )
  with_desk(() => {
    write_file("records/x.xml", record)
    expect run_command(arguments) == stopped("records/x.xml: {problem}")
  })
}

test "an earlier bill for an unknown order gets a warning" with scenarios {
  with_desk(() => {
    write_file("records/x.xml", invoice("INV-0", [Row {}], "PO-0"))
    outcome = run_command(arguments)
    expect outcome.exit_code == 0
    expect outcome.stderr
      == "warning: records/x.xml: order PO-0: isn't in the records, so it counts against no order\n"
  })
}

test "a sent credit that fits no line frees nothing, and gets a warning" with scenarios {
  with_desk(() => {
    write_file("records/x.xml", invoice("INV-0", [Row {}]))
    write_file("records/c.xml", samples.credit_note("CN-1", "INV-0", [Row { item: "Goodwill" }]))
    outcome = run_command(arguments + "/a.xml")
    expect outcome.stdout.contains("needs 600.00, but 0.00 of 1000.00 is left")
    expect outcome.stderr.starts_with("warning: records/c.xml: line 1: matches no invoice line")
  })
}

test "sent notes of one day are booked by number, whatever their files are called" with scenarios {
  (first, second) = each(("records/c.xml", "records/d.xml"), ("records/d.xml", "records/c.xml"))
  with_desk(() => {
    write_file("records/x.xml", invoice("INV-0", [Row {}], discount: 100))
    write_file(first, samples.credit_note("CN-9", "INV-0", [Row { hours: 5 }]))
    write_file(second, samples.credit_note("CN-10", "INV-0", [Row { hours: 5 }], discount: 100))
    outcome = run_command(arguments)
    expect outcome.exit_code == 0 and outcome.stderr == ""
  })
}

test "an earlier line that fits no order line counts against the total, with a warning"
    with scenarios {
  with_desk(() => {
    write_file("records/x.xml", invoice("INV-0", [Row { item: "Lunch", hours: 5 }]))
    outcome = run_command(arguments)
    expect outcome.stdout.contains("order PO-1 total: needs 600.00, but 500.00 of 1000.00 is left")
    expect outcome.stderr.ends_with(
      "has no line for Lunch, so it counts only against the order's total\n"
    )
  })
}

test "a sent note that's worth nothing doesn't let its period be billed again" with scenarios {
  with_desk(() => {
    write_file("records/x.xml", invoice("INV-0", [Row {}], extra: samples.days(1, 31)))
    write_file("records/c.xml", samples.credit_note("CN-1", "INV-0", [Row {}], discount: 1000))
    write_file("drafts/a.xml", invoice("INV-1", [Row {}], extra: samples.days(1, 31)))
    outcome = run_command(arguments)
    expect outcome.stdout.contains("is already billed on invoice INV-0 line 1")
    expect outcome.stderr.starts_with("warning: records/c.xml: discounts: take off 1000.00")
  })
}

test "records that no rule covers are still booked" with scenarios {
  with_desk(() => {
    sent = [
      samples.order("PO-2", [Row {}]),
      invoice("INV-0", [Row {}], "PO-2", discount: 100),
      samples.credit_note("CN-1", "INV-0", [Row { hours: 5 }], discount: 50),
    ]
    for at, source in sent { write_file("records/{at}.xml", source.replace("EUR", "USD")) }
    outcome = run_command(arguments)
    expect outcome.exit_code == 0 and outcome.stderr == ""
  })
}

test "what was ordered can be billed, though the order leaves its amounts to be worked out"
    with scenarios {
  with_desk(() => {
    order = samples.order("PO-1", [Row { hours: 7, halves: 1 }]).replace(">100<", ">100.03<")
    draft = invoice("INV-1", [Row { hours: 7, halves: 1 }])
      .replace(">100<", ">100.03<")
      .replace(">750<", ">750.23<")
    write_file("records/order.xml", without(order, ["LineExtensionAmount", "TaxExclusiveAmount"]))
    write_file("drafts/a.xml", draft)
    expect run_command(arguments).stdout.starts_with("SEND  invoice INV-1  750.23 EUR")
  })
}

test "a repeat is shown with the earliest invoice, whatever the files are called" with scenarios {
  (first, second) = each(("records/x.xml", "records/y.xml"), ("records/y.xml", "records/x.xml"))
  with_desk(() => {
    rows = [Row { hours: 1 }]
    write_file(first, invoice("INV-9", rows, extra: samples.days(5, 5)))
    write_file(second, invoice("INV-10", rows, extra: samples.days(4, 4)))
    write_file("drafts/a.xml", invoice("INV-11", rows, extra: samples.days(1, 31)))
    expect run_command(arguments).stdout.contains("2027-01-05 is already billed on invoice INV-9")
  })
}

test "a change or cancellation for no known order is warned of, or held as a draft" with scenarios {
  source = each(samples.cancellation("PO-9"), samples.change(1, [Row {}], order_id: "PO-9"))
  with_desk(() => {
    write_file("records/x.xml", source)
    write_file("drafts/b.xml", source)
    stdout = """
      HOLD  order PO-9              -  drafts/b.xml
            document: an order belongs with the records
      SEND  invoice INV-1  600.00 EUR  drafts/a.xml
      1 to send, 1 to hold

      """
    stderr = "warning: records/x.xml: order PO-9: isn't in the records, so this changes nothing\n"
    expect run_command(arguments) == CommandResult { exit_code: 1, stdout, stderr }
  })
}
