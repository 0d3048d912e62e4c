import server/scenarios { CommandResult, run_command, write_file }

const discounted: Str = embed "../testdata/discounted.xml"
const euro_rules = `[{"currency": "EUR", "mode": "half_up", "step": 0.01, "tax": "per_group"}]`
const arguments = "--rules rules.json drafts"

fn with_desk(scene: fn()) {
  scenarios.run(
    main,
    autostart: false,
    files: [("rules.json", euro_rules), ("drafts/a.xml", discounted)],
    scene,
  )
}

test "a right invoice is sent" with scenarios {
  with_desk(() => {
    expect run_command(arguments) == CommandResult {
      stdout: "SEND  invoice INV-1  1043.43 EUR  drafts/a.xml\n1 to send, 0 to hold\n",
    }
  })
}

test "every draft is listed, with its first wrong figure" with scenarios {
  with_desk(() => {
    write_file("drafts/b.XML", discounted.replace("INV-1", "INV-10").replace("171.51", "171.50"))
    write_file("drafts/us/c.xml", discounted.replace("INV-1", "INV-9").replace("EUR", "USD"))
    write_file("drafts/d.xml", "<Invoice>")
    write_file("drafts/timesheet.pdf", "%PDF")
    stdout = """
      HOLD  -                         -  drafts/d.xml
            unreadable: XML syntax error on line 1: unexpected EOF
      SEND  invoice INV-1   1043.43 EUR  drafts/a.xml
      HOLD  invoice INV-9   1043.43 USD  drafts/us/c.xml
            rounding: no rule covers this client in USD
      HOLD  invoice INV-10  1043.43 EUR  drafts/b.XML
            VAT S 19% tax: is 171.50, should be 171.51
      1 to send, 3 to hold

      """
    expect run_command(arguments) == CommandResult { exit_code: 1, stdout }
  })
}

test "a document's text can't add a row to the list" with scenarios {
  with_desk(() => {
    write_file("drafts/a.xml", discounted.replace("EUR", "X&#10;SEND"))
    expect not run_command(arguments).stdout.contains("\nSEND")
  })
}

test "without its inputs there's no list" with scenarios {
  with_desk(() => {
    expect run_command("--rules rules.json").exit_code == 2
    expect run_command(arguments + " gone")
      == CommandResult { exit_code: 2, stderr: "preflight: \"gone\": no such file or folder\n" }
    write_file("rules.json", euro_rules.replace("0.01", "0"))
    expect run_command(arguments) == CommandResult {
      exit_code: 2,
      stderr: "preflight: rules.json: \"[0].step\": must be above 0\n",
    }
  })
}
