// Decides which drafts to send, and writes the list.
import printf
import unicode
import ./books { Books }
import ./documents { Bill }
import ./files { Source }
import ./hold { Hold }
import ./rules { Rule }

pub data Verdict { file: Text, title: Text = "-", payable: Text = "-", hold: Hold? }

data Draft { file: Text, bill: Bill }

fn judge(edit desk: Books, bill: Bill, supplied: [Rule]) -> Hold? {
  claim if result is none { Books.send(bill: bill) returned _ }
  claim if result is not none { identical(desk, old desk) }

  rule = rules.rule_for(supplied, bill.client, bill.currency) else return Hold {
    figure: "rounding",
    problem: "no rule covers this client in {bill.currency}",
  }

  desk.send(bill, rule) catch reason { return reason }
  none
}

fn stray_order(file: Str, id: Str) -> Verdict {
  reason = Hold { figure: "document", problem: "an order belongs with the records" }
  Verdict { file, title: "order {id}", hold: reason }
}

pub fn review(edit desk: Books, take sources: List<Source>, supplied: [Rule]) -> List<Verdict> {
  claim result.size == (old sources).size
  claim every name: Text {
    result.count(verdict => verdict.file == name)
      == (old sources).count(source => source.name == name)
  }

  // What can't be read as a bill is never sent.
  claim every verdict in result {
    verdict.hold is not none or any source in old sources {
      source.name == verdict.file and source.contents is :document(:bill(_))
    }
  }

  // A file is listed to send only if a bill of its own passed the checks.
  claim every verdict in result {
    verdict.hold is not none or any source in old sources {
      source.name == verdict.file
        and source.contents is :document(:bill(own))
        and judge(bill: own) returned none
    }
  }

  var verdicts = List<Verdict>(), drafts = List<Draft>()
  for at, source in take sources {
    invariant verdicts.size + drafts.size == at
    invariant every verdict in verdicts { verdict.hold is not none }
    invariant every draft in drafts {
      any known in old sources {
        known.name == draft.file and known.contents is :document(:bill(own)) and own == draft.bill
      }
    }

    Source { name: file, contents } = take source
    match take contents {
      :document(:bill(bill)) => drafts.push(Draft { file, bill })
      :document(:order(version)) => verdicts.push(stray_order(file, version.order.id))
      :document(:change(change)) => verdicts.push(stray_order(file, change.order.id))
      :document(:cancellation(order)) => verdicts.push(stray_order(file, order.id))
      :unreadable(problem) =>
        verdicts.push(Verdict { file, hold: Hold { figure: "unreadable", problem } })
    }
  }

  // Credit notes go first, since invoices may need what they free.
  drafts.sort_by(draft => (draft.bill.kind is :invoice, draft.bill.rank(), draft.file[..]))
  for at, draft in drafts {
    invariant every name: Text {
      verdicts.count(verdict => verdict.file == name)
          + drafts[at..].count(rest => rest.file == name)
        == (old sources).count(source => source.name == name)
    }

    invariant every verdict in verdicts {
      verdict.hold is not none or any done in drafts[..at] {
        done.file == verdict.file and judge(bill: done.bill) returned none
      }
    }

    bill = draft.bill
    payable = "{bill.totals.payable.as_money()} {bill.currency}"
    verdicts.push(Verdict {
      file: draft.file,
      title: bill.title(),
      payable,
      hold: judge(edit desk, bill, supplied),
    })
  }

  verdicts
}

fn Verdict.cells(self) -> List<Text> {
  action = if @hold is none { "SEND" } else { "HOLD" }
  [action, @title, @payable, @file]
}

pub fn report(verdicts: [Verdict]) -> Text {
  rows = unicode.format_table(verdicts.map(verdict => verdict.cells()), [:left, :left, :right])
  var list = ""
  for at, row in rows.lines() {
    list.add("{row}\n")
    if verdicts[at].hold is some(reason) {
      list.add("      {printf.replace_control_chars("{reason}")}\n")
    }
  }

  held = verdicts.count(verdict => verdict.hold is not none)
  list + "{verdicts.size - held} to send, {held} to hold\n"
}
