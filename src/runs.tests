// Runs sample documents from the records to the list.
import ./batch
import ./files { Source }
import ./records { BadRecord }
import ./rules
import ./samples { Row, invoice }
import ./ubl

pub fn sources(texts: [Text]) -> List<Source> {
  List.filled_by(texts.size, at => Source {
    name: "{at}.xml",
    contents: :document(ubl.parse(texts[at])),
  })
}

// What becomes of each draft, in the list's order.
pub fn listed(filed: [Text], drafts: [Text]) -> List<Text> {
  supplied = rules.parse(samples.euro_rules)
  var (desk, _) = records.open_books(sources(filed), supplied)
  batch.review(edit desk, sources(drafts), supplied)
    .map(verdict => verdict.hold?.text() else "sent")
}

pub fn stop_for(filed: [Text]) -> Text? {
  _ = listed(filed, []) catch BadRecord(record) { return "{record.file}: {record.problem}" }
  none
}

pub fn hour(id: Str, extra: Str = "") -> Text { invoice(id, [Row { hours: 1 }], extra: extra) }

pub fn outside(day: Int, line: Str = "1") -> Text {
  "line {line} period: 2027-01-{day.zero_pad(2)} is outside the dates of order PO-1"
}
