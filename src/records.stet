// Opens the books from the orders and the bills that have already been sent.
import big
import ./books { Books }
import ./documents { Bill, Change, Client, Kind, Order, OrderReference, Version }
import ./files { Source }
import ./ledger { OrderLineRef }
import ./lineage
import ./matching
import ./number { Rounding }
import ./orders
import ./rules { Rule }
import ./versions

// Without this record no balance could be trusted, so it stops the run.
pub data BadRecord { file: Text, problem: Text }

data Filed<T> { file: Text, document: T }

// One order's versions and their copies.
type Filing = List<Filed<Version>>

data Records {
  orders: Map<Text, List<Filing>> = Map(),
  changes: List<Filed<Change>> = [],
  cancellations: List<Filed<OrderReference>> = [],
  bills: Map<(Kind, Text), Filed<Bill>> = Map(),
}

fn differs(file: Str, earlier: Str) -> BadRecord {
  BadRecord { file, problem: "{earlier} has the same number, but differs" }
}

// A second copy counts once, but nothing says which of two that differ is right.
fn check_is_copy<T: Equal>(earlier: Filed<T>, file: Str, document: T) {
  if earlier.document != document { fail differs(file, earlier.file) }
}

// A version may share an identifier with each of two that share none. It joins them, so that it
// doesn't matter which file comes first.
fn add_version(edit namesakes: List<Filing>, take filed: Filed<Version>) {
  client = filed.document.order.client
  var joined: Filing = []
  while namesakes.find_where(filing => is_for(filing, client)) is some(at) {
    joined.append(namesakes.remove(at))
  }

  joined.push(filed)
  namesakes.push(joined)
}

fn is_for(filing: Filing, client: Client) -> Bool {
  filing.any(filed => filed.document.order.client.is_same(client))
}

fn current_order(filing: Filing) -> Order {
  versions.current(filing.map(filed => filed.document)) catch clash {
    fail differs(filing[clash.second].file, filing[clash.first].file)
  }
}

// Nothing says which version of an order includes a change.
fn check_has_one_version(filing: Filing) {
  for filed in filing[1..] {
    if filed.document.order != filing[0].document.order { fail differs(filed.file, filing[0].file) }
  }
}

fn Records.add(edit self, take source: Source) {
  Source { name: file, contents } = take source
  match take contents {
    :unreadable(problem) => fail BadRecord { file, problem }
    :document(:order(version)) => {
      edit namesakes = @orders.get_or_insert(version.order.id, [])
      add_version(edit namesakes, Filed { file, document: version })
    }
    :document(:change(change)) => @changes.push(Filed { file, document: change })
    :document(:cancellation(order)) => @cancellations.push(Filed { file, document: order })
    :document(:bill(bill)) => {
      key: (Kind, Text) = (bill.kind, bill.id)
      if @bills.get(key) is some(earlier) { return check_is_copy(earlier, file, bill) }
      @bills[key] = Filed { file, document: bill }
    }
  }
}

// By date and number, so that nothing depends on what the files are called.
fn Records.numbers_of(self, kind: Kind) -> List<Text> {
  ranks = @bills.filter_map((_, filed) => if filed.document.kind == kind {
    some(filed.document.rank())
  } else {
    none
  })

  ranks.sorted().map(rank => rank.id)
}

// Without a rule, nothing is put down to rounding.
fn rounding_for(supplied: [Rule], client: Client, currency: Str) -> Rounding {
  rules.rule_for(supplied, client, currency)?.rounding() else Rounding.finest()
}

// Returns the position of the order that a record is for, unless its number isn't on file.
fn find_named(
  stated: [Order],
  file: Str,
  named: OrderReference,
  edit warnings: List<Text>,
) -> Int? {
  matching.find_clients_order(stated, named.id, named.client) catch doubt {
    if stated.any(order => order.id == named.id) { fail BadRecord { file, problem: "{doubt}" } }
    warnings.push("{file}: {doubt}, so this changes nothing")
    none
  }
}

fn apply_changes(
  edit stated: List<Order>,
  filings: [Filing],
  changes: [Filed<Change>],
  edit warnings: List<Text>,
) {
  // For each order's position and sequence number, where its first copy is in `changes`.
  var distinct = Map<(Int, big.Nat), Int>()
  for position, Filed { file, document: change } in changes {
    at = find_named(stated, file, change.order, edit warnings) else continue
    check_has_one_version(filings[at])
    check_is_copy(changes[distinct.get_or_insert((at, change.sequence), position)], file, change)
  }

  var in_sequence = distinct.keys()
  in_sequence.sort_with((ours, theirs) => ours.1.compare(theirs.1) < 0)
  for key in in_sequence {
    orders.apply(edit stated[key.0], changes[distinct[key]].document)
  }
}

fn Records.current_orders(self, supplied: [Rule], edit warnings: List<Text>) -> List<Order> {
  filings = @orders.values().flat_map(namesakes => namesakes)
  var stated = filings.map(current_order)
  apply_changes(edit stated, filings, @changes, edit warnings)
  for Filed { file, document: named } in @cancellations {
    at = find_named(stated, file, named, edit warnings) else continue
    stated[at].is_cancelled = true
  }

  stated.map(order => orders.completed(order, rounding_for(supplied, order.client, order.currency)))
}

// The records can't say whether such work is on the order again, so the desk has to look.
fn warn_of_lost_lines(opened: Books, edit warnings: List<Text>) {
  var warned = Set<OrderLineRef>()
  for billed in opened.invoices {
    for position, service in billed.services {
      at = service.order_line else continue
      order = opened.orders[at.order]
      how = lineage.how_lost(order, at.line, billed.invoice.lines[position]) else continue
      if warned.add(at) {
        warnings.push("{order.line_title(at.line)}: was billed, but the latest version {how}")
      }
    }
  }
}

// Also returns a warning for each thing that couldn't be counted in full.
pub fn open_books(take sources: List<Source>, supplied: [Rule]) -> (Books, List<Text>) {
  var records = Records {}, warnings = List<Text>()
  for source in take sources { records.add(source) }

  var opened = Books(records.current_orders(supplied, edit warnings))
  for sent in records.numbers_of(:invoice) {
    Filed { file, document: invoice } = records.bills[(:invoice, sent)]
    order: Int? = matching.find_order(opened.orders, invoice) catch doubt {
      // It may well have drawn on that order, so leaving it out could overstate what's left.
      if invoice.order is some(id) and records.orders.has(id) {
        fail BadRecord { file, problem: "{doubt}" }
      }

      warnings.push("{file}: {doubt}, so it counts against no order")
      none
    }

    for doubt in opened.record_invoice(invoice, order) {
      warnings.push("{file}: {doubt}, so it counts only against the order's total")
    }
  }

  warn_of_lost_lines(opened, edit warnings)

  for sent in records.numbers_of(:credit_note) {
    Filed { file, document: note } = records.bills[(:credit_note, sent)]
    step = rounding_for(supplied, note.client, note.currency).step
    for doubt in opened.record_credit_note(note, step) {
      warnings.push("{file}: {doubt}, so the note frees only what's certain")
    }
  }

  (opened, warnings)
}
