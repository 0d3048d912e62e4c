// Which documents are for one client.
import ./books { Books }
import ./rules { Rule }
import ./runs { hour, listed, stop_for }
import ./sample_books { offer }
import ./samples { Row, also_called, credit_note, days, for_client, invoice, order_of }

// An element at `path` in a client's details.
fn element(path: Str, value: Str, scheme: Str = "") -> Text {
  (name, below) = path.cut('/')
  if below is some(rest) {
    return "<cac:{name}>{element(rest, value, scheme)}</cac:{name}>"
  }

  attribute = if scheme.is_empty() { "" } else { " schemeID='{scheme}'" }
  "<cbc:{name}{attribute}>{value}</cbc:{name}>"
}

const account = "SupplierAssignedAccountID"
const endpoint = "Party/EndpointID"
const party_id = "Party/PartyIdentification/ID"
const tax_id = "Party/PartyTaxScheme/CompanyID"

test "three clients that are each number 1000 are told apart" {
  acme = element(party_id, "1000", "0184") + element(tax_id, "DE1")
  bolt = element(account, "1000") + element(tax_id, "DE2")
  cole = element(party_id, "1000", "0106")
  january = days(1, 31)
  filed = [
    for_client(order_of([Row { hours: 20 }]), "Acme", acme),
    for_client(invoice("I1", [Row {}], extra: january), "Acme", acme),
    for_client(samples.order("PO-2", [Row {}]), "Bolt", element(tax_id, "DE2")),
    for_client(samples.order("PO-3", [Row {}]), "Cole", cole),
  ]
  drafts = [
    for_client(credit_note("C1", "I1", [Row {}]), "Bolt", bolt),
    for_client(invoice("I2", [Row {}], extra: january), "Acme", acme),
    for_client(invoice("I3", [Row {}], "PO-2", extra: january), "Bolt", bolt),
    for_client(invoice("I4", [Row {}], "PO-3", extra: january), "Cole", cole),
    for_client(hour("I5"), "Acme Ltd", element(endpoint, "1000", "0184")),
    for_client(hour("I6"), "Acme GmbH", element(party_id, "DE1")),
  ]
  expect listed(filed, drafts) == [
    "line 1: invoice I1 is another client's",
    "line 1 period: 2027-01-01 to 2027-01-31 is already billed on invoice I1 line 1",
    "sent",
    "sent",
    "sent",
    "sent",
  ]
}

const names: List<Text> = ["Party/PartyName/Name", "Party/PartyLegalEntity/RegistrationName"]

data Known { path: Text, scheme: Text, client: Client }

// Each way for a document to know its client by `value`, and by nothing else.
fn ways_to_give(value: Str) -> List<Known> {
  identifiers: List<Text> = [
    account,
    endpoint,
    party_id,
    tax_id,
    "Party/PartyLegalEntity/CompanyID",
  ]
  var ways = List<Known>()
  for path in names + identifiers {
    for scheme in ["", "0184", "0106"] {
      bill = samples.as_bill(for_client(hour("I1"), "", element(path, value, scheme)))
      ways.push(Known { path: copy path, scheme, client: bill.client })
    }
  }

  ways
}

test "digits alone match only their own kind, wherever they're given" {
  ways = ways_to_give(each("1000", " 0\n", "7300010000001730001000000173", "١٠٠٠"))
  for ours in ways {
    for theirs in ways {
      is_one_kind = if names.has(ours.path) or names.has(theirs.path) {
        names.has(ours.path) and names.has(theirs.path)
      } else if ours.scheme.is_empty() or theirs.scheme.is_empty() {
        ours.path == theirs.path
      } else {
        ours.scheme == theirs.scheme
      }

      expect ours.client.is_same(theirs.client) == is_one_kind
    }
  }
}

test "an identifier that isn't just digits matches in any element, and a leading zero counts" {
  (first, second, expected) = each(
    ("DE1", "de1", true),
    ("10-00", "10-00", true),
    ("10 00", "10  00", true),
    ("1000", "01000", false),
  )
  others = ways_to_give(second)
  for ours in ways_to_give(first) {
    expect others.all(theirs => ours.client.is_same(theirs.client) == expected)
  }
}

test "a rounding rule's client is any kind of identifier" {
  rule = Rule { ..rules.parse(samples.euro_rules)[0], client: "1000" }
  for known in ways_to_give("1000") { expect rules.rule_for([rule], known.client, "EUR") == rule }
}

test "an identifier's blank scheme is none, and a scheme's case doesn't matter" {
  filed = [for_client(order_of([Row {}]), "Acme", element(party_id, "1000", "GLN"))]
  draft = for_client(hour("I1"), "Acme Ltd", element(party_id, "1000", each(" ", " gln")))
  expect listed(filed, [draft]) == ["sent"]
}

test "a copy may give an identifier in another element, unless it's digits alone" {
  (source, value) = (each(order_of([Row {}]), hour("I1")), each("DE1", "1000"))
  filed = [party_id, endpoint].map(path => for_client(source, "Acme", element(path, value)))
  expect (stop_for(filed) is none) == (value == "DE1")
}

test "an order links two names for one client" {
  var books = Books([samples.as_order(also_called(samples.order("PO-1", [Row {}]), "ACM"))])
  rows = [Row { hours: 1, extra: days(4, 4) }]
  expect offer(edit books, invoice("A", rows)) == "sent"
  expect offer(edit books, for_client(invoice("B", rows), "ACM")).starts_with("line 1 period")
  expect offer(edit books, for_client(credit_note("C", "A", rows), "ACM")) == "sent"
}

test "a line break in a client's name doesn't make it a new client" {
  wrapped = "Acme\n    Ltd"
  var books = Books([
    samples.as_order(for_client(samples.order("PO-1", [Row {}]), "Acme Ltd")),
    samples.as_order(for_client(samples.order("PO-2", [Row {}]), wrapped)),
  ])
  rows = [Row { extra: days(4, 4) }]
  expect offer(edit books, for_client(invoice("A", rows), "Acme Ltd")) == "sent"
  expect offer(edit books, for_client(invoice("B", rows, "PO-2"), wrapped))
    .starts_with("line 1 period")
}
