// Which documents are for one client.
import ./runs { hour, listed, order_of }
import ./samples { Row, credit_note, days, invoice }

// An element at `path` in a client's details.
fn element(path: Str, value: Str, scheme: Str = "") -> Text {
  (name, below) = path.cut('/')
  if below is some(rest) {
    return "<cac:{name}>{element(rest, value, scheme)}</cac:{name}>"
  }

  attribute = if scheme.is_empty() { "" } else { " schemeID='{scheme}'" }
  "<cbc:{name}{attribute}>{value}</cbc:{name}>"
}

fn for_client(source: Str, name: Str, identifiers: Str) -> Text {
  source.replace("Acme", name).replace("<cac:Party>", "{identifiers}<cac:Party>")
}

const account = "SupplierAssignedAccountID"
const endpoint = "Party/EndpointID"
const party_id = "Party/PartyIdentification/ID"
const tax_id = "Party/PartyTaxScheme/CompanyID"

test "three clients that are each number 1000 are told apart" {
  acme = element(party_id, "1000", "0184") + element(tax_id, "DE1")
  bolt = element(account, "1000") + element(tax_id, "DE2")
  cole = element(party_id, "1000", "0106")
  january = days(1, 31)
  filed = [
    for_client(order_of([Row { hours: 20 }]), "Acme", acme),
    for_client(invoice("I1", [Row {}], extra: january), "Acme", acme),
    for_client(samples.order("PO-2", [Row {}]), "Bolt", element(tax_id, "DE2")),
    for_client(samples.order("PO-3", [Row {}]), "Cole", cole),
  ]
  drafts = [
    for_client(credit_note("C1", "I1", [Row {}]), "Bolt", bolt),
    for_client(invoice("I2", [Row {}], extra: january), "Acme", acme),
    for_client(invoice("I3", [Row {}], "PO-2", extra: january), "Bolt", bolt),
    for_client(invoice("I4", [Row {}], "PO-3", extra: january), "Cole", cole),
    for_client(hour("I5"), "Acme Ltd", element(endpoint, "1000", "0184")),
    for_client(hour("I6"), "Acme GmbH", element(party_id, "DE1")),
  ]
  expect listed(filed, drafts) == [
    "line 1: invoice I1 is another client's",
    "line 1 period: 2027-01-01 to 2027-01-31 is already billed on invoice I1 line 1",
    "sent",
    "sent",
    "sent",
    "sent",
  ]
}
