import ./documents { Identifier }
import ./samples { Row }

const supplied = """
  [
    \{"client": "ACME", "currency": "EUR", "mode": "half_even", "step": 0.01, "tax": "per_line"},
    \{"currency": "JPY", "mode": "down", "step": "1", "tax": "per_group"},
    \{"currency": "EUR", "mode": "half_up", "step": 0.01, "tax": "per_group"}
  ]
  """

fn chosen_rule(client: Str, currency: Str) -> Text? {
  identifiers: List<Identifier> = [Identifier { key: "123" }, Identifier { key: client }]
  rule = try rule_for(parse(supplied), Client { identifiers }, currency)
  "{rule.mode} {rule.step}"
}

test chosen_rule {
  "acme", "EUR"  => "half_even 0.01"
  "acme", "JPY"  => "down 1"
  "other", "EUR" => "half_up 0.01"
  "acme", "USD"  => none
}

test "a mistake in the rules is refused" {
  (right, wrong) = each(("client", "cleint"), ("0.01", "0"), ("0.01", "-1"), ("down", "near"))
  expect parse(supplied.replace(right, wrong)) fails json.Error { .. }
}

expect parse(supplied.replace("JPY", "jpy")) fails json.Error { .. }

test "a rule's currency has to look like one" (currency: Text) {
  written = supplied.replace(`"JPY"`, json.encode(currency))
  is_read = {
    _ = parse(written)
    true
  } catch _ {
    false
  }

  expect is_read == (currency.size == 3 and currency.bytes.all(letter => 'A' <= letter <= 'Z'))
}

test "spacing and case change no client, item or rule" {
  name = "ACME" + each(" ", "  ", "\t", "\n    ", "\u{a0}", " \u{202f}") + "ltd"
  plain =
    samples.as_bill(samples.invoice("A", [Row { item: "Acme Ltd" }]).replace("Acme<", "Acme Ltd<"))
  spaced = samples.as_bill(samples.invoice("A", [Row { item: name }]).replace("Acme<", "{name}<"))
  expect spaced.client.is_same(plain.client) and spaced.lines[0].item.is_same(plain.lines[0].item)

  rule = Rule { ..parse(supplied)[0], client: name }
  expect rule_for([rule], plain.client, "EUR") is not none
}
