// The rounding rules that the billing desk supplies.
import json { Json }
import ./documents { Client }
import ./number { Positive, Rounding }

// Whether tax is rounded once for each tax group, or on each line, discount and charge in it.
pub type TaxRounding = per_group | per_line

// A rule for any other text would never apply, and its drafts would get a later one.
pub type Currency = Text
  where it.size == 3 and it.bytes.all(letter => 'A' <= letter <= 'Z'),
    "must be three capitals, such as EUR"

pub data Rule {
  client: Text?,
  currency: Currency?,
  mode: Round,
  step: Positive,
  tax: TaxRounding,
  payable_step: Positive?,
}

pub Rule is Json

pub fn Rule.rounding(self) -> Rounding { Rounding { step: @step, mode: @mode } }

pub fn Rule.payable_rounding(self) -> Rounding {
  Rounding { step: @payable_step else @step, mode: @mode }
}

// It's strict, since a misspelled "client" would make a rule apply to everyone.
pub fn parse(source: [u8]) -> List<Rule> { json.decode_strict<List<Rule>>(source) }

fn Rule.applies_to(self, client: Client, currency: Str) -> Bool {
  if @currency is some(only) and only != currency { return false }
  key = documents.name_key(@client else return true)
  client.identifiers.any(identifier => identifier.key == key)
}

pub fn rule_for(rules: [Rule], client: Client, currency: Str) -> Rule? {
  rules.first_where(rule => rule.applies_to(client, currency))
}
