// Reads the values of UBL elements. A path such as "Price/PriceAmount" names each element on the
// way down, and none of them may be repeated.
import time { Date }
import ./number { Number }
import ./xml { Element }

pub data Unreadable { reason: Text }

pub const namespace_prefix = "urn:oasis:names:specification:ubl:schema:xsd:"

pub fn unreadable(element: Element, problem: Str) -> Unreadable {
  Unreadable { reason: "{element.name} at XML line {element.line} {problem}" }
}

// An element of another vocabulary can't stand in for UBL's own.
pub fn is_named(element: Element, name: Str) -> Bool {
  element.name == name
    and element.namespace.strip_prefix(namespace_prefix)
      is some("CommonBasicComponents-2" | "CommonAggregateComponents-2")
}

pub fn read_each<T>(
  parent: Element,
  name: Str,
  read_one: fn(Element) -> T fails Unreadable,
) -> List<T> {
  var found = List<T>()
  for child in parent.children {
    if is_named(child, name) { found.push(read_one(child)) }
  }

  found
}

pub fn find(parent: Element, path: Str) -> read Element? {
  (name, below) = path.cut('/')
  if parent.children.count(child => is_named(child, name)) > 1 {
    fail unreadable(parent, "has more than one {name}")
  }

  at = try parent.children.find_where(child => is_named(child, name))
  if below is some(rest) { find(parent.children[at], rest) } else { parent.children[at] }
}

pub fn required(parent: Element, path: Str) -> read Element {
  find(parent, path) else fail unreadable(parent, "has no {path}")
}

// An empty element counts as missing.
pub fn optional_text(parent: Element, path: Str) -> Text? {
  element = try find(parent, path)
  if element.text.is_empty() { none } else { element.text }
}

pub fn text(parent: Element, path: Str) -> Text {
  optional_text(parent, path) else fail unreadable(parent, "has no {path}")
}

// Unlike the others, this follows every repeat along the path. It leaves out empty elements.
pub fn find_all(parent: Element, path: Str) -> List<Element> {
  (name, below) = path.cut('/')
  var found = List<Element>()
  for child in parent.children {
    if not is_named(child, name) { continue }
    match below {
      some(rest) => found.append(find_all(child, rest))
      none => if not child.text.is_empty() { found.push(child) }
    }
  }

  found
}

pub fn all_texts(parent: Element, path: Str) -> List<Text> {
  find_all(parent, path).map(element => element.text)
}

pub fn as_number(element: Element) -> Number {
  if element.children.is_empty() and Number.read(element.text) is some(value) { return value }
  fail unreadable(element, "isn't a decimal number of at most {number.max_places} places")
}

pub fn optional_number(parent: Element, path: Str) -> Number? { as_number(try find(parent, path)) }

pub fn optional_amount(parent: Element, path: Str, currency: Str) -> Number? {
  element = try find(parent, path)
  stated = element.attribute("currencyID") else fail unreadable(element, "has no currencyID")
  if stated != currency { fail unreadable(element, "is in {stated}, not {currency}") }
  as_number(element)
}

pub fn amount(parent: Element, path: Str, currency: Str) -> Number {
  optional_amount(parent, path, currency) else fail unreadable(parent, "has no {path}")
}

fn is_time_zone(suffix: Str) -> Bool {
  match suffix.bytes {
    [] | ['Z'] => true
    ['+' | '-', a, b, ':', c, d] => [a, b, c, d].all(byte => byte.is_digit())
    else => false
  }
}

// A date may end in a time zone, which doesn't change the day that it names.
pub fn optional_date(parent: Element, path: Str) -> Date? {
  element = try find(parent, path)
  day = element.text.first_bytes(10)
  if Date.read(day) is some(date) and is_time_zone(element.text[day.size..]) { return date }
  fail unreadable(element, "isn't a date")
}
