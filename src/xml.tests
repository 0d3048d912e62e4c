fn refusal(source: [u8]) -> Text {
  _ = Xml.parse(source, 2) catch e { return e.message }
  "accepted"
}

test "prefixes are resolved, and text is put together" {
  source = "\u{feff}<p:a xmlns:p='urn:x'>\n<p:b p:c='no' c='EUR'> 1<!-- -->2<![CDATA[.5]]>&#48; </p:b></p:a>"
  [child] = Xml.parse(source, 2).children else panic("there's one child")
  expect child.namespace == "urn:x" and child.name == "b" and child.line == 2
  expect child.text == "12.50" and child.attribute("c") == "EUR"
}

test "Latin-1 is decoded" {
  source = concat(["<?xml version='1.0' encoding='iso-8859-1'?><a>", [0xa3], "</a>"])
  expect Xml.parse(source, 1).text == "£"
}

test "deep nesting is left out" {
  root = Xml.parse("<a>".repeat(100_000) + "</a>".repeat(100_000), 2)
  expect root.children.size == 1 and root.children[0].children.is_empty()
}

test refusal {
  ""                  => "there's no XML in it"
  "<a/><a/>"          => "line 1: a second root element"
  "<a/>x"             => "line 1: text outside the root element"
  "<a b='1' b='2'/>"  => "line 1: b is given twice"
  "<a><b>"            => "XML syntax error on line 1: unexpected EOF"
  "<a><b><c></b></a>" => "XML syntax error on line 1: element <c> closed by </b>"
}

test "an entity can't bring in a file" {
  source = "<!DOCTYPE a [<!ENTITY x SYSTEM 'secret.txt'>]><a>&x;</a>"
  expect refusal(source).contains("invalid character entity &x;")
}

test "bytes that aren't UTF-8 are refused" {
  (before, after) = each(("<a", "/>"), ("<a>", "</a>"), ("<a b='", "'/>"), ("<a>&", ";</a>"))
  expect refusal(concat([before, [0xff], after])).starts_with("XML syntax error")
}
