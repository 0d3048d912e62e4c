// Reads XML into a tree with Go's encoding/xml, which answers the port from xml.go. Values cross as
// the text that was written, so no amount is ever a float.
import glue

// An attribute that's in no namespace.
pub data Attribute { name: Text, value: Text }

pub data Element {
  namespace: Text,
  name: Text,
  line: Int,  // Where it starts in the file.
  attributes: List<Attribute>,
  text: Text,  // Its own text, without the white space around it.
  children: List<Element>,
}

pub port Xml {
  // Returns the top `depth` levels. Anything deeper has to be well formed, but is left out.
  parse(source: [u8], depth: u8) readonly -> Element fails glue.LibraryError
}

pub fn Element.attribute(self, name: Str) -> Text? {
  (try @attributes.first_where(attribute => attribute.name == name)).value
}
