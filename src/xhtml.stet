// Reads a page with Go's encoding/xml. xhtml.go answers the port.
import glue

// A page is a list of its elements in document order, so it can nest to any depth.
pub data Element {
  // This is empty for an element of another namespace, such as SVG's.
  tag: Text,
  // These leave out the attributes that have a prefix.
  attributes: Map<Text, Text>,
  // For an option or a textarea, this is its text as a browser has it. For the rest, it's empty.
  text: Text,
  line: Size,
  parent: Size?,
  // The position that follows the element's last descendant.
  end: Size,
}

pub port Xhtml {
  // Fails unless the page is well-formed XML in UTF-8.
  read_elements(page: [u8]) readonly -> List<Element> fails glue.LibraryError
}

pub fn Element.has(self, attribute: Str) -> Bool { @attributes.has(attribute) }

// HTML treats most missing attributes as empty ones.
pub fn Element.attribute(self, name: Str) -> Str {
  if @attributes.get(name) is some(value) { value } else { "" }
}

// The case of a keyword, such as a type or a method, doesn't matter.
pub fn Element.keyword(self, name: Str) -> Text { @attribute(name).lower_ascii() }
