// These tests call the real Go code.

test "elements come in document order, with their lines and their places in the tree" {
  page = "<form>\n<select><option>A <b>&amp;</b>&nbsp;B</option></select>\n<input/></form>"
  elements = Xhtml.read_elements(page)
  expect elements.map(element => element.tag) == ["form", "select", "option", "b", "input"]
  expect elements.map(element => element.line) == [1, 2, 2, 2, 3]
  expect elements.map(element => element.parent else -1) == [-1, 0, 1, 2, 0]
  expect elements.map(element => element.end) == [5, 4, 4, 4, 5]
  expect elements[2].text == "A &\u{a0}B"
}

test "other namespaces aren't HTML" {
  elements = Xhtml.read_elements(
    `<h:p xmlns:h="http://www.w3.org/1999/xhtml" xmlns:x="urn:x" x:id="a"><x:input/></h:p>`
  )
  expect elements.map(element => element.tag) == ["p", ""]
  expect not elements[0].has("id")
}

test "a line break in an attribute is a space, unless it's a reference" {
  elements = Xhtml.read_elements("<input\n value='a\r\nb\tc&#10;d'/>")
  expect elements[0].attribute("value") == "a b c\nd"
}

test "a page may begin with a byte-order mark, a declaration and a doctype" {
  page = "\u{feff}<?xml version='1.0' encoding='UTF-8'?><!DOCTYPE html><html/>"
  expect Xhtml.read_elements(page).size == 1
}

test "a page that isn't well-formed XML in UTF-8 is refused" {
  page = each(
    "<form><input></form>",
    "<form><input/>",
    "<input checked/>",
    "<input name='driver' name='owner'/>",
    "<?xml version='1.0' encoding='ISO-8859-1'?><form/>",
  )
  expect Xhtml.read_elements(page) fails glue.LibraryError { .. }
  expect Xhtml.read_elements(concat(["<p>", [0xe9], "</p>"])) fails glue.LibraryError { .. }
}

table Attribute | spelling: Str {
  field_name    | "name"
  kind          | "type"
  prefixed      | "xml:lang"
  plain         | "lang"
}

test "a tag is read just if no attribute is repeated" (attributes: List<Attribute>) {
  written = attributes.map(attribute => "{attribute.spelling}='{attribute}'")
  page = "<input {written.join(each(" ", "\n"))}/>"
  if Set.of(attributes).size == attributes.size {
    expect Xhtml.read_elements(page)[0].attributes.size == attributes.count(one => one != :prefixed)
  } else {
    expect Xhtml.read_elements(page) fails glue.LibraryError { .. }
  }
}

// By the HTML standard, an option's text leaves out HTML's and SVG's scripts, and what's written
// inside a template isn't among its descendants.
table Wrapper  | tag: Str   | namespace: Str                 | is_option_text: Bool {
  bold         | "b"        | ""                             | true
  style        | "style"    | ""                             | true
  script       | "script"   | ""                             | false
  xhtml_script | "script"   | "http://www.w3.org/1999/xhtml" | false
  svg_script   | "script"   | "http://www.w3.org/2000/svg"   | false
  other_script | "script"   | "urn:x"                        | true
  template     | "template" | ""                             | false
  svg_template | "template" | "http://www.w3.org/2000/svg"   | true
}

// Each piece is a word inside some elements. A textarea only has the text that's directly in it.
test "an option or a textarea has just the text that a browser gives it" (
  pieces: List<List<Wrapper>>,
) {
  tag = each("option", "textarea")
  var content = "", expected = ""
  for at, wrappers in pieces {
    var piece = "{at};"
    if wrappers.all(wrapper => tag == "option" and wrapper.is_option_text) { expected.add(piece) }
    for wrapper in wrappers {
      piece = "<{wrapper.tag} xmlns='{wrapper.namespace}'>{piece}</{wrapper.tag}>"
    }

    content.add(piece)
  }

  expect Xhtml.read_elements("<{tag}>{content}</{tag}>")[0].text == expected
}
