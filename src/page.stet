// Finds a form in a page, and the fields that belong to it.
import ./xhtml { Element, Xhtml }

pub type Error = not_xhtml(reason: Text) | no_form | no_such_id(id: Text) | several_forms | not_utf8

pub data Choice { element: Element, is_disabled: Bool, is_in_group: Bool }

// An input, a button, a select or a textarea. Only a select has choices.
pub data Field { element: Element, is_disabled: Bool, choices: List<Choice> }

pub data PageForm { element: Element, fields: List<Field> }

pub type Encoding = multipart | urlencoded | plain_text

// With no id, this takes the page's only form, or else its only multipart one.
pub fn find_form(page: [u8], id: Str?) -> PageForm {
  elements = Xhtml.read_elements(page) catch e { fail Error.not_xhtml("{e.message}") }
  form = choose_form(elements, id)
  if charset_of(elements, form) is some(charset) and charset is not "utf-8" | "utf8" {
    fail Error.not_utf8
  }

  var fields = List<Field>()
  for at, element in elements {
    if element.tag is not "input" | "button" | "select" | "textarea" { continue }
    if is_in_template(elements, at) or owner(elements, at) != form { continue }
    fields.push(Field {
      element,
      is_disabled: is_disabled(elements, at),
      choices: if element.tag == "select" { choices_of(elements, at) } else { [] },
    })
  }

  PageForm { element: elements[form], fields }
}

// A submit button may override the form's method and encoding.
pub fn PageForm.encoding_by(self, button: Element) -> Encoding? {
  method = button.attributes.get("formmethod") else @element.attribute("method")
  enctype = button.attributes.get("formenctype") else @element.attribute("enctype")
  posted_as(method, enctype)
}

pub fn encoding_of(form: Element) -> Encoding? {
  posted_as(form.attribute("method"), form.attribute("enctype"))
}

// Returns none if the form isn't posted. A browser takes an enctype that it doesn't know for the
// default.
fn posted_as(method: Str, enctype: Str) -> Encoding? {
  if not method.equals_no_case_ascii("post") { return none }
  match enctype.lower_ascii() {
    "multipart/form-data" => :multipart
    "text/plain" => :plain_text
    else => :urlencoded
  }
}

fn choose_form(elements: [Element], id: Str?) -> Int {
  var forms = List<Int>()
  for at, element in elements {
    if element.tag == "form" and not is_in_template(elements, at) { forms.push(at) }
  }

  if id is some(wanted) {
    return forms.first_where(at => elements[at].attribute("id") == wanted)
      else fail Error.no_such_id(wanted)
  }

  if forms.is_empty() { fail Error.no_form }
  if forms.size > 1 { forms.retain(at => encoding_of(elements[at]) == :multipart) }
  [form] = forms else fail Error.several_forms
  form
}

// A form is sent in the first encoding that it accepts, or else in its page's.
fn charset_of(elements: [Element], form: Int) -> Text? {
  accepted = first_label(elements[form].keyword("accept-charset"))
  if accepted is some(label) and label != "unknown" { return label }
  for element in elements {
    if element.tag == "meta" and declared_charset(element) is some(label) { return label }
  }

  none
}

fn declared_charset(meta: Element) -> Text? {
  if meta.has("charset") { return first_label(meta.keyword("charset")) }
  if meta.keyword("http-equiv") != "content-type" { return none }
  first_label(try meta.keyword("content").cut_text("charset").1)
}

const around_labels = ascii_set(" \t\r\n,;=\"'")

fn first_label(text: Str) -> Text? {
  try text.split_in(around_labels).first_where(label => not label.is_empty())
}

fn nearest_ancestor(elements: [Element], at: Int, is_wanted: fn(Int) -> Bool) -> Int? {
  var ancestor = try elements[at].parent
  while not is_wanted(ancestor) { ancestor = try elements[ancestor].parent }
  ancestor
}

// A template's content isn't part of the page until a script copies it.
fn is_in_template(elements: [Element], at: Int) -> Bool {
  nearest_ancestor(elements, at, above => elements[above].tag == "template") is not none
}

// A form attribute names the owner, wherever the field is.
fn owner(elements: [Element], at: Int) -> Int? {
  id = elements[at].attributes.get("form")
    else return nearest_ancestor(elements, at, above => elements[above].tag == "form")

  if id.is_empty() { return none }
  for index, element in elements {
    if element.attribute("id") == id and not is_in_template(elements, index) { return index }
  }

  none
}

// A datalist's fields are only there for old browsers, and aren't sent either.
fn is_disabled(elements: [Element], at: Int) -> Bool {
  if elements[at].has("disabled") { return true }
  cause = nearest_ancestor(elements, at, above => match elements[above].tag {
    "datalist" => true
    "fieldset" => elements[above].has("disabled") and not is_in_first_legend(elements, at, above)
    else => false
  })

  cause is not none
}

// A disabled fieldset spares its first legend, which often has the box that enables it.
fn is_in_first_legend(elements: [Element], at: Int, fieldset: Int) -> Bool {
  var child = fieldset + 1
  while child < at {
    if elements[child].tag == "legend" { return at < elements[child].end }
    child = elements[child].end
  }

  false
}

fn choices_of(elements: [Element], select: Int) -> List<Choice> {
  var choices = List<Choice>()
  for at in select + 1..elements[select].end {
    if elements[at].tag != "option" or is_in_template(elements, at) { continue }
    group = nearest_ancestor(elements, at, above => elements[above].tag == "optgroup")
    is_group_disabled = group is some(found) and elements[found].has("disabled")
    choices.push(Choice {
      element: elements[at],
      is_disabled: elements[at].has("disabled") or is_group_disabled,
      is_in_group: group is not none,
    })
  }

  choices
}

pub fn Error.message(self) -> Text {
  match self {
    :not_xhtml(reason) => "can't be read as XHTML: {reason}"
    :no_form => "has no form"
    :no_such_id(id) => "has no form with the id {id}"
    :several_forms => "has several forms. Choose one with --form-id"
    :not_utf8 => "the form's accept-charset, or else the page's charset, isn't UTF-8, "
      + "and no other encoding is supported"
  }
}
