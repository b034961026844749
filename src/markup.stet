// Works out from a form's markup what a browser could send, following the HTML standard's steps
// for "constructing the entry list".
import ./file_kinds
import ./form { Constraint, Control, Form, Group, Input, Kind, Menu, Stops, float_error, rounding }
import ./formats { Format }
import ./page { Encoding, Field, PageForm }
import ./pattern_syntax
import ./submission { with_line_feeds }
import ./xhtml { Element }

// What a field does when the form is submitted. Only an enabled one is a button here.
type Role = disabled | data_field | button(posts_as: Encoding?)

// A field, as the controls that it would add to the form.
type Member { role: Role, controls: List<Control> }

// `varying` names the hidden or read-only fields whose values differ from one visit to the next.
pub fn form_of(source: PageForm, varying: [Text] = []) -> Form {
  members = source.fields.map(field => Member {
    role: role_of(source, field),
    controls: controls_of(field, varying),
  })

  encodings = encodings_of(source, members)
  var form = Form {
    controls: [],
    always_answered: if always_sends_click(members) { [:buttons] } else { [] },
    disabled_names: names_in(members, role => role is :disabled),
    all_names: names_in(members, _ => true),
    sends_multipart: encodings.has(:multipart),
    sends_urlencoded: encodings.has(:urlencoded),
  }

  for member in take members {
    if is_kept(member.role, form.sends_multipart) { form.controls.append(member.controls) }
  }

  radios = source.fields.filter(field => type_of(field.element) == "radio")
  for name, group in radios.group_by(radio => name_of(radio.element)) {
    settle_radios(edit form, name, group)
  }

  form
}

fn role_of(source: PageForm, field: Field) -> Role {
  if field.is_disabled { return :disabled }
  if is_submit(field.element) { :button(source.encoding_by(field.element)) } else { :data_field }
}

// The ways that the form can be posted: each button's, or its own if it has no button.
fn encodings_of(source: PageForm, members: [Member]) -> List<Encoding?> {
  var encodings = List<Encoding?>()
  for member in members {
    if member.role is :button(encoding) { encodings.push(encoding) }
  }

  if encodings.is_empty() { [page.encoding_of(source.element)] } else { encodings }
}

// Pressing Enter clicks a button too, so only one that sends nothing can go unseen.
fn always_sends_click(members: [Member]) -> Bool {
  members.any(member => member.role == :button(:multipart))
    and not members.any(member => member.role == :button(:multipart) and member.controls.is_empty())
}

fn names_in(members: [Member], is_wanted: fn(Role) -> Bool) -> Set<Text> {
  var names = Set<Text>()
  for member in members {
    if not is_wanted(member.role) { continue }
    for control in member.controls { names.extend(control.names()) }
  }

  names
}

// A button that posts another way can't be in a multipart body. But a form that never posts
// multipart is ruled out for that, and keeps its buttons so that a click isn't also called unknown.
fn is_kept(role: Role, sends_multipart: Bool) -> Bool {
  match role {
    :disabled => false
    :data_field => true
    :button(encoding) => encoding == :multipart or not sends_multipart
  }
}

// A customer can't uncheck a radio, and one `required` applies to the whole group.
fn settle_radios(edit form: Form, name: Str, radios: [Field]) {
  checked = radios.last_where(radio => radio.element.has("checked"))
  group = Group.radios(name)
  if checked is some(radio) and not radio.is_disabled and not name.is_empty() {
    form.always_answered.push(group)
  }

  is_required = checked is none and radios.any(radio => radio.element.has("required"))
  for edit control in form.controls {
    if control.group() == group { control.is_required = is_required }
  }
}

// Returns an input's or a button's type, or else the tag.
fn type_of(element: Element) -> Text {
  keyword = element.keyword("type")
  match element.tag {
    "input" => if keyword is "select" | "textarea" { "text" } else { keyword }
    "button" => if keyword is "reset" | "button" { keyword } else { "submit" }
    else => element.tag
  }
}

fn is_submit(element: Element) -> Bool { type_of(element) is "submit" | "image" }

fn name_of(element: Element) -> Text { as_sent(element.attribute("name")) }

fn as_sent(name: Str) -> Text {
  with_line_feeds(name).replace("\n", "%0D%0A").replace("\"", "%22")
}

fn controls_of(field: Field, varying: [Text]) -> List<Control> {
  element = field.element
  name = name_of(element)
  line = element.line
  if type_of(element) == "image" {
    prefix = if name.is_empty() { "" } else { "{name}." }
    return [Control { name: "{prefix}x", kind: :image("{prefix}y"), line }]
  }

  if name.is_empty() { return [] }
  kind = kind_of(field, varying.has(name)) else return []
  constraint = constraint_of(element, kind)
  control = Control { name, kind, is_required: is_required(element), constraint, line }
  direction = direction_of(element) else return [control]
  [control, direction]
}

// A dirname attribute adds a field that says which way the text runs.
fn direction_of(element: Element) -> Control? {
  name = as_sent(element.attribute("dirname"))
  if name.is_empty() { return none }
  kind = type_of(element)
  if kind is "select" | "checkbox" | "radio" | "file" or element.tag == "button" { return none }
  if format_of(element) is not :line | :lines | :email | :emails | :url { return none }

  menu = Menu { options: ["ltr", "rtl"], may_be_empty: kind == "submit" }
  Control { name, kind: :menu(menu), line: element.line }
}

fn is_required(element: Element) -> Bool {
  element.has("required") and not is_submit(element) and not is_read_only(element)
}

fn constraint_of(element: Element, kind: Kind) -> Constraint? {
  if kind is :upload(_) {
    kinds = file_kinds.parse(element.attribute("accept"))
    return if kinds.is_empty() { none } else { :accept(kinds) }
  }

  if kind is not :typed(_) or is_read_only(element) { return none }
  format = format_of(element)
  match format {
    :number | :date | :month | :week | :time | :date_time => :steps(try stops_of(element, format))
    :line | :email | :emails | :url => {
      source = try element.attributes.get("pattern")
      if pattern_syntax.parse(source) is some(pattern) {
        :pattern(pattern)
      } else {
        :unchecked_pattern
      }
    }
    :lines | :range | :color => none
  }
}

fn is_read_only(element: Element) -> Bool {
  match type_of(element) {
    "hidden" => true
    "select" | "checkbox" | "radio" | "file" | "range" | "color" => false
    else => element.has("readonly")
  }
}

// Returns none for a field that's never sent.
fn kind_of(field: Field, is_varying: Bool) -> Kind? {
  element = field.element
  value = with_line_feeds(element.attribute("value"))
  match type_of(element) {
    "reset" | "button" => none
    "submit" if element.tag == "input" and not element.has("value") => :button(none)
    "submit" => :button(value)
    "checkbox" => :checkbox(if element.has("value") { value } else { "on" })
    "radio" => :radio(if element.has("value") { value } else { "on" })
    "file" => :upload(element.has("multiple") or element.has("webkitdirectory"))
    "select" => :menu(menu_of(field))
    "hidden" if element.keyword("name") == "_charset_" => :fixed("UTF-8")
    else => text_kind_of(element, is_varying)
  }
}

fn text_kind_of(element: Element, is_varying: Bool) -> Kind {
  format = format_of(element)
  if not is_read_only(element) { return :typed(input_of(element, format)) }
  if is_varying { return :typed(Input { format, is_varying }) }

  initial = initial_text(element, format)
  if not is_wrapped(element) { return :fixed(initial) }
  :typed(Input { format, initial, is_wrapped: true, is_locked: true })
}

fn initial_text(element: Element, format: Format) -> Text {
  value = if element.tag == "textarea" { element.text[..] } else { element.attribute("value") }
  format.sanitize(with_line_feeds(value))
}

fn is_wrapped(element: Element) -> Bool {
  element.tag == "textarea" and element.keyword("wrap") == "hard"
}

// A browser treats a type that it doesn't know as text.
fn format_of(element: Element) -> Format {
  match type_of(element) {
    "textarea" | "hidden" => :lines
    "email" => if element.has("multiple") { :emails } else { :email }
    "url" => :url
    "number" => :number
    "range" => :range
    "color" => :color
    "date" => :date
    "month" => :month
    "week" => :week
    "time" => :time
    "datetime-local" => :date_time
    else => :line
  }
}

fn input_of(element: Element, format: Format) -> Input {
  low = rank_in(element, "min", format)
  high = rank_in(element, "max", format)
  match format {
    :range => slider_of(element, low, high)
    :number | :date | :month | :week | :time | :date_time | :color => Input { format, low, high }
    :line | :lines | :email | :emails | :url => Input {
      format,
      min_length: count_in(element, "minlength"),
      max_length: count_in(element, "maxlength"),
      initial: initial_text(element, format),
      is_wrapped: is_wrapped(element),
    }
  }
}

// A page may write a value in more ways than a browser sends it.
fn rank_in(element: Element, attribute: Str, format: Format) -> F64? {
  text = element.attribute(attribute)
  format.rank(format.sanitize(text))
}

fn slider_of(element: Element, min_given: F64?, max_given: F64?) -> Input {
  low = min_given else 0.0
  high = max(max_given else 100.0, low)
  slider = Input { format: :range, low, high }
  step = step_of(element, 1.0) else return slider
  base = min_given else rank_in(element, "value", :range) else 0.0

  // With no stop between its limits, a slider isn't held to its steps.
  first = ((low - base) / step - rounding).ceil()
  if first > (high - base) / step + rounding { return slider }
  Input { ..slider, stops: Stops { base, step } }
}

// Where browsers depart from the standard, this gives their stops as well as its own.
fn stops_of(element: Element, format: Format) -> List<Stops>? {
  // A time's step is in seconds, and its rank in milliseconds.
  (default, unit) = if format is :time | :date_time { (60.0, 1000.0) } else { (1.0, 1.0) }
  step = (try step_of(element, default)) * unit
  base = rank_in(element, "min", format) else rank_in(element, "value", format) else 0.0
  if format == :number {
    loose_base = leading_number(element, "min") else leading_number(element, "value") else 0.0
    return [Stops { base, step }, Stops { base: loose_base, step }]
  }

  // Browsers round a step to whole months, weeks, days or milliseconds, with a half going up.
  [Stops { base, step }, Stops { base, step: max((step * (1.0 + float_error)).round(), 1.0) }]
}

// The standard reads " +5px" as 5, where some browsers ignore it.
fn leading_number(element: Element, attribute: Str) -> F64? {
  text = element.attribute(attribute).trim_start()
  for end in reverse 0..text.skip(0, in_numbers) {
    if text.first_bytes(end + 1).to_float() is some(number) { return number }
  }

  none
}

const in_numbers = ascii_set("0123456789+-.eE")

// A step is a plain number, whatever the input's format. Returns none for "any", and for other
// words too, since browsers differ on such as "5px".
fn step_of(element: Element, default: F64) -> F64? {
  text = element.attribute("step")
  if text.is_empty() { return default }
  step = try formats.number_of(text)
  if step > 0.0 { step } else { default }
}

// A browser ignores whatever follows the digits.
fn count_in(element: Element, attribute: Str) -> Int? {
  text = element.attribute(attribute).trim_start().trim_prefix("+")
  text[..text.skip(0, digits)].parse_digits(10)
}

const digits = ascii_set("0123456789")

fn menu_of(select: Field) -> Menu {
  enabled = select.choices.filter(choice => not choice.is_disabled)
  is_multiple = select.element.has("multiple")
  is_list = is_multiple or (count_in(select.element, "size") else 1) > 1

  // A menu that starts on a disabled prompt sends nothing, and a list can always be cleared.
  starts_empty = match select.choices.last_where(choice => choice.element.has("selected")) {
    some(selected) => selected.is_disabled
    none => enabled.is_empty()
  }

  // Only a drop-down menu's first option, outside any group, can be a placeholder.
  may_prompt = not is_list and select.choices.first() is some(first) and not first.is_in_group
  answers = select.choices[if may_prompt { 1 } else { 0 }..]

  Menu {
    options: enabled.map(choice => value_of_option(choice.element)),
    is_multiple,
    may_be_empty: is_list or starts_empty,
    has_blank_answer: answers.any(
      choice => not choice.is_disabled and value_of_option(choice.element).is_empty()
    ),
  }
}

fn value_of_option(option: Element) -> Text {
  if option.has("value") { return with_line_feeds(option.attribute("value")) }
  option.text.words().list().join(" ")
}
