// A slow model of a browser, which lists every body that a small form could send, and the mistakes
// that its validation would have found. It's written from the HTML standard, with a folder's upload
// from the File and Directory Entries API, and calls none of the program's code.

pub table Name {
  a
  b
}

pub table Word | text: Str {
  one          | "1"
  two          | "2"
  blank        | ""
}

pub type Widget =
  | text
  | hidden(Word)
  | box(Word)
  | radio(Word, is_checked: Bool)
  | menu(first: Word, second: Word)
  | prompting_menu(first: Word, second: Word)
  | list_box(first: Word, second: Word, is_selected: Bool)
  | multiple_menu(first: Word, second: Word)
  | upload
  | multiple_upload
  | folder_upload
  | button(Word)
  | nameless_button
  | image

pub data Item { name: Name, widget: Widget, is_required: Bool = false, is_disabled: Bool = false }

// A form that's small enough to list all of its bodies.
pub type Items = List<Item> where it.size <= 5

pub fn Item.names(self) -> List<Text> {
  match @widget {
    :image => ["{@name}.x", "{@name}.y"]
    :nameless_button => []
    else => ["{@name}"]
  }
}

// Each item has a line of its own.
pub fn markup_of(items: [Item]) -> Text {
  items
    .map(item => {
      name = "name='{item.name}'" + if item.is_required { " required=''" } else { "" }
      field = match item.widget {
        :text => "<input {name}/>"
        :hidden(word) => "<input {name} type='hidden' value='{word.text}'/>"
        :box(word) => "<input {name} type='checkbox' value='{word.text}'/>"
        :radio(word, false) => "<input {name} type='radio' value='{word.text}'/>"
        :radio(word, true) => "<input {name} type='radio' value='{word.text}' checked=''/>"
        :menu(first, second) => "<select {name}>{options(first, second)}</select>"
        :prompting_menu(first, second) =>
          "<select {name}><option disabled='' selected=''/>{options(first, second)}</select>"
        :list_box(first, second, is_selected) => "<select {name} size='2'>"
          + "<option{if is_selected { " selected=''" } else { "" }}>{first.text}</option>"
          + "<option>{second.text}</option></select>"
        :multiple_menu(first, second) =>
          "<select {name} multiple=''>{options(first, second)}</select>"
        :upload => "<input {name} type='file'/>"
        :multiple_upload => "<input {name} type='file' multiple=''/>"
        :folder_upload => "<input {name} type='file' webkitdirectory=''/>"
        :button(word) => "<button {name} value='{word.text}'/>"
        :nameless_button => "<button/>"
        :image => "<input {name} type='image'/>"
      }

      if item.is_disabled { "<fieldset disabled=''>{field}</fieldset>" } else { field }
    })
    .join("\n")
}

fn options(first: Word, second: Word) -> Text {
  "<option>{first.text}</option><option>{second.text}</option>"
}

// Entries that a form of items may send, in the short form.
pub const words = [
  "a=", "a=1", "a=2", "b=", "b=1", "b=2", "a@", "a@f", "b@", "b@f", "a.x=1", "a.y=1",
]

// One way to fill in the form. The body is in the short form, with a space after each entry.
pub data Visit { body: Text, mistaken_lines: List<Int> }

// The customer only ever types a Word, and chooses at most `most_files` files at once.
pub fn bodies_of(items: [Item], most_files: Int) -> Set<Text> {
  Set.of(visits_to(items, most_files, _ => true).map(visit => visit.body))
}

// Chooses one of the form's bodies by a generated number.
pub fn pick_body(items: [Item], most_files: Int, pick: u16) -> Text {
  choices = bodies_of(items, most_files).keys()
  choices[Int(pick) % choices.size]
}

pub fn visits_sending(items: [Item], body: Str) -> List<Visit> {
  visits_to(items, body.count("@f"), start => body.starts_with(start))
    .filter(visit => visit.body == body)
}

fn visits_to(items: [Item], most_files: Int, may_start: fn(Str) -> Bool) -> List<Visit> {
  var visits = List<Visit>()
  for clicked in clicks(items) {
    for radio_a in radio_choices(items, :a) {
      for radio_b in radio_choices(items, :b) {
        visits.append(visits_with(items, [clicked, radio_a, radio_b], most_files, may_start))
      }
    }
  }

  visits
}

// `chosen` has the positions of the button that's clicked and the radios that are checked.
fn visits_with(
  items: [Item],
  chosen: [Int],
  most_files: Int,
  may_start: fn(Str) -> Bool,
) -> List<Visit> {
  var visits: List<Visit> = [Visit { body: "", mistaken_lines: [] }]
  for index, item in items {
    if item.is_disabled { continue }
    endings = outputs(item, chosen.has(index), most_files).map(body => Visit {
      body,
      mistaken_lines: if is_missing(items, chosen, index, body) { [index + 1] } else { [] },
    })

    visits = visits.flat_map(start => endings.map(ending => Visit {
      body: start.body + ending.body,
      mistaken_lines: start.mistaken_lines + ending.mistaken_lines,
    }))

    visits.retain(visit => may_start(visit.body))
  }

  visits
}

// This is the standard's "suffering from being missing".
fn is_missing(items: [Item], chosen: [Int], index: Int, sent: Str) -> Bool {
  item = items[index]
  match item.widget {
    :text => item.is_required and sent == "{item.name}= "
    :upload | :multiple_upload | :folder_upload => item.is_required and sent == "{item.name}@ "
    :box(_) | :prompting_menu(_, _) | :list_box(_, _, _) | :multiple_menu(_, _) =>
      item.is_required and sent == ""

    // Only the first option can be a placeholder. The customer may have chosen a blank second one.
    :menu(_, second) => item.is_required and sent == "{item.name}= " and second != :blank

    // A group is one mistake, which is put down to its first enabled radio.
    :radio(_, _) => items.any(other => is_radio(other, item.name) and other.is_required)
      and not chosen.any(at => at != nothing and is_radio(items[at], item.name))
      and items[..index].all(other => other.is_disabled or not is_radio(other, item.name))

    :hidden(_) | :button(_) | :nameless_button | :image => false
  }
}

fn is_radio(item: Item, name: Name) -> Bool { item.name == name and item.widget is :radio(_, _) }

const nothing = -1

fn clicks(items: [Item]) -> List<Int> {
  var buttons = List<Int>()
  for index, item in items {
    if item.widget is :button(_) | :nameless_button | :image and not item.is_disabled {
      buttons.push(index)
    }
  }

  if buttons.is_empty() { [nothing] } else { buttons }
}

// The customer leaves the group as it started, or picks an enabled radio.
fn radio_choices(items: [Item], name: Name) -> List<Int> {
  var choices: List<Int> = [nothing]
  for index, item in items {
    if item.name == name and item.widget is :radio(_, is_checked) {
      if is_checked { choices[0] = index }
      if not item.is_disabled { choices.push(index) }
    }
  }

  choices
}

fn outputs(item: Item, is_chosen: Bool, most_files: Int) -> List<Text> {
  name = item.name
  match item.widget {
    :text => Word.all.map(word => entry(name, word))
    :hidden(word) => [entry(name, word)]
    :box(word) => ["", entry(name, word)]
    :radio(word, _) | :button(word) => if is_chosen { [entry(name, word)] } else { [""] }
    :menu(first, second) => [entry(name, first), entry(name, second)]
    :prompting_menu(first, second) | :list_box(first, second, _) => [
      "",
      entry(name, first),
      entry(name, second),
    ]
    :multiple_menu(first, second) => [
      "",
      entry(name, first),
      entry(name, second),
      entry(name, first) + entry(name, second),
    ]
    :upload => ["{name}@ ", "{name}@f "]
    :multiple_upload | :folder_upload =>
      ["{name}@ "] + List.filled_by(most_files, n => "{name}@f ".repeat(n + 1))
    :nameless_button => [""]
    :image => if is_chosen { ["{name}.x=1 {name}.y=1 "] } else { [""] }
  }
}

fn entry(name: Name, word: Word) -> Text { "{name}={word.text} " }

// Generated forms seldom have several controls that compete for one entry, so these are every form
// of `size` controls that have the same name and can send the same value.
pub fn crowded_forms(size: Int) -> List<List<Item>> {
  widgets: List<Widget> = [
    :text,
    :box(:one),
    :radio(:one, false),
    :radio(:two, false),
    :multiple_menu(:one, :two),
  ]
  items = widgets.map(widget => Item { name: :a, widget, is_required: true })
    + (widgets + [:hidden(:one), :radio(:one, true), :button(:one)]).map(widget => Item {
      name: :a,
      widget,
    })

  var forms: List<List<Item>> = [[]]
  for _ in 0..size {
    forms = forms.flat_map(form => items.map(item => form + [item]))
  }

  forms
}
