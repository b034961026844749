// A slow model of a browser, which lists every body that a small form could send. It's written from
// the HTML standard, and calls none of the program's code.

pub table Name {
  a
  b
}

pub table Digit | text: Str {
  one           | "1"
  two           | "2"
}

pub type Widget =
  | text
  | hidden(Digit)
  | box(Digit)
  | radio(Digit, is_checked: Bool)
  | menu
  | prompting_menu
  | multiple_menu
  | upload
  | multiple_upload
  | button(Digit)
  | nameless_button
  | image

pub data Item { name: Name, widget: Widget, is_disabled: Bool }

pub fn markup_of(items: [Item]) -> Text {
  options = "<option>1</option><option>2</option>"
  items
    .map(item => {
      name = "name='{item.name}'"
      field = match item.widget {
        :text => "<input {name}/>"
        :hidden(digit) => "<input {name} type='hidden' value='{digit.text}'/>"
        :box(digit) => "<input {name} type='checkbox' value='{digit.text}'/>"
        :radio(digit, false) => "<input {name} type='radio' value='{digit.text}'/>"
        :radio(digit, true) => "<input {name} type='radio' value='{digit.text}' checked=''/>"
        :menu => "<select {name}>{options}</select>"
        :prompting_menu => "<select {name}><option disabled='' selected=''/>{options}</select>"
        :multiple_menu => "<select {name} multiple=''>{options}</select>"
        :upload => "<input {name} type='file'/>"
        :multiple_upload => "<input {name} type='file' multiple=''/>"
        :button(digit) => "<button {name} value='{digit.text}'/>"
        :nameless_button => "<button/>"
        :image => "<input {name} type='image'/>"
      }

      if item.is_disabled { "<fieldset disabled=''>{field}</fieldset>" } else { field }
    })
    .join("")
}

// Returns the bodies in the short form, with a space after each entry. The customer only ever types
// 1 or 2, and chooses at most `most_files` files at once.
pub fn bodies_of(items: [Item], most_files: Int) -> Set<Text> {
  var bodies = Set<Text>()
  for clicked in clicks(items) {
    for radio_a in radio_choices(items, :a) {
      for radio_b in radio_choices(items, :b) {
        var so_far: List<Text> = [""]
        for index, item in items {
          if item.is_disabled { continue }
          endings = outputs(item, [clicked, radio_a, radio_b].has(index), most_files)
          so_far = so_far.flat_map(start => endings.map(ending => start + ending))
        }

        bodies.extend(so_far)
      }
    }
  }

  bodies
}

const nothing = -1

fn clicks(items: [Item]) -> List<Int> {
  var buttons = List<Int>()
  for index, item in items {
    if item.widget is :button(_) | :nameless_button | :image and not item.is_disabled {
      buttons.push(index)
    }
  }

  if buttons.is_empty() { [nothing] } else { buttons }
}

// The customer leaves the group as it started, or picks an enabled radio.
fn radio_choices(items: [Item], name: Name) -> List<Int> {
  var choices: List<Int> = [nothing]
  for index, item in items {
    if item.name == name and item.widget is :radio(_, is_checked) {
      if is_checked { choices[0] = index }
      if not item.is_disabled { choices.push(index) }
    }
  }

  choices
}

fn outputs(item: Item, is_chosen: Bool, most_files: Int) -> List<Text> {
  name = item.name
  match item.widget {
    :text | :menu => ["{name}=1 ", "{name}=2 "]
    :hidden(digit) => ["{name}={digit.text} "]
    :box(digit) => ["", "{name}={digit.text} "]
    :radio(digit, _) | :button(digit) => if is_chosen { ["{name}={digit.text} "] } else { [""] }
    :prompting_menu => ["", "{name}=1 ", "{name}=2 "]
    :multiple_menu => ["", "{name}=1 ", "{name}=2 ", "{name}=1 {name}=2 "]
    :upload => ["{name}@ ", "{name}@f "]
    :multiple_upload => ["{name}@ "] + List.filled_by(most_files, n => "{name}@f ".repeat(n + 1))
    :nameless_button => [""]
    :image => if is_chosen { ["{name}.x=1 {name}.y=1 "] } else { [""] }
  }
}
