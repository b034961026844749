// The reasons why a form can't have sent a body. Those found here hold in whatever order the
// entries came, and say more than the place where a search got stuck.
part conflict_meanings, proofs/conflicts

import ./form { Control, Form, Group }
import ./readings { has_sent, is_answered_before, is_in, is_reading, splits }
import ./submission { Entry }

pub type Conflict =
  | never_posts_multipart
  | never_posts_urlencoded
  | unknown(name: Text)
  | disabled(name: Text)
  | two_answers(name: Text)
  | not_offered(Entry)
  | too_many(name: Text, count: Int, most: Int)
  | too_few(name: Text, count: Int, least: Int)
  | lost(name: Text, line: Size)  // The control on this line had to send an entry, and didn't.
  | two_buttons(names: List<Text>)
  | no_button(names: List<Text>)
  | out_of_order(Entry, after: Entry?)

// Nothing counts as missing from a damaged body, since it may have been in the rest.
pub fn find(form: Form, entries: [Entry], is_whole: Bool) -> List<Conflict> {
  claim every conflict in result { is_true(form, entries, conflict) }
  claim every bounds: List<Int> {
    if form.sends_multipart and is_reading(form, entries, bounds) { result.is_empty() }
  } by {
    if not result.is_empty() { reading_refutes(form, entries, bounds, result[0]) }
  }

  claim form.sends_multipart or result.has(:never_posts_multipart)
  claim is_whole or not result.any(is_about_loss)
  claim spares_boxes(form, result)
  claim every name: Text {
    if is_answered_twice(form, entries, name) { result.has(:two_answers(name)) }
  }

  var conflicts = List<Conflict>()
  if not form.sends_multipart { conflicts.push(:never_posts_multipart) }

  by_name = entries.group_by(entry => entry.name)
  for name, sent in by_name {
    invariant every done: Text {
      if is_answered_twice(form, entries, done) and not _rest.has(done) {
        conflicts.has(:two_answers(done))
      }
    }

    if excess_in(form, name, sent, proof_only(entries)) is some(conflict) {
      conflicts.push(conflict)
    }
  }

  if extra_buttons(form, entries) is some(conflict) { conflicts.push(conflict) }
  if not is_whole { return conflicts }

  for name in Set.of(form.controls.flat_map(control => control.names())) {
    sent = if by_name.get(name) is some(found) { found[..] } else { [] }
    if loss_in(form, name, sent, proof_only(entries)) is some(conflict) { conflicts.push(conflict) }
  }

  if half_click(form, entries) is some(conflict) { conflicts.push(conflict) }
  if missing_button(form, entries) is some(conflict) { conflicts.push(conflict) }
  conflicts
}

// The reason for a body that ends just before a control that had to send something. A button is
// only the last of those that could have been clicked.
pub fn unsent(form: Form, control: Control) -> Conflict {
  if is_button(control) {
    :no_button(button_names(form))
  } else {
    :lost(control.name, control.line)
  }
}

// The reason for a body that ends partway through a control's run.
pub fn unfinished(control: Control) -> Conflict {
  :lost(if control.kind is :image(y_name) { y_name } else { control.name }, control.line)
}

// Looks for what shouldn't be there among the entries that have this name.
fn excess_in(form: Form, name: Str, sent: [Entry], entries: ProofOnly<List<Entry>>) -> Conflict? {
  proved require identical(sent, named(entries, name)) and not sent.is_empty()
  claim if result is some(conflict) { is_true(form, entries, conflict) }
  claim if is_answered_twice(form, entries, name) {
    result is some(:two_answers(flagged)) and flagged == name
  }

  claim result is not some(:too_few(_, _, _) | :lost(_, _) | :no_button(_))

  controls = form.controls.filter(control => control.has_name(name))
  if controls.is_empty() {
    if has_two_ignored_answers(form, name, sent) { return :two_answers(name) }
    return if form.disabled_names.has(name) { :disabled(name) } else { :unknown(name) }
  }

  if has_two_answers(controls, sent) { return :two_answers(name) }
  if sent.first_where(entry => not is_offered(controls, entry)) is some(entry) {
    return :not_offered(entry)
  }

  most = try most_entries(controls)
  if sent.size > most { :too_many(name, sent.size, most) } else { none }
}

fn is_offered(controls: [Control], entry: Entry) -> Bool {
  controls.any(control => control.offers(entry))
}

// Other controls may share a radio group's name, as a box for "other" does. Their entries aren't
// answers.
fn has_two_answers(controls: [Control], sent: [Entry]) -> Bool {
  proved require not controls.is_empty()
  claim result == are_two_answers(controls, sent)

  if controls.all(control => control.kind is :radio(_)) { return sent.size >= 2 }
  if not controls.any(control => control.kind is :radio(_)) { return false }

  others = controls.filter(control => control.kind is not :radio(_))
  proof count_same(
    sent,
    entry => is_answer(controls, entry),
    entry => is_offered(controls, entry) and not is_offered(others, entry),
  )
  sent.count(entry => is_offered(controls, entry) and not is_offered(others, entry)) >= 2
    or (most_entries(others) is some(most) and sent.size >= most + 2)
}

// `sent` is the entries that have this name.
pub fn has_two_ignored_answers(form: Form, name: Str, sent: [Entry]) -> Bool {
  claim result == (form.ignored.get(name) is some(own) and are_two_answers(own, sent))

  controls = form.ignored.get(name) else return false
  not controls.is_empty() and has_two_answers(controls, sent)
}

// Returns none if there's no limit. The radios of one name send one entry between them.
fn most_entries(controls: [Control]) -> Int? {
  claim (result is none) == controls.any(control => control.kind is :upload(true))
  claim if result is some(most) {
    most == controls.sum(room_in) + Int(controls.any(control => control.kind is :radio(_)))
  }

  var most = if controls.any(control => control.kind is :radio(_)) { 1 } else { 0 }
  for control in controls {
    if control.kind is not :radio(_) { most += try control.most_entries() }
  }

  most
}

// Looks for what's missing among the entries that have this name.
fn loss_in(form: Form, name: Str, sent: [Entry], entries: ProofOnly<List<Entry>>) -> Conflict? {
  proved require identical(sent, named(entries, name))
  claim if result is some(conflict) {
    is_true(form, entries, conflict) and spares_box(form, conflict)
  }

  controls = form.controls.filter(control => control.has_name(name))
  certain = controls.filter(control => control.always_sends())
  prove certain.size
    == form.controls.count(control => control.has_name(name) and control.always_sends())
  is_group = controls.any(control => control.kind is :radio(_))
  least = certain.size + if is_group and form.always_answered.has(:radios(name)) { 1 } else { 0 }
  if sent.size < least { return :too_few(name, sent.size, least) }

  // An entry that no control offers has been reported, and may be the missing one with a new value.
  if not sent.all(entry => is_offered(controls, entry)) { return none }
  control = try certain.first_where(control => not sent.any(entry => control.offers(entry)))

  prove any other in form.controls { identical(other, control) }
  :lost(name, control.line)
}

fn is_button(control: Control) -> Bool { control.group() == :buttons }

fn extra_buttons(form: Form, entries: [Entry]) -> Conflict? {
  claim if result is some(conflict) {
    conflict is :two_buttons(_) and is_true(form, entries, conflict)
  }

  buttons = form.controls.filter(is_button)

  // An image button's second entry isn't another click.
  clicks = entries.filter(
    entry => is_offered(buttons, entry) and form.controls.all(control => {
      not control.offers(entry) or (is_button(control) and control.name == entry.name)
    })
  )

  proof filter_same(
    entries,
    entry => is_click(form, entry),
    entry => is_offered(buttons, entry) and form.controls.all(control => {
      not control.offers(entry) or (is_button(control) and control.name == entry.name)
    }),
  )
  if clicks.size >= 2 { :two_buttons(clicks.map(entry => entry.name)) } else { none }
}

fn missing_button(form: Form, entries: [Entry]) -> Conflict? {
  claim if result is some(conflict) {
    is_true(form, entries, conflict) and spares_box(form, conflict)
  }

  if not form.always_answered.has(:buttons) { return none }
  buttons = form.controls.filter(is_button)
  if entries.any(entry => buttons.any(button => button.has_name(entry.name))) { return none }
  :no_button(button_names(form))
}

fn button_names(form: Form) -> List<Text> {
  claim if form.always_answered.has(:buttons) { are_all_buttons(form, result) }

  Set.of(form.controls.filter(is_button).map(button => button.name)).keys()
}

// An image button sends both of its coordinates or neither.
fn half_click(form: Form, entries: [Entry]) -> Conflict? {
  claim if result is some(conflict) {
    is_true(form, entries, conflict) and spares_box(form, conflict)
  }

  for control in form.controls {
    :image(y_name) = control.kind else continue
    has_x = entries.any(entry => entry.name == control.name)
    if has_x == entries.any(entry => entry.name == y_name) { continue }

    // Another kind of control may have sent the one that's there.
    (sent, lost) = if has_x {
      (control.name[..], y_name[..])
    } else {
      (y_name[..], control.name[..])
    }

    if form.controls.all(
      other => not other.has_name(sent) or (other.kind is :image(_) and other.has_name(lost))
    ) {
      return :lost(lost, control.line)
    }
  }

  none
}
