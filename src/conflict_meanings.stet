// What each reason says about a form and a body. Only claims use these terms.
part of conflicts

// What the report says of this reason is so, of this form and these entries.
pub spec fn is_true(form: Form, entries: [Entry], conflict: Conflict) -> Bool {
  match conflict {
    :never_posts_multipart => not form.sends_multipart
    :unknown(name) => is_stray(form, entries, name) and not form.disabled_names.has(name)
    :disabled(name) => is_stray(form, entries, name) and form.disabled_names.has(name)
    :two_answers(name) => is_answered_twice(form, entries, name)
    :not_offered(entry) => entries.has(entry)
      and every control in form.controls { not control.offers(entry) }
    :too_many(name, count, most) => count == named(entries, name).size
      and has_limit(form, name)
      and most == room_beside_radios(form, name) + Int(has_radios(form, name))
      and count > most
    :too_few(name, count, least) =>
      count == named(entries, name).size and least == least_entries(form, name) and count < least
    :lost(name, line) => any control in form.controls {
      control.has_name(name) and control.line == line and is_lost(form, entries, control, name)
    }
    :two_buttons(names) => names.size >= 2
      and names == entries.filter(entry => is_click(form, entry)).map(entry => entry.name)
    :no_button(names) => are_all_buttons(form, names) and every control in form.controls {
      if is_in(control, :buttons) {
        every entry in entries { not control.has_name(entry.name) }
      }
    }
    :never_posts_urlencoded | :out_of_order(_, _) => false  // The entries alone don't show these.
  }
}

// A search that gets stuck gives a reason too. It names two entries that did come one after the
// other, or else something that the form can't leave out.
pub spec fn is_dead_end(form: Form, entries: [Entry], conflict: Conflict) -> Bool {
  match conflict {
    :out_of_order(entry, after) => any at, sent in entries {
      sent == entry and entries.get(at - 1) == after
    }
    :lost(name, line) => any control in form.controls {
      control.has_name(name) and control.line == line and match control.kind {
        :image(y_name) => name == y_name
        :radio(_) => form.always_answered.has(:radios(name))
        else => control.always_sends()
      }
    }
    :no_button(names) => are_all_buttons(form, names)
    else => false
  }
}

pub spec fn is_about_loss(conflict: Conflict) -> Bool {
  conflict is :too_few(_, _, _) | :lost(_, _) | :no_button(_)
}

spec fn is_stray(form: Form, entries: [Entry], name: Str) -> Bool {
  was_sent(entries, name) and every control in form.controls { not control.has_name(name) }
}

spec fn was_sent(entries: [Entry], name: Str) -> Bool {
  any entry in entries { entry.name == name }
}

spec fn least_entries(form: Form, name: Str) -> Int {
  form.controls.count(control => control.has_name(name) and control.always_sends()) + Int(
    has_radios(form, name)
      and any group in form.always_answered { group is :radios(answered) and answered == name }
  )
}

spec fn is_lost(form: Form, entries: [Entry], control: Control, name: Str) -> Bool {
  match control.kind {
    :image(y_name) => {
      partner = if name == y_name { control.name } else { y_name }
      not was_sent(entries, name) and was_sent(entries, partner) and comes_with(form, partner, name)
    }
    else => control.always_sends() and every entry in entries { not control.offers(entry) }
  }
}

// Only image buttons send the one name, and each of them sends the other too.
spec fn comes_with(form: Form, name: Str, other: Str) -> Bool {
  every control in form.controls {
    if control.has_name(name) { control.kind is :image(_) and control.has_name(other) }
  }
}

spec fn is_click(form: Form, entry: Entry) -> Bool {
  (any control in form.controls { control.offers(entry) }) and every control in form.controls {
    if control.offers(entry) { is_in(control, :buttons) and control.name == entry.name }
  }
}

// One of the buttons is always sent, and these are their names.
spec fn are_all_buttons(form: Form, names: [Text]) -> Bool {
  form.always_answered.has(:buttons) and every name: Text {
    names.has(name)
      == any control in form.controls { is_in(control, :buttons) and control.name == name }
  }
}

// Whatever is called missing has a control that isn't a checkbox.
pub spec fn spares_boxes(form: Form, found: [Conflict]) -> Bool {
  every conflict in found { spares_box(form, conflict) }
}

spec fn spares_box(form: Form, conflict: Conflict) -> Bool {
  match conflict {
    :too_few(name, _, _) | :lost(name, _) => has_more_than_boxes(form, name)
    :no_button(names) => every name in names { has_more_than_boxes(form, name) }
    else => true
  }
}

spec fn has_more_than_boxes(form: Form, name: Str) -> Bool {
  any control in form.controls { control.has_name(name) and control.kind is not :checkbox(_) }
}

pub spec fn is_answered_twice(form: Form, entries: [Entry], name: Str) -> Bool {
  are_two_answers(controls_named(form, name), named(entries, name))
    or (is_stray(form, entries, name) and is_ignored_group_answered_twice(form, entries, name))
}

// An ignored name has no controls left in the form, so this goes by those that it had.
pub spec fn is_ignored_group_answered_twice(form: Form, entries: [Entry], name: Str) -> Bool {
  form.ignored.get(name) is some(controls) and are_two_answers(controls, named(entries, name))
}

// The controls and the entries all have one name. Two entries are offered only by its radios. Or,
// whatever the values, there are two more than could come from the controls that share the name
// with the radios, such as a hidden default.
spec fn are_two_answers(controls: [Control], sent: [Entry]) -> Bool {
  controls.any(control => control.kind is :radio(_))
    and (sent.count(entry => is_answer(controls, entry)) >= 2
      or (not controls.any(control => control.kind is :upload(true))
        and sent.size >= controls.sum(room_in) + 2))
}

spec fn controls_named(form: Form, name: Str) -> [Control] {
  form.controls.filter(control => control.has_name(name))
}

spec fn named(entries: [Entry], name: Str) -> [Entry] {
  entries.filter(entry => entry.name == name)
}

spec fn is_answer(controls: [Control], entry: Entry) -> Bool {
  (any control in controls { control.offers(entry) }) and every control in controls {
    if control.offers(entry) { control.kind is :radio(_) }
  }
}

spec fn has_radios(form: Form, name: Str) -> Bool {
  any control in form.controls { control.kind is :radio(_) and control.name == name }
}

spec fn has_limit(form: Form, name: Str) -> Bool {
  every control in form.controls {
    if control.has_name(name) { control.kind is not :upload(true) }
  }
}

spec fn room_beside_radios(form: Form, name: Str) -> Int { controls_named(form, name).sum(room_in) }

spec fn room_in(control: Control) -> Int {
  match control.kind {
    :radio(_) => 0
    :menu(menu) if menu.is_multiple => menu.options.size
    else => 1
  }
}
