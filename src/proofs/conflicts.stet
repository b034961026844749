// Why none of the reasons is true of a body that the form could have sent.
part of conflicts

proof fn reading_refutes(form: Form, entries: [Entry], bounds: [Int], conflict: Conflict) {
  require form.sends_multipart, is_reading(form, entries, bounds)
  claim not is_true(form, entries, conflict)

  match conflict {
    :never_posts_multipart | :never_posts_urlencoded | :out_of_order(_, _) => {}
    :unknown(_) | :disabled(_) | :not_offered(_) => all_are_offered(form, entries, bounds)
    :two_answers(name) => {
      has_one_answer(form, entries, bounds, name)
      has_room(form, entries, bounds, name)
    }
    :too_many(name, _, _) => has_room(form, entries, bounds, name)
    :too_few(name, _, _) => has_enough(form, entries, bounds, name)
    :lost(name, _) => prove every at, control in form.controls {
      not (control.has_name(name) and is_lost(form, entries, control, name))
    } by {
      is_not_lost(form, entries, bounds, at, name)
    }
    :two_buttons(_) => has_one_click(form, entries, bounds)
    :no_button(_) => prove every at, control in form.controls {
      if has_sent(bounds, at) {
        any entry in entries { control.offers(entry) }
      }
    } by {
      offers_run(form, entries, bounds, at)
    }
  }
}

proof fn offers_run(form: Form, entries: [Entry], bounds: [Int], at: Int) {
  require is_reading(form, entries, bounds), 0 <= at < form.controls.size
  claim every sent in bounds[at]..bounds[at + 1] { form.controls[at].offers(entries[sent]) }

  claim if has_sent(bounds, at) { form.controls[at].offers(entries[bounds[at]]) }
}

proof fn has_sender(form: Form, entries: [Entry], bounds: [Int], sent: Int, end: Int) {
  require splits(form, entries, bounds), 0 <= end <= form.controls.size, 0 <= sent < bounds[end]
  claim any at in 0..end { bounds[at] <= sent < bounds[at + 1] }

  if sent < bounds[end - 1] { has_sender(form, entries, bounds, sent, end - 1) }
}

proof fn all_are_offered(form: Form, entries: [Entry], bounds: [Int]) {
  require is_reading(form, entries, bounds)
  claim every sent, entry in entries {
    any control in form.controls { control.offers(entry) }
  } by {
    has_sender(form, entries, bounds, sent, form.controls.size)
  }
}

proof fn is_not_lost(form: Form, entries: [Entry], bounds: [Int], at: Int, name: Str) {
  require is_reading(form, entries, bounds), 0 <= at < form.controls.size
  claim not is_lost(form, entries, form.controls[at], name)

  control = form.controls[at]
  if control.kind is :image(y_name) {
    click_is_whole(form, entries, bounds, if name == y_name { control.name } else { y_name }, name)
  }
}

proof fn click_is_whole(form: Form, entries: [Entry], bounds: [Int], partner: Str, name: Str) {
  require is_reading(form, entries, bounds)
  claim if was_sent(entries, partner) and comes_with(form, partner, name) {
    was_sent(entries, name)
  }

  prove every sent, entry in entries {
    if entry.name == partner and comes_with(form, partner, name) { was_sent(entries, name) }
  } by {
    has_sender(form, entries, bounds, sent, form.controls.size)
  }
}

proof fn has_one_answer(form: Form, entries: [Entry], bounds: [Int], name: Str) {
  require is_reading(form, entries, bounds)
  claim named(entries, name).count(entry => is_answer(controls_named(form, name), entry)) <= 1

  sends_one(
    form,
    entries,
    bounds,
    :radios(name),
    entry => entry.name == name and is_answer(controls_named(form, name), entry),
  )
}

proof fn has_one_click(form: Form, entries: [Entry], bounds: [Int]) {
  require is_reading(form, entries, bounds)
  claim entries.count(entry => is_click(form, entry)) <= 1

  sends_one(form, entries, bounds, :buttons, entry => is_click(form, entry))
}

// At most one entry is of a sort that only one group's controls offer, under their own names.
proof fn sends_one(
  form: Form,
  entries: [Entry],
  bounds: [Int],
  group: Group,
  is_counted: fn(Entry) -> Bool,
) {
  require is_reading(form, entries, bounds)
  require every entry in entries {
    every control in form.controls {
      if is_counted(entry) and control.offers(entry) {
        is_in(control, group) and control.name == entry.name
      }
    }
  }

  claim entries.count(is_counted) <= 1

  prove every at, control in form.controls {
    entries[bounds[at]..bounds[at + 1]].count(is_counted) <= Int(is_in(control, group))
  } by {
    run = entries[bounds[at]..bounds[at + 1]]
    prove every entry in run {
      if is_counted(entry) { is_in(control, group) and control.name == entry.name }
    }
  }

  sends_at_most(form, entries, bounds, group, is_counted, _ => 0, form.controls.size)
}

proof fn has_room(form: Form, entries: [Entry], bounds: [Int], name: Str) {
  require is_reading(form, entries, bounds)
  claim if has_limit(form, name) {
    named(entries, name).size <= room_beside_radios(form, name) + Int(has_radios(form, name))
  }

  if has_limit(form, name) {
    sends_at_most(
      form,
      entries,
      bounds,
      :radios(name),
      entry => entry.name == name,
      control => if control.has_name(name) { room_in(control) } else { 0 },
      form.controls.size,
    )
    filter_sum(form.controls, control => control.has_name(name), room_in)
  }
}

// Adds up a limit on each run before `end`. The group's controls get one more between them.
proof fn sends_at_most(
  form: Form,
  entries: [Entry],
  bounds: [Int],
  group: Group,
  is_counted: fn(Entry) -> Bool,
  room: fn(Control) -> Int,
  end: Int,
) {
  require is_reading(form, entries, bounds), 0 <= end <= form.controls.size
  require every at, control in form.controls {
    room(control) >= 0
      and entries[bounds[at]..bounds[at + 1]].count(is_counted)
        <= room(control) + Int(is_in(control, group))
  }

  claim entries[..bounds[end]].count(is_counted)
    <= form.controls[..end].sum(room) + Int(is_answered_before(form, bounds, group, end))

  if end > 0 {
    sends_at_most(form, entries, bounds, group, is_counted, room, end - 1)
  }
}

proof fn has_enough(form: Form, entries: [Entry], bounds: [Int], name: Str) {
  require is_reading(form, entries, bounds)
  claim named(entries, name).size >= least_entries(form, name)

  sends_at_least(form, entries, bounds, name, form.controls.size)
}

proof fn sends_at_least(form: Form, entries: [Entry], bounds: [Int], name: Str, end: Int) {
  require is_reading(form, entries, bounds), 0 <= end <= form.controls.size
  claim entries[..bounds[end]].count(entry => entry.name == name)
    >= form.controls[..end].count(control => control.has_name(name) and control.always_sends())
      + Int(is_answered_before(form, bounds, :radios(name), end))

  if end > 0 {
    sends_at_least(form, entries, bounds, name, end - 1)
    run_has_name(form.controls[end - 1], entries[bounds[end - 1]..bounds[end]], name)
  }
}

proof fn run_has_name(control: Control, run: [Entry], name: Str) {
  require control.can_send(run)
  claim if control.has_name(name)
      and (control.always_sends() or (control.kind is :radio(_) and not run.is_empty())) {
    run[0].name == name and run.count(entry => entry.name == name) >= 1
  }
}
