// Takes the ignored names out of a form and a submission, so that what remains is judged as usual.
import ./audit { Verdict }
import ./conflicts
import ./form { Control, Form }
import ./submission { Entry, Submission }

pub fn form_without(take form: Form, names: [Text]) -> Form {
  claim if names.is_empty() { identical(result, old form) }

  // No control is left with an ignored name, and none that had no such name is lost.
  claim every control in result.controls {
    every name in names { not control.has_name(name) }
  }

  claim every control in (old form).controls {
    names.any(name => control.has_name(name))
      or any kept in result.controls { identical(kept, control) }
  }

  // A group only has to be answered if it had to be before, and has kept all of its controls.
  claim every group in result.always_answered {
    (old form).always_answered.has(group) and every control in (old form).controls {
      if control.group() == group {
        control_without(control, names) is some(kept) and kept.group() == group
      }
    }
  }

  // The form remembers each name, and the controls that had it.
  claim every name: Text {
    result.ignored.has(name) == (names.has(name) or (old form).ignored.has(name))
  }

  claim every name in names {
    result.ignored.get(name) is some(own)
      and identical(own, (old form).controls.filter(control => control.has_name(name)))
  }

  for name in names {
    form.ignored[name] = form.controls.filter(control => control.has_name(name))
  }

  // A control that's gone may have been the one that answered its group.
  for control in form.controls {
    if control_without(control, names) is none {
      form.always_answered.retain(group => control.group() != group)
    }
  }

  form.controls = form.controls.filter_map(control => control_without(control, names))
  form
}

// An image button has two names, and may lose just one.
fn control_without(control: Control, names: [Text]) -> Control? {
  if control.kind is :image(y_name) and names.has(control.name) != names.has(y_name) {
    name = if names.has(y_name) { control.name } else { y_name }
    return Control { ..control, name, kind: :coordinate }
  }

  if names.has(control.name) { none } else { control }
}

// Gives a version's verdict on a submission, whether or not any names are ignored.
pub fn judge(form: Form, submission: Submission) -> Verdict {
  claim if remainder(form, submission) returns rest {
    identical(result, audit.judge_all_fields(form, rest))
  }

  // This saves a copy.
  if form.ignored.is_empty() { return audit.judge_all_fields(form, submission) }
  audit.judge_all_fields(form, remainder(form, submission))
}

// Two answers from a radio group are always flagged, so those remain even if their name is ignored.
pub fn remainder(form: Form, submission: Submission) -> Submission {
  claim if form.ignored.is_empty() { identical(result, submission) }
  claim result.ending == submission.ending and result.is_urlencoded == submission.is_urlencoded
  claim identical(
    result.entries,
    submission.entries.filter(entry => not is_passed_over(form, submission.entries, entry.name)),
  )

  var passed_over = Set<Text>()
  by_name = submission.entries.group_by(entry => entry.name)
  for name, sent in by_name {
    invariant every entry in submission.entries {
      passed_over.has(entry.name)
        == (not _rest.has(entry.name) and is_passed_over(form, submission.entries, entry.name))
    }

    if form.ignored.has(name) and not conflicts.has_two_ignored_answers(form, name, sent) {
      passed_over.add(name)
    }
  }

  proof filter_same(
    submission.entries,
    entry => not passed_over.has(entry.name),
    entry => not is_passed_over(form, submission.entries, entry.name),
  )
  submission.without(passed_over)
}

spec fn is_passed_over(form: Form, entries: [Entry], name: Str) -> Bool {
  form.ignored.has(name) and not conflicts.is_ignored_group_answered_twice(form, entries, name)
}

// Adding an ignored field that the version never had, anywhere, doesn't change its verdict.
pub proof fn strangers_change_nothing(
  form: Form,
  plain: Submission,
  tagged: Submission,
  at: Int,
  tag: Entry,
) {
  require form.ignored.get(tag.name) is some(own) and own.is_empty()
  require plain.ending is :whole, tagged.ending is :whole, 0 <= at <= plain.entries.size
  require identical(tagged.entries[..], plain.entries[..at] + [tag] + plain.entries[at..])

  claim if judge(form, tagged) returns verdict and judge(form, plain) returns before {
    identical(verdict, before)
  }

  filter_same(
    tagged.entries,
    entry => not is_passed_over(form, tagged.entries, entry.name),
    entry => not is_passed_over(form, plain.entries, entry.name),
  )
  filter_skips(plain.entries, at, tag, entry => not is_passed_over(form, plain.entries, entry.name))
}

proof fn filter_skips(entries: [Entry], at: Int, added: Entry, is_kept: fn(Entry) -> Bool) {
  require 0 <= at <= entries.size, not is_kept(added)
  claim identical(
    (entries[..at] + [added] + entries[at..]).filter(is_kept),
    entries.filter(is_kept),
  )
}

// Ignoring a radio group doesn't hide two answers from it.
pub proof fn two_answers_stay_flagged(original: Form, names: [Text], sent: Submission, name: Text) {
  require original.ignored.is_empty(), names.has(name)
  require conflicts.is_answered_twice(original, sent.entries, name)

  claim if form_without(original, names) returns form and judge(form, sent) returns verdict {
    verdict is :ruled_out(found) and found.has(:two_answers(name))
  }

  if form_without(original, names) returns form and remainder(form, sent) returns rest {
    prove conflicts.is_ignored_group_answered_twice(form, sent.entries, name)
    filter_narrower(
      sent.entries,
      entry => not is_passed_over(form, sent.entries, entry.name),
      entry => entry.name == name,
    )
    prove sent.entries.filter(entry => entry.name == name).size >= 2
    prove any entry in rest.entries { entry.name == name }
    prove conflicts.is_answered_twice(form, rest.entries, name)
  }
}

proof fn filter_narrower(entries: [Entry], wide: fn(Entry) -> Bool, narrow: fn(Entry) -> Bool) {
  require every entry in entries { wide(entry) or not narrow(entry) }
  claim identical(entries.filter(wide).filter(narrow), entries.filter(narrow))

  if not entries.is_empty() { filter_narrower(entries[..entries.size - 1], wide, narrow) }
}
