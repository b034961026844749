// Takes the ignored names out of a form and a submission, so that what remains is judged as usual.
import ./audit { Verdict }
import ./conflicts
import ./form { Control, Form }
import ./submission { Submission }

pub fn form_without(take form: Form, names: [Text]) -> Form {
  for name in names {
    form.ignored[name] = form.controls.filter(control => control.has_name(name))
  }

  // A control that's gone may have been the one that answered its group.
  for control in form.controls {
    if control_without(control, names) is none {
      form.always_answered.retain(group => control.group() != group)
    }
  }

  form.controls = form.controls.filter_map(control => control_without(control, names))
  form
}

// An image button has two names, and may lose just one.
fn control_without(control: Control, names: [Text]) -> Control? {
  if control.kind is :image(y_name) and names.has(control.name) != names.has(y_name) {
    name = if names.has(y_name) { control.name } else { y_name }
    return Control { ..control, name, kind: :coordinate }
  }

  if names.has(control.name) { none } else { control }
}

pub fn judge(form: Form, submission: Submission) -> Verdict {
  if form.ignored.is_empty() { return audit.judge(form, submission) }  // This saves a copy.
  audit.judge(form, remainder(form, submission))
}

// Two answers from a radio group are always flagged, so those remain even if their name is ignored.
pub fn remainder(form: Form, submission: Submission) -> Submission {
  var passed_over = Set<Text>()
  for name, sent in submission.entries.group_by(entry => entry.name) {
    if form.ignored.has(name) and not conflicts.has_two_ignored_answers(form, name, sent) {
      passed_over.add(name)
    }
  }

  submission.without(passed_over)
}
