// Takes the ignored names out of a form and a submission, so that what remains is judged as usual.
import ./form { Control, Form }

pub fn form_without(take form: Form, names: [Text]) -> Form {
  // A control that's gone may have been the one that answered its group.
  for control in form.controls {
    if control_without(control, names) is none {
      form.always_answered.retain(group => control.group() != group)
    }
  }

  form.controls = form.controls.filter_map(control => control_without(control, names))
  form
}

// An image button has two names, and may lose just one.
fn control_without(control: Control, names: [Text]) -> Control? {
  if control.kind is :image(y_name) and names.has(control.name) != names.has(y_name) {
    name = if names.has(y_name) { control.name } else { y_name }
    return Control { ..control, name, kind: :coordinate }
  }

  if names.has(control.name) { none } else { control }
}
