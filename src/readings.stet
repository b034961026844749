// What it means for a form to have sent a body. Only claims use these terms, so they're written for
// a reader and not for speed.
import ./form { Control, Form, Group }
import ./submission { Entry }

// The entries split, in order and with none left over, into a run that each control can send, and
// each group is answered as it has to be. Control i sent those from bounds[i] to bounds[i + 1].
pub spec fn is_reading(form: Form, entries: [Entry], bounds: [Int]) -> Bool {
  splits(form, entries, bounds)
    and (every at, control in form.controls {
      control.can_send(entries[bounds[at]..bounds[at + 1]])
    })
    and (every later, control in form.controls {
      every earlier in 0..later {
        not (has_sent(bounds, earlier)
          and has_sent(bounds, later)
          and are_rivals(form.controls[earlier], control))
      }
    })
    and every group in form.always_answered {
      is_answered_before(form, bounds, group, form.controls.size)
    }
}

pub spec fn splits(form: Form, entries: [Entry], bounds: [Int]) -> Bool {
  bounds.size == form.controls.size + 1
    and bounds[0] == 0
    and bounds[form.controls.size] == entries.size
    and every at in 0..form.controls.size { 0 <= bounds[at] <= bounds[at + 1] <= entries.size }
}

pub spec fn has_sent(bounds: [Int], at: Int) -> Bool {
  0 <= at < bounds.size - 1 and bounds[at] < bounds[at + 1]
}

// Two radios of one name, or any two buttons.
pub spec fn are_rivals(a: Control, b: Control) -> Bool {
  (is_in(a, :buttons) and is_in(b, :buttons))
    or (a.kind is :radio(_) and b.kind is :radio(_) and a.name == b.name)
}

pub spec fn is_in(control: Control, group: Group) -> Bool {
  match group {
    :radios(name) => control.kind is :radio(_) and control.name == name
    :buttons => control.kind is :button(_) | :image(_) | :coordinate
  }
}

// Whether a control of the group, before position `end`, has sent something.
pub spec fn is_answered_before(form: Form, bounds: [Int], group: Group, end: Int) -> Bool {
  any at, control in form.controls { at < end and is_in(control, group) and has_sent(bounds, at) }
}
