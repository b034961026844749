// Decides which control sent each entry. Names repeat, so that can take a search: an entry may be
// from an optional box or from a later field of the same name, and only what follows will tell.
import ./form { Control, Form, Group }
import ./mistakes
import ./readings { are_rivals, has_sent, is_answered_before, is_in, is_reading }
import ./submission { Entry }

pub type Placement =
  | placed(bounds: List<Int>)  // Control i sent the entries from bounds[i] to bounds[i + 1].
  | started  // The entries of an incomplete body are how some complete one starts.
  | stuck_at_entry(position: Int)  // The form can send the entries before this one, but not it.
  | stuck_at_control(position: Int)  // The entries ran out, and this control had to send one.
  | stuck_in_control(position: Int)  // They ran out partway through this control's run.

// If the entries can be placed in several ways, this takes the one that's kindest to the customer.
pub fn place(form: Form, entries: [Entry], is_complete: Bool) -> Placement {
  claim if result is :placed(bounds) { is_complete and is_reading(form, entries, bounds) }
  claim if result is :started { not is_complete }
  claim is_complete or result is :started | :stuck_at_entry(_)
  claim is_owed(form, result)

  placement = search(form, entries, is_complete)
  if placement is :placed(bounds) and not is_valid(form, entries, bounds) {
    panic("the search placed the entries wrongly")
  }

  placement
}

// A search is only stuck at a control that has to send more, which a box never does.
spec fn is_owed(form: Form, placement: Placement) -> Bool {
  match placement {
    :stuck_at_control(at) => form.controls.get(at) is some(control)
      and (control.always_sends() or any group in form.always_answered { is_in(control, group) })
    :stuck_in_control(at) => form.controls.get(at) is some(control) and control.kind is :image(_)
    else => true
  }
}

fn is_valid(form: Form, entries: [Entry], bounds: [Int]) -> Bool {
  claim result == is_reading(form, entries, bounds)

  if bounds.size != form.controls.size + 1 or not bounds.is_sorted() { return false }
  if bounds[0] != 0 or bounds[form.controls.size] != entries.size { return false }

  var answered = Set<Group>()
  for index, control in form.controls {
    invariant every group: Group {
      answered.has(group) == is_answered_before(form, bounds, group, index)
    }

    invariant every later in 0..index {
      every earlier in 0..later {
        not (has_sent(bounds, earlier)
          and has_sent(bounds, later)
          and are_rivals(form.controls[earlier], form.controls[later]))
      }
    }

    run = entries[bounds[index]..bounds[index + 1]]
    if not control.can_send(run) { return false }
    if not run.is_empty() and control.group() is some(group) {
      if answered.has(group) { return false }
      answered.add(group)
    }
  }

  form.always_answered.all(group => answered.has(group))
}

// How far one reading of the entries has got. Readings that agree on this have the same future, so
// only one of them is kept. A group goes by the position of its last control, and is forgotten
// there.
data Progress { next: Int, answered: List<Int> }

// The end of one control's run, and how many mistakes a reading has by then. Readings share their
// earlier steps.
data Step { end: Int, mistakes: Int, previous: Int? }

// Takes every reading forward together, one control at a time.
fn search(form: Form, entries: [Entry], is_complete: Bool) -> Placement {
  claim if result is :placed(_) { is_complete }
  claim if result is :started { not is_complete }
  claim is_complete or result is :started | :stuck_at_entry(_)
  claim is_owed(form, result)

  last_senders =
    entries.map(entry => form.controls.find_last_where(control => control.offers(entry)) else -1)
  var steps: List<Step> = [Step { end: 0, mistakes: 0, previous: none }]
  var readings = Map.of_pairs([(Progress { next: 0, answered: [] }, 0)])
  var furthest = 0, unmet: Placement? = none
  for index, control in form.controls {
    invariant if unmet is some(stuck) {
      is_complete and stuck is :stuck_at_control(_) | :stuck_in_control(_) and is_owed(form, stuck)
    }

    turn = turn_of(form, index)
    var advanced = Map<Progress, Int>()
    for progress, step in readings {
      rest = entries[progress.next..]
      longest = if turn.is_barred(progress) { 0 } else { longest_run(control, rest) }
      furthest = max(furthest, progress.next + longest)
      if longest == rest.size {
        if not is_complete { return :started }
        if turn.advance(control, progress, longest) is none {
          unmet = if longest == 0 { :stuck_at_control(index) } else { :stuck_in_control(index) }
        }
      }

      for count in 0..=longest {
        next = turn.advance(control, progress, count) else continue

        // Dropping the readings that no later control can continue leaves just one in most forms.
        if next.next < entries.size and last_senders[next.next] <= index { continue }

        is_mistake = turn.is_mistake(control, progress, rest[..count])
        total = steps[step].mistakes + if is_mistake { 1 } else { 0 }
        if advanced.get(next) is some(rival) and steps[rival].mistakes <= total { continue }
        steps.push(Step { end: next.next, mistakes: total, previous: step })
        advanced[next] = steps.size - 1
      }
    }

    readings = advanced
  }

  if readings.get(Progress { next: entries.size, answered: [] }) is some(step) {
    return if is_complete { :placed(bounds_of(steps, step)) } else { :started }
  }

  unmet else :stuck_at_entry(furthest)
}

// Where a control stands in its group.
data Turn {
  group: Int? = none,
  is_last: Bool = false,
  is_last_chance: Bool = false,    // It's the last of a group that's always answered.
  is_last_required: Bool = false,  // It's the last of a group that the customer should answer.
}

fn turn_of(form: Form, index: Int) -> Turn {
  group = form.controls[index].group() else return Turn {}
  last = form.controls.find_last_where(control => control.group() == group)
  is_last = last == index
  Turn {
    group: last,
    is_last,
    is_last_chance: is_last and form.always_answered.has(group),
    is_last_required: is_last and group is :radios(name) and mistakes.needs_answer(form, name),
  }
}

fn Turn.is_barred(self, progress: Progress) -> Bool {
  @group is some(group) and progress.answered.has(group)
}

fn Turn.has_to_send(self, control: Control, progress: Progress) -> Bool {
  control.always_sends() or (@is_last_chance and not @is_barred(progress))
}

// A required group is only known to be unanswered once its last radio has sent nothing.
fn Turn.is_mistake(self, control: Control, progress: Progress, run: [Entry]) -> Bool {
  mistakes.problem_in(control, run) is not none
    or (@is_last_required and run.is_empty() and not @is_barred(progress))
}

// Returns the progress once the control has sent `count` entries, or none if it can't stop there.
fn Turn.advance(self, control: Control, progress: Progress, count: Int) -> Progress? {
  if not control.can_stop_after(count) or (count == 0 and @has_to_send(control, progress)) {
    return none
  }

  var answered = copy progress.answered
  if @group is some(group) {
    if @is_last {
      answered.retain(other => other != group)
    } else if count > 0 {
      answered.push(group)
      answered.sort()
    }
  }

  Progress { next: progress.next + count, answered }
}

// Whatever can begin a run can still do so with its last entry taken off, so this bisects.
fn longest_run(control: Control, entries: [Entry]) -> Int {
  if not control.can_begin(entries.first_items(1)) { return 0 }
  var low = 0, high = entries.size
  while low < high {
    middle = high - (high - low) / 2
    if control.can_begin(entries[..middle]) { low = middle } else { high = middle - 1 }
  }

  low
}

fn bounds_of(steps: [Step], last: Int) -> List<Int> {
  var bounds = List<Int>(), at: Int? = last
  while at is some(index) {
    bounds.push(steps[index].end)
    at = steps[index].previous
  }

  bounds.reversed()
}
