// Decides which control sent each entry. Names repeat, so that can take a search: an entry may be
// from an optional box or from a later field of the same name, and only what follows will tell.
part proofs/placement

import ./form { Control, Form, Group, can_begin_shorter }
import ./mistakes
import ./readings { are_rivals, has_sent, is_answered_before, is_in, is_reading, splits }
import ./submission { Entry }

pub type Placement =
  | placed(bounds: List<Int>)        // Control i sent the entries from bounds[i] to bounds[i + 1].
  | started                          // The entries of a damaged body are how some whole one starts.
  | stuck_at_entry(position: Int)    // The form can send the entries before this one, but not it.
  | stuck_at_control(position: Int)  // The entries ran out, and this control had to send one.
  | stuck_in_control(position: Int)  // They ran out partway through this control's run.

// How far one reading of the entries has got. Readings that agree on this have the same future, so
// only one of them is kept. A group goes by the position of its last control, and is forgotten
// there.
data Progress { next: Int, answered: List<Int> }

// How many mistakes a reading has so far, and the position of its last step.
data Trail { mistakes: Int, step: Int }

type Trails = Map<Progress, Trail>

// The end of one control's run. Readings share their earlier steps.
data Step { end: Int, previous: Int? }

// Takes every reading forward together, one control at a time. If the entries can be placed in
// several ways, this takes the one that's kindest to the customer.
pub fn place(form: Form, entries: [Entry], is_whole: Bool) -> Placement {
  claim if result is :placed(bounds) { is_whole and is_reading(form, entries, bounds) }
  claim if is_whole {
    every rival: List<Int> {
      if is_reading(form, entries, rival) {
        result is :placed(bounds)
          and mistakes.count_in(form, entries, bounds) <= mistakes.count_in(form, entries, rival)
      }
    }
  }

  claim if result is :started { not is_whole }
  claim is_whole or result is :started | :stuck_at_entry(_)
  claim is_owed(form, result)

  search = Search.new(form, entries)
  var steps: List<Step> = [Step { end: 0, previous: none }]
  var trails: Trails = Map()
  trails[Progress { next: 0, answered: [] }] = Trail { mistakes: 0, step: 0 }

  // Every reading starts here.
  proof leads_at_first(trails, form, entries)

  var furthest = 0, unmet: Placement? = none
  for index, control in form.controls {
    // For any reading at all, a trail has got as far with no more mistakes.
    invariant leads(trails, form, entries, index)

    // Only a control that had to send more is ever blamed.
    invariant if unmet is some(stuck) {
      is_whole and stuck is :stuck_at_control(_) | :stuck_in_control(_) and is_owed(form, stuck)
    }

    turn = turn_of(form, index)
    var advanced: Trails = Map()
    for progress, trail in trails {
      // Each trail that's done has been continued in every way that could lead to a reading.
      invariant every done, its_trail in trails {
        _rest.has(done) or has_all_moves(advanced, form, entries, turn, done, its_trail)
      }

      longest = search.try_runs(edit advanced, edit steps, turn, progress, trail)
      furthest = max(furthest, progress.next + longest)
      if progress.next + longest < entries.size { continue }
      if not is_whole { return :started }
      if not turn.can_stop_after(control, progress, longest) {
        unmet = if longest == 0 { :stuck_at_control(index) } else { :stuck_in_control(index) }
      }
    }

    proof leads_after_turn(trails, advanced, form, entries, turn)
    trails = advanced
  }

  finish = Progress { next: entries.size, answered: [] }
  proof leads_at_last(trails, form, entries, finish)
  best = trails.get(finish) else return unmet else :stuck_at_entry(furthest)
  if not is_whole { return :started }

  bounds = bounds_of(steps, best.step)
  if not is_valid(form, entries, bounds)
      or mistakes.find(form, entries, bounds).size != best.mistakes {
    panic("the search placed the entries wrongly")
  }

  :placed(bounds)
}

// For each entry, `last_senders` has the position of the last control that offers it.
type Search { form: read Form, entries: [Entry], last_senders: List<Int> }
  claim @last_senders.size == @entries.size and every at, entry in @entries {
    every index, control in @form.controls {
      if control.offers(entry) { index <= @last_senders[at] }
    }
  }

fn Search.new(form: Form, entries: [Entry]) -> Search {
  last_senders =
    entries.map(entry => form.controls.find_last_where(control => control.offers(entry)) else -1)
  Search { form, entries, last_senders }
}

// Continues one reading with each run that the control could send. Returns how many of the next
// entries could begin one.
fn Search.try_runs(
  self,
  edit trails: Trails,
  edit steps: List<Step>,
  turn: Turn,
  progress: Progress,
  trail: Trail,
) -> Size {
  claim has_all_moves(trails, @form, @entries, turn, progress, trail)
  claim every done: Progress {
    every its_trail: Trail {
      if has_all_moves(old trails, @form, @entries, turn, done, its_trail) {
        has_all_moves(trails, @form, @entries, turn, done, its_trail)
      }
    }
  }

  control = @form.controls[turn.index]
  rest = @entries[progress.next..]
  longest = if turn.is_barred(progress) { 0 } else { longest_run(control, rest) }

  for count in 0..longest + 1 {
    invariant every tried in 0..count {
      has_tried(trails, @form, @entries, turn, progress, trail, tried)
    }

    if not turn.can_stop_after(control, progress, count) { continue }

    // Dropping the readings that no later control can continue leaves just one in most forms.
    end = progress.next + count
    if end < @entries.size and @last_senders[end] <= turn.index { continue }

    cost = Int(turn.is_mistake(control, progress, @entries[progress.next..end]))
    longer = Trail { mistakes: trail.mistakes + cost, step: steps.size }
    if keep_if_kinder(edit trails, turn, progress, count, longer) {
      steps.push(Step { end, previous: trail.step })
    }
  }

  longest
}

// Records that the control sent `count` entries, unless another reading has got to the same point
// with no more mistakes.
fn keep_if_kinder(
  edit trails: Trails,
  turn: Turn,
  progress: Progress,
  count: Int,
  trail: Trail,
) -> Bool {
  claim has_move(trails, turn, progress, count, trail.mistakes)
  claim is_no_worse(trails, old trails)

  next = turn.advance(progress, count)
  if trails.get(next) is some(other) and other.mistakes <= trail.mistakes { return false }
  trails[next] = trail
  true
}

// A search is only stuck at a control that has to send more, which a box never does.
spec fn is_owed(form: Form, placement: Placement) -> Bool {
  match placement {
    :stuck_at_control(at) => form.controls.get(at) is some(control)
      and (control.always_sends() or any group in form.always_answered { is_in(control, group) })
    :stuck_in_control(at) => form.controls.get(at) is some(control) and control.kind is :image(_)
    else => true
  }
}

fn is_valid(form: Form, entries: [Entry], bounds: [Int]) -> Bool {
  claim result == is_reading(form, entries, bounds)

  if bounds.size != form.controls.size + 1 or not bounds.is_sorted() { return false }
  if bounds[0] != 0 or bounds[form.controls.size] != entries.size { return false }

  var answered = Set<Group>()
  for index, control in form.controls {
    invariant every group: Group {
      answered.has(group) == is_answered_before(form, bounds, group, index)
    }

    invariant every later in 0..index {
      every earlier in 0..later {
        not (has_sent(bounds, earlier)
          and has_sent(bounds, later)
          and are_rivals(form.controls[earlier], form.controls[later]))
      }
    }

    run = entries[bounds[index]..bounds[index + 1]]
    if not control.can_send(run) { return false }
    if not run.is_empty() and control.group() is some(group) {
      if answered.has(group) { return false }
      answered.add(group)
    }
  }

  form.always_answered.all(group => answered.has(group))
}

// Where a control stands in its group.
data Turn {
  index: Int,
  group: Int? = none,
  is_last: Bool = false,
  is_last_chance: Bool = false,    // It's the last of a group that's always answered.
  is_last_required: Bool = false,  // It's the last of a group that the customer should answer.
}

fn turn_of(form: Form, index: Int) -> Turn {
  claim result.index == index and is_turn(form, result)

  group = form.controls[index].group() else return Turn { index }
  last = form.controls.find_last_where(control => control.group() == group)
  is_last = last == index
  Turn {
    index,
    group: last,
    is_last,
    is_last_chance: is_last and form.always_answered.has(group),
    is_last_required: is_last and group is :radios(name) and mistakes.needs_answer(form, name),
  }
}

fn Turn.is_barred(self, progress: Progress) -> Bool {
  @group is some(group) and progress.answered.has(group)
}

// A required group is only known to be unanswered once its last radio has sent nothing.
fn Turn.is_mistake(self, control: Control, progress: Progress, run: [Entry]) -> Bool {
  mistakes.problem_in(control, run) is not none
    or (@is_last_required and run.is_empty() and not @is_barred(progress))
}

fn Turn.can_stop_after(self, control: Control, progress: Progress, count: Int) -> Bool {
  control.can_stop_after(count) and (count > 0 or not @is_last_chance or @is_barred(progress))
}

// Returns the progress once the control has sent `count` entries.
fn Turn.advance(self, progress: Progress, count: Int) -> Progress {
  claim is_next(self, progress, count, result)

  var answered = copy progress.answered
  if @group is some(group) {
    if @is_last {
      answered.retain(other => other != group)
    } else if count > 0 {
      answered.push(group)
      answered.sort()
    }
  }

  Progress { next: progress.next + count, answered }
}

// Whatever can begin a run can still do so with its last entry taken off, so this bisects.
fn longest_run(control: Control, entries: [Entry]) -> Int {
  claim 0 <= result <= entries.size
  claim every count in result + 1..entries.size + 1 { not control.can_begin(entries[..count]) }

  prove every count in 0..entries.size + 1 {
    every fewer in 0..count {
      if control.can_begin(entries[..count]) { control.can_begin(entries[..fewer]) }
    }
  } by {
    can_begin_shorter(control, entries, fewer, count)
  }

  if not control.can_begin(entries.first_items(1)) { return 0 }
  var low = 0, high = entries.size
  while low < high {
    middle = high - (high - low) / 2
    if control.can_begin(entries[..middle]) { low = middle } else { high = middle - 1 }
  }

  low
}

fn bounds_of(steps: [Step], last: Int) -> List<Int> {
  var bounds = List<Int>(), at: Int? = last
  while at is some(index) {
    bounds.push(steps[index].end)
    at = steps[index].previous
  }

  bounds.reversed()
}
