// Why the search misses no reading. Take any reading at all, the rival. After each control, the
// search holds one that has made the same progress, with no more mistakes.
part of placement

spec fn leads(trails: Trails, form: Form, entries: [Entry], index: Int) -> Bool {
  opaque
  every rival: List<Int> {
    if is_reading(form, entries, rival) { keeps_up(trails, form, entries, rival, index) }
  }
}

spec fn keeps_up(trails: Trails, form: Form, entries: [Entry], rival: [Int], index: Int) -> Bool {
  opaque
  any progress, trail in trails {
    is_progress_of(form, rival, index, progress)
      and trail.mistakes <= mistakes_by(form, entries, rival, index)
  }
}

// This is where the rival stands when it's the turn of the control at `index`.
spec fn is_progress_of(form: Form, rival: [Int], index: Int, progress: Progress) -> Bool {
  opaque
  rival.get(index) == progress.next and every last: Int {
    progress.answered.has(last)
      == (last >= index
        and is_last_of_group(form, last)
        and has_rival_sent(form, rival, last, index))
  }
}

spec fn is_last_of_group(form: Form, at: Int) -> Bool {
  0 <= at < form.controls.size and every later in at + 1..form.controls.size {
    not are_rivals(form.controls[at], form.controls[later])
  }
}

// Whether a control before `end`, in the group of the one at `at`, has sent something.
spec fn has_rival_sent(form: Form, bounds: [Int], at: Int, end: Int) -> Bool {
  0 <= at < form.controls.size and any earlier, control in form.controls {
    earlier < end and has_sent(bounds, earlier) and are_rivals(control, form.controls[at])
  }
}

// The mistakes that are certain before the control at `index`.
spec fn mistakes_by(form: Form, entries: [Entry], bounds: [Int], index: Int) -> Int {
  opaque
  range_list(0, form.controls.size)
    .count(at => is_settled(form, at, index) and mistakes.is_mistaken(form, entries, bounds, at))
}

// A radio has to wait for the rest of its group.
spec fn is_settled(form: Form, at: Int, index: Int) -> Bool {
  0 <= at < min(index, form.controls.size) and every later, control in form.controls {
    if later >= index and control.kind is :radio(_) { not are_rivals(form.controls[at], control) }
  }
}

spec fn is_turn(form: Form, turn: Turn) -> Bool {
  opaque
  form.controls.get(turn.index) is some(control)
    and match turn.group {
      none => not are_rivals(control, control)
      some(last) => last >= turn.index
        and is_last_of_group(form, last)
        and are_rivals(control, form.controls[last])
    }
    and turn.is_last == (turn.group == turn.index)
    and (if turn.is_last_chance {
      turn.is_last and any group in form.always_answered { is_in(control, group) }
    })
    and if turn.is_last_required {
      turn.is_last and control.kind is :radio(_) and mistakes.needs_answer(form, control.name)
    }
}

// The control can send the next `count` entries, and a later one offers the one after.
spec fn is_move(form: Form, entries: [Entry], turn: Turn, progress: Progress, count: Int) -> Bool {
  opaque
  end = progress.next + count
  form.controls.get(turn.index) is some(control)
    and 0 <= progress.next <= end <= entries.size
    and control.can_begin(entries[progress.next..end])
    and (count == 0 or not turn.is_barred(progress))
    and turn.can_stop_after(control, progress, count)
    and (end == entries.size
      or any later, other in form.controls { later > turn.index and other.offers(entries[end]) })
}

spec fn is_next(turn: Turn, progress: Progress, count: Int, next: Progress) -> Bool {
  opaque
  next.next == progress.next + count and every group: Int {
    next.answered.has(group)
      == if turn.group == group {
        not turn.is_last and (count > 0 or progress.answered.has(group))
      } else {
        progress.answered.has(group)
      }
  }
}

spec fn cost_of(form: Form, entries: [Entry], turn: Turn, progress: Progress, count: Int) -> Int {
  opaque
  Int(
    form.controls.get(turn.index) is some(control)
      and 0 <= progress.next <= progress.next + count <= entries.size
      and turn.is_mistake(control, progress, entries[progress.next..progress.next + count])
  )
}

spec fn has_all_moves(
  trails: Trails,
  form: Form,
  entries: [Entry],
  turn: Turn,
  progress: Progress,
  trail: Trail,
) -> Bool {
  opaque
  every count: Int {
    has_tried(trails, form, entries, turn, progress, trail, count)
  }
}

spec fn has_tried(
  trails: Trails,
  form: Form,
  entries: [Entry],
  turn: Turn,
  progress: Progress,
  trail: Trail,
  count: Int,
) -> Bool {
  if is_move(form, entries, turn, progress, count) {
    has_move(
      trails,
      turn,
      progress,
      count,
      trail.mistakes + cost_of(form, entries, turn, progress, count),
    )
  }
}

spec fn has_move(trails: Trails, turn: Turn, progress: Progress, count: Int, most: Int) -> Bool {
  opaque
  any next, trail in trails {
    is_next(turn, progress, count, next) and trail.mistakes <= most
  }
}

spec fn reaches(trails: Trails, progress: Progress, most: Int) -> Bool {
  opaque
  trails.get(progress) is some(trail) and trail.mistakes <= most
}

spec fn is_no_worse(trails: Trails, earlier: Trails) -> Bool {
  every progress, trail in earlier {
    trails.get(progress) is some(now) and now.mistakes <= trail.mistakes
  }
}

proof fn keeps_move(
  earlier: Trails,
  trails: Trails,
  turn: Turn,
  progress: Progress,
  count: Int,
  most: Int,
) {
  about is_no_worse(trails, earlier), has_move(earlier, turn, progress, count, most)
  claim if is_no_worse(trails, earlier) and has_move(earlier, turn, progress, count, most) {
    has_move(trails, turn, progress, count, most)
  }
}

proof fn leads_at_first(trails: Trails, form: Form, entries: [Entry]) {
  require any progress, trail in trails {
    progress.next == 0 and progress.answered.is_empty() and trail.mistakes == 0
  }

  claim leads(trails, form, entries, 0)
}

proof fn leads_after_turn(
  trails: Trails,
  advanced: Trails,
  form: Form,
  entries: [Entry],
  turn: Turn,
) {
  require is_turn(form, turn), leads(trails, form, entries, turn.index)
  require every progress, trail in trails {
    has_all_moves(advanced, form, entries, turn, progress, trail)
  }

  claim leads(advanced, form, entries, turn.index + 1)

  prove every rival: List<Int> {
    if is_reading(form, entries, rival) { keeps_up(advanced, form, entries, rival, turn.index + 1) }
  } by {
    keeps_up_after_turn(trails, advanced, form, entries, rival, turn)
  }
}

proof fn leads_at_last(trails: Trails, form: Form, entries: [Entry], finish: Progress) {
  require leads(trails, form, entries, form.controls.size)
  require finish.next == entries.size, finish.answered.is_empty()
  claim every rival: List<Int> {
    if is_reading(form, entries, rival) {
      reaches(trails, finish, mistakes.count_in(form, entries, rival))
    }
  } by {
    keeps_up_at_last(trails, form, entries, rival, finish)
  }
}

proof fn keeps_up_after_turn(
  trails: Trails,
  advanced: Trails,
  form: Form,
  entries: [Entry],
  rival: [Int],
  turn: Turn,
) {
  require is_reading(form, entries, rival),
    0 <= turn.index < form.controls.size,
    is_turn(form, turn)
  require keeps_up(trails, form, entries, rival, turn.index)
  require every progress, trail in trails {
    has_all_moves(advanced, form, entries, turn, progress, trail)
  }

  claim keeps_up(advanced, form, entries, rival, turn.index + 1)

  prove every progress, trail in trails {
    if is_progress_of(form, rival, turn.index, progress)
        and trail.mistakes <= mistakes_by(form, entries, rival, turn.index) {
      keeps_up(advanced, form, entries, rival, turn.index + 1)
    }
  } by {
    trail_keeps_up(advanced, form, entries, rival, turn, progress, trail)
  }
}

proof fn trail_keeps_up(
  advanced: Trails,
  form: Form,
  entries: [Entry],
  rival: [Int],
  turn: Turn,
  progress: Progress,
  trail: Trail,
) {
  require is_reading(form, entries, rival),
    0 <= turn.index < form.controls.size,
    is_turn(form, turn)
  require is_progress_of(form, rival, turn.index, progress)
  require trail.mistakes <= mistakes_by(form, entries, rival, turn.index)
  require has_all_moves(advanced, form, entries, turn, progress, trail)
  claim keeps_up(advanced, form, entries, rival, turn.index + 1)

  // The search has tried the rival's own run, and charged no more for it.
  count = rival[turn.index + 1] - rival[turn.index]
  rival_moves(form, entries, rival, turn, progress)
  rival_pays(form, entries, rival, turn, progress)
  prove every next: Progress {
    if is_next(turn, progress, count, next) { is_progress_of(form, rival, turn.index + 1, next) }
  } by {
    // That run ends where the rival stands at the next control.
    rival_advances(form, entries, rival, turn, progress, next)
  }
}

proof fn keeps_up_at_last(
  trails: Trails,
  form: Form,
  entries: [Entry],
  rival: [Int],
  finish: Progress,
) {
  require is_reading(form, entries, rival),
    keeps_up(trails, form, entries, rival, form.controls.size)
  require finish.next == entries.size, finish.answered.is_empty()
  claim reaches(trails, finish, mistakes.count_in(form, entries, rival))

  // No mistake is counted early, and every group has been forgotten by the end.
  counts_more(
    form.controls.size,
    0,
    at => is_settled(form, at, form.controls.size)
      and mistakes.is_mistaken(form, entries, rival, at),
    at => mistakes.is_mistaken(form, entries, rival, at),
  )
  prove every progress, _ in trails {
    if is_progress_of(form, rival, form.controls.size, progress) { progress == finish }
  }
}

// The rival's own run is one of those that the search tries.
proof fn rival_moves(form: Form, entries: [Entry], rival: [Int], turn: Turn, progress: Progress) {
  require is_reading(form, entries, rival),
    0 <= turn.index < form.controls.size,
    is_turn(form, turn)
  require is_progress_of(form, rival, turn.index, progress)
  claim is_move(form, entries, turn, progress, rival[turn.index + 1] - rival[turn.index])

  barred_by_rival(form, rival, turn, progress)
  if rival[turn.index + 1] < entries.size { is_offered_later(form, entries, rival, turn.index + 1) }
}

proof fn barred_by_rival(form: Form, rival: [Int], turn: Turn, progress: Progress) {
  require is_turn(form, turn), is_progress_of(form, rival, turn.index, progress)
  claim turn.is_barred(progress) == has_rival_sent(form, rival, turn.index, turn.index)
}

proof fn is_offered_later(form: Form, entries: [Entry], rival: [Int], index: Int) {
  require is_reading(form, entries, rival),
    0 <= index <= form.controls.size,
    0 <= rival[index] < entries.size
  decreases form.controls.size - index
  claim any later, other in form.controls { later >= index and other.offers(entries[rival[index]]) }

  if not has_sent(rival, index) { is_offered_later(form, entries, rival, index + 1) }
}

proof fn rival_advances(
  form: Form,
  entries: [Entry],
  rival: [Int],
  turn: Turn,
  progress: Progress,
  next: Progress,
) {
  require splits(form, entries, rival), 0 <= turn.index < form.controls.size, is_turn(form, turn)
  require is_progress_of(form, rival, turn.index, progress)
  require is_next(turn, progress, rival[turn.index + 1] - rival[turn.index], next)
  claim is_progress_of(form, rival, turn.index + 1, next)
}

// The search only counts a mistake where the rival has one more.
proof fn rival_pays(form: Form, entries: [Entry], rival: [Int], turn: Turn, progress: Progress) {
  require splits(form, entries, rival), 0 <= turn.index < form.controls.size, is_turn(form, turn)
  require is_progress_of(form, rival, turn.index, progress)
  claim mistakes_by(form, entries, rival, turn.index)
      + cost_of(form, entries, turn, progress, rival[turn.index + 1] - rival[turn.index])
    <= mistakes_by(form, entries, rival, turn.index + 1)

  control = form.controls[turn.index]
  blamed = if control.kind is :radio(_) {
    form.controls.find_where(other => mistakes.is_required_radio(other, control.name))
      else turn.index
  } else {
    turn.index
  }

  prove if cost_of(form, entries, turn, progress, rival[turn.index + 1] - rival[turn.index]) > 0 {
    mistakes.is_mistaken(form, entries, rival, blamed)
      and is_settled(form, blamed, turn.index + 1)
      and not is_settled(form, blamed, turn.index)
  }

  counts_more(
    form.controls.size,
    blamed,
    at => is_settled(form, at, turn.index) and mistakes.is_mistaken(form, entries, rival, at),
    at => is_settled(form, at, turn.index + 1) and mistakes.is_mistaken(form, entries, rival, at),
  )
}

proof fn counts_more(
  size: Int,
  extra: Int,
  was_counted: fn(Int) -> Bool,
  is_counted: fn(Int) -> Bool,
) {
  require size >= 0,
    every at in 0..size {
      if was_counted(at) { is_counted(at) }
    }

  claim range_list(0, size).count(was_counted)
      + Int(0 <= extra < size and is_counted(extra) and not was_counted(extra))
    <= range_list(0, size).count(is_counted)

  if size > 0 { counts_more(size - 1, extra, was_counted, is_counted) }
}
