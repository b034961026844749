// What a customer got wrong in a body that the form could have sent. These are the things that a
// browser only stops by validation, which can be turned off.
import ./file_kinds { FileKind }
import ./form { Control, Form, Input, Stops, float_error }
import ./formats { Format }
import ./readings { is_answered_before, splits }
import ./submission { Entry, Value }

pub type Problem =
  | blank
  | unchecked
  | unanswered
  | no_file
  | too_short(least: Int)
  | too_long(most: Int)
  | out_of_limits(Text)
  | not_email(Text)
  | not_url(Text)
  | not_matching(Text)
  | between_steps(Text)
  | not_accepted(file_name: Text)

// For a radio group, the control is its first radio.
pub data Mistake { control: Control, problem: Problem }

// An optional box is never a mistake, and an optional upload only for the kind of a file.
pub spec fn is_fair(mistake: Mistake) -> Bool {
  mistake.control.is_required or match mistake.control.kind {
    :checkbox(_) => false
    :upload(_) => mistake.problem is :not_accepted(_)
    else => true
  }
}

pub spec fn count_in(form: Form, entries: [Entry], bounds: [Int]) -> Int {
  range_list(0, form.controls.size).count(at => is_mistaken(form, entries, bounds, at))
}

pub spec fn is_mistaken(form: Form, entries: [Entry], bounds: [Int], at: Int) -> Bool {
  0 <= at < form.controls.size
    and splits(form, entries, bounds)
    and (problem_in(form.controls[at], entries[bounds[at]..bounds[at + 1]]) is not none
      or is_unanswered(form, bounds, at))
}

// No radio of this one's group sent anything, and it's the first that's required.
pub spec fn is_unanswered(form: Form, bounds: [Int], at: Int) -> Bool {
  form.controls.get(at) is some(control)
    and is_required_radio(control, control.name)
    and (every earlier in 0..at { not is_required_radio(form.controls[earlier], control.name) })
    and not is_answered_before(form, bounds, :radios(control.name), form.controls.size)
}

// Control i sent the entries from bounds[i] to bounds[i + 1].
pub fn find(form: Form, entries: [Entry], bounds: [Int]) -> List<Mistake> {
  proved require splits(form, entries, bounds)
  claim every mistake in result { is_fair(mistake) }
  claim result.size == count_in(form, entries, bounds)
  claim every mistake in result {
    any at, control in form.controls {
      identical(control, mistake.control) and is_mistaken(form, entries, bounds, at)
    }
  }

  var settled_radios = Set<Text>()
  for index, control in form.controls {
    invariant every name: Text {
      settled_radios.has(name) == is_answered_before(form, bounds, :radios(name), index)
    }

    if control.kind is :radio(_) and bounds[index] < bounds[index + 1] {
      settled_radios.add(control.name)
    }
  }

  var mistakes = List<Mistake>()
  for index, control in form.controls {
    invariant mistakes.size
      == range_list(0, index).count(at => is_mistaken(form, entries, bounds, at))
    invariant every name: Text {
      settled_radios.has(name)
        == (is_answered_before(form, bounds, :radios(name), form.controls.size)
          or any earlier in 0..index { is_required_radio(form.controls[earlier], name) })
    }

    if problem_in(control, entries[bounds[index]..bounds[index + 1]]) is some(problem) {
      mistakes.push(Mistake { control, problem })
    }

    if control.kind is :radio(_) and control.is_required and not settled_radios.has(control.name) {
      mistakes.push(Mistake { control, problem: :unanswered })
      settled_radios.add(control.name)
    }
  }

  mistakes
}

// Whether the customer has to choose one of the radios that have this name.
pub fn needs_answer(form: Form, name: Str) -> Bool {
  form.controls.any(control => is_required_radio(control, name))
}

pub fn is_required_radio(control: Control, name: Str) -> Bool {
  control.is_required and control.kind is :radio(_) and control.name == name
}

spec fn is_refused(kinds: [FileKind], value: Value) -> Bool {
  value is :file(name, _, media_type) and every kind in kinds { not kind.matches(name, media_type) }
}

// A radio has no problem by itself, since another in its group may have been chosen.
pub fn problem_in(control: Control, run: [Entry]) -> Problem? {
  // Leaving an optional control empty is never a mistake, and leaving a required one always is.
  claim if not control.is_required and run.all(entry => entry.value is :no_file | :text("")) {
    result is none
  }

  claim if control.is_required {
    match control.kind {
      :checkbox(_) => (result is none) == not run.is_empty()
      :upload(_) => if run is [entry] and entry.value is :no_file { result == :no_file }
      :typed(_) => if run is [entry] and entry.value is :text("") { result == :blank }
      :menu(_) => if run.is_empty() { result == :blank }
      :fixed(_) | :radio(_) | :button(_) | :image(_) | :coordinate => result is none
    }
  }

  // Of the files that match no item of `accept`, the first is named.
  claim if control.kind is :upload(_) and control.constraint is some(:accept(kinds)) {
    match run.first_where(entry => is_refused(kinds, entry.value)) {
      some(entry) => entry.value is :file(name, _, _) and result == :not_accepted(name)
      none => result is not some(:not_accepted(_))
    }
  }

  is_blank = run.all(entry => is_blank_value(entry.value))
  problem: Problem = try match control.kind {
    :checkbox(_) if run.is_empty() => Problem.unchecked
    :upload(_) if is_blank => :no_file
    :upload(_) => return problem_in_files(control, run)
    :menu(menu) if menu.has_blank_answer and not run.is_empty() => none
    :menu(_) | :typed(_) if is_blank => :blank
    :typed(input) if run[0].value is :text(text) =>
      return problem_in_text(input, text) else problem_in_constraint(control, input.format, text)
    else => none
  }

  if control.is_required { problem } else { none }
}

// A constraint never displaces another mistake, and an unchecked pattern adds none.
pub proof fn constraints_come_last(control: Control, run: [Entry]) {
  claim {
    without = problem_in(Control { ..control, constraint: none }, run)
    if without is not none or control.constraint is some(:unchecked_pattern) {
      problem_in(control, run) == without
    }
  }
}

fn is_blank_value(value: Value) -> Bool {
  value is :no_file or (value is :text(text) and text.is_empty())
}

fn problem_in_files(control: Control, run: [Entry]) -> Problem? {
  some(:accept(kinds)) = control.constraint else return none
  for entry in run {
    :file(name, _, media_type) = entry.value else continue
    if not kinds.any(kind => kind.matches(name, media_type)) { return :not_accepted(name) }
  }

  none
}

fn problem_in_text(input: Input, text: Str) -> Problem? {
  if input.is_varying { return none }
  if problem_in_length(input, text) is some(problem) { return problem }
  if not input.is_in_limits(text) { return :out_of_limits(text) }
  match input.format {
    :email if not is_email(text) => :not_email(text)
    :emails if not text.split(',').all(is_email) => :not_email(text)
    :url if not has_scheme(text) => :not_url(text)
    else => none
  }
}

fn problem_in_constraint(control: Control, format: Format, text: Str) -> Problem? {
  match try control.constraint {
    :steps(ways) if ways.all(stops => is_between(stops, format, text)) => :between_steps(text)
    :pattern(pattern) if not format.values_in(text).all(value => pattern.matches(value)) =>
      :not_matching(text)
    else => none
  }
}

// Chrome and Safari let a number miss its stop by this much of a step.
const number_slack = 1.0 / F64(1 << 24)

// If there are too many steps to count, the offset is NaN and this is false, as in a browser.
fn is_between(stops: Stops, format: Format, text: Str) -> Bool {
  rank = format.rank(text) else return false
  slack = if format == :number { number_slack } else { 0.0 }
  stops.offset_of(rank) > slack + float_error * (rank.abs() + stops.base.abs()) / stops.step
}

// A browser only checks the length of what the customer has edited, and before it's wrapped.
fn problem_in_length(input: Input, text: Str) -> Problem? {
  if input.is_untouched(text) { return none }

  // A character that takes four bytes in UTF-8 takes two units in UTF-16.
  length = text.char_count() + text.bytes.count(byte => byte >= 0xf0)
  if input.min_length is some(least) and length < least { return :too_short(least) }

  // Any of the line breaks may be the browser's.
  added = if input.is_wrapped { text.bytes.count(byte => byte == '\n') } else { 0 }
  if input.max_length is some(most) and length - added > most { :too_long(most) } else { none }
}

const letters_and_digits = ascii_set_where(c => c is 'a'..='z' | 'A'..='Z' | '0'..='9')

fn is_made_of(text: Str, punctuation: Str) -> Bool {
  not text.is_empty() and text.bytes.all(c => letters_and_digits.has(c) or punctuation.bytes.has(c))
}

// This is the HTML standard's rule, which is simpler than RFC 5322's.
fn is_email(text: Str) -> Bool {
  (user, some(domain)) = text.cut('@') else return false
  is_made_of(user, ".!#$%&'*+/=?^_`\{|}~-") and domain.split('.').all(is_domain_label)
}

fn is_domain_label(label: Str) -> Bool {
  is_made_of(label, "-") and label.size <= 63 and label == label.trim_chars("-")
}

fn has_scheme(url: Str) -> Bool {
  (scheme, some(_)) = url.cut(':') else return false
  is_made_of(scheme, "+-.") and scheme.bytes[0].is_letter()
}
