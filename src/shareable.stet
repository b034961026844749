// The words that --causes prints, in a list that's meant to be shared. None may show a value, an
// upload, a line number, Go's message or a withheld name. Words that do belong in blocks.stet.
part proofs/shareable

import ./conflicts { Conflict }
import ./mistakes { Mistake, Problem }
import ./quoting { quoted }
import ./report { Outcome }
import ./submission { Entry, Flaw, Submission, Value }

pub fn summary(outcomes: [Outcome]) -> Text {
  counts = Outcome.all
    .filter(outcome => outcomes.has(outcome))
    .map(outcome => "{outcomes.count(other => other == outcome).with_commas()} {outcome.summary}")
  "{outcomes.size.with_noun("submission", "submissions")}: {counts.join(", ")}\n"
}

// A block starts with this. For a cut-off or malformed body it's also a cause.
pub fn headline(outcome: Outcome, submission: Submission, withheld: Set<Text>) -> Text {
  if submission.ending is :malformed(flaw) { return "malformed: {flaw_text(flaw)}" }
  match outcome {
    :complete => "complete"
    :mistaken => "customer mistake"
    :impossible => "no version could have sent it"
    :cut_off | :malformed => match submission.entries.last() {
      some(entry) if entry.value is :cut => "cut off inside {name_text(entry.name, withheld)}"
      some(entry) => "cut off after {name_text(entry.name, withheld)}"
      none => "cut off before its first field"
    }
  }
}

fn flaw_text(flaw: Flaw) -> Text {
  match flaw {
    :not_multipart => "it isn't multipart/form-data with a boundary"
    :unreadable_headers(_) => "its headers can't be read"
    :data_before_start => "the body doesn't start with its boundary"
    :data_after_end => "there's more after the closing boundary"
    :longer_than_declared => "the body is longer than its Content-Length"
    :mixed_line_breaks => "its boundaries have both CR LF and LF around them"
    :unnamed_part(number) => "part {number} has no form-data name"
    :unreadable_part(_) => "a part can't be read"
  }
}

// Only an unknown field's name can be withheld, since every other reason is about a control.
pub fn conflict_cause(conflict: Conflict, withheld: Set<Text>) -> Text {
  match conflict {
    :never_posts_multipart => "the form isn't posted as multipart/form-data"
    :never_posts_urlencoded => "the form isn't posted as application/x-www-form-urlencoded"
    :unknown(name) => "{name_text(name, withheld)} isn't a field that this version sends"
    :disabled(name) => "{quoted(name)} was sent, but is disabled"
    :two_answers(name) => "{quoted(name)} has more than one answer from its radio group"
    :not_offered(entry) => "{quoted(entry.name)} has a value that this version can't send"
    :too_many(name, count, most) =>
      "{quoted(name)} came {times(count)}, but is sent at most {times(most)}"
    :too_few(name, 0, _) | :lost(name, _) => "{quoted(name)} is missing, but is always sent"
    :too_few(name, count, least) =>
      "{quoted(name)} came {times(count)}, but is sent at least {times(least)}"
    :two_buttons(names) => "{names.map(name => quoted(name)).join(" and ")} are submit buttons, "
      + "and only one is sent"
    :no_button(names) =>
      "the submit button is missing: {names.map(name => quoted(name)).join(" or ")}"
    :out_of_order(entry, some(previous)) =>
      "{quoted(entry.name)} can't come straight after {quoted(previous.name)}"
    :out_of_order(entry, none) => "{quoted(entry.name)} can't come first"
  }
}

fn name_text(name: Str, withheld: Set<Text>) -> Text {
  if withheld.has(name) { "(unknown name)" } else { quoted(name) }
}

fn times(count: Int) -> Text {
  match count {
    1 => "once"
    2 => "twice"
    else => "{count} times"
  }
}

pub fn mistake_cause(mistake: Mistake) -> Text {
  "{quoted(mistake.control.name)} {problem_text(mistake.problem)}"
}

pub fn problem_text(problem: Problem) -> Text {
  match problem {
    :blank => "is required, and was left blank"
    :unchecked => "is required, and wasn't checked"
    :unanswered => "is required, and wasn't answered"
    :no_file => "is required, and no file was chosen"
    :too_short(least) => "is shorter than {least.with_noun("character", "characters")}"
    :too_long(most) => "is longer than {most.with_noun("character", "characters")}"
    :out_of_limits(_) => "is out of range"
    :not_email(_) => "isn't an email address"
    :not_url(_) => "isn't a full URL"
    :not_matching(_) => "doesn't match its pattern"
    :between_steps(_) => "is between its steps"
    :not_accepted(_) => "isn't an accepted kind of file"
  }
}
