// Audits a submission against every version, and puts the findings into words.
import json
import printf
import ./audit { Verdict }
import ./conflicts { Conflict }
import ./form { Control, Form }
import ./ignoring
import ./mistakes { Mistake, Problem }
import ./readings
import ./submission { Ending, Entry, Flaw, Submission, Value }

pub data Version { label: Text, form: Form }

// A submission is complete if its body is whole, and fits some version with no mistakes.
pub table Outcome | summary: Str {
  complete        | "complete"
  mistaken        | "with customer mistakes"
  impossible      | "that no version could have sent"
  cut_off         | "cut off"
  malformed       | "malformed"
}

// There's a verdict for each version, in the order given.
pub type Report {
  pub readonly label: Text,
  pub readonly submission: Submission,
  pub readonly verdicts: List<Verdict>,
  pub readonly outcome: Outcome,
  pub readonly withheld: Set<Text>,  // the names that its causes mustn't show
}
  claim (@outcome is :complete)
    == any verdict in @verdicts { verdict is :fits(fit) and fit.mistakes.is_empty() }

  claim (@outcome is :complete | :mistaken) == any verdict in @verdicts { verdict is :fits(_) }
  claim every verdict in @verdicts {
    match verdict {
      :fits(_) => true
      :possible => @outcome is :cut_off | :malformed
      :ruled_out(found) => not found.is_empty()
    }
  }

pub fn on_submission(label: Str, take submission: Submission, versions: [Version]) -> Report {
  claim result.verdicts.size == versions.size and every at, version in versions {
    identical(result.verdicts[at], ignoring.judge(version.form, submission))
  }

  // A cut-off body is always reported as one.
  claim (result.outcome is :cut_off) == (submission.ending is :cut_off)
  claim (result.outcome is :malformed) == (submission.ending is :malformed(_))
  claim if result.outcome is :complete | :mistaken { submission.ending is :whole }

  // It's "complete" just if a version fits with no mistakes, and a "customer mistake" just if one
  // fits and all that fit have mistakes.
  claim (result.outcome is :complete) == any version in versions {
    ignoring.judge(version.form, submission) is :fits(fit) and fit.mistakes.is_empty()
  }

  claim (result.outcome is :mistaken)
    == ((any version in versions { ignoring.judge(version.form, submission) is :fits(_) })
      and every version in versions {
        if ignoring.judge(version.form, submission) is :fits(fit) { not fit.mistakes.is_empty() }
      })

  // Nobody is blamed for a whole body that some version could have sent with no mistakes.
  claim every version in versions {
    every bounds: List<Int> {
      if submission.ending is :whole
          and version.form.sends_multipart
          and ignoring.remainder(version.form, submission) returns rest
          and readings.is_reading(version.form, rest.entries, bounds)
          and mistakes.count_in(version.form, rest.entries, bounds) == 0 {
        result.outcome is :complete
      }
    }
  }

  // A urlencoded request never rules out a version that can post one, whatever is ignored.
  claim every at, version in versions {
    if submission.is_urlencoded and version.form.sends_urlencoded {
      result.verdicts[at] is :possible
    }
  }

  // A name is withheld just if a damaged body has it, and no version has it or ignores it.
  claim every name: Text {
    result.withheld.has(name)
      == (submission.ending is not :whole
        and (any entry in submission.entries { entry.name == name })
        and every version in versions {
          not version.form.all_names.has(name) and not version.form.ignored.has(name)
        })
  }

  verdicts = versions.map(version => ignoring.judge(version.form, submission))
  outcome = outcome_of(submission, verdicts)
  withheld = names_to_withhold(submission, versions)
  Report { label, submission, verdicts, outcome, withheld }
}

// If bytes were lost, a file's name or some of a value may have been read as a field's name.
fn names_to_withhold(submission: Submission, versions: [Version]) -> Set<Text> {
  if submission.ending is :whole { return Set() }
  names = submission.entries.map(entry => entry.name)
  Set.of(names.filter(name => not versions.any(version => version.knows(name))))
}

fn Version.knows(self, name: Str) -> Bool { @form.all_names.has(name) or @form.ignored.has(name) }

pub fn Report.block(self, versions: [Version]) -> Text {
  var text = "{@label}: {headline(@outcome, @submission, Set())}{reader_text(@submission.ending)}\n"
  for index, verdict in @verdicts {
    text.add("  {versions[index].label}: {verdict_text(verdict)}\n")
    for detail in details_of(verdict) { text.add("    {detail}\n") }
  }

  text
}

// The customer is only blamed if every version that fits finds a mistake.
fn outcome_of(submission: Submission, verdicts: [Verdict]) -> Outcome {
  match submission.ending {
    :cut_off => :cut_off
    :malformed(_) => :malformed
    :whole if verdicts.any(verdict => verdict is :fits(fit) and fit.mistakes.is_empty()) =>
      :complete
    :whole if verdicts.any(verdict => verdict is :fits(_)) => :mistaken
    :whole => :impossible
  }
}

pub fn Version.warnings(self) -> List<Text> {
  warning = "its pattern isn't checked, since it's invalid or unsupported"
  @form.controls
    .filter(control => control.constraint is some(:unchecked_pattern))
    .map(control => "{@label}: {control_text(control)}: {warning}")
}

pub fn summary(outcomes: [Outcome]) -> Text {
  counts = Outcome.all
    .filter(outcome => outcomes.has(outcome))
    .map(outcome => "{outcomes.count(other => other == outcome).with_commas()} {outcome.summary}")
  "{outcomes.size.with_noun("submission", "submissions")}: {counts.join(", ")}\n"
}

// For a cut-off or malformed body this is also a cause, so it mustn't show what was sent.
pub fn headline(outcome: Outcome, submission: Submission, withheld: Set<Text>) -> Text {
  if submission.ending is :malformed(flaw) { return "malformed: {flaw_text(flaw)}" }
  match outcome {
    :complete => "complete"
    :mistaken => "customer mistake"
    :impossible => "no version could have sent it"
    :cut_off | :malformed => match submission.entries.last() {
      some(entry) if entry.value is :cut => "cut off inside {name_text(entry.name, withheld)}"
      some(entry) => "cut off after {name_text(entry.name, withheld)}"
      none => "cut off before its first field"
    }
  }
}

fn flaw_text(flaw: Flaw) -> Text {
  match flaw {
    :not_multipart => "it isn't multipart/form-data with a boundary"
    :unreadable_headers(_) => "its headers can't be read"
    :data_before_start => "the body doesn't start with its boundary"
    :data_after_end => "there's more after the closing boundary"
    :longer_than_declared => "the body is longer than its Content-Length"
    :mixed_line_breaks => "its boundaries have both CR LF and LF around them"
    :unnamed_part(number) => "part {number} has no form-data name"
    :unreadable_part(_) => "a part can't be read"
  }
}

// Go's message may quote the line that it couldn't read.
fn reader_text(ending: Ending) -> Text {
  match ending {
    :malformed(:unreadable_headers(reason) | :unreadable_part(reason)) => ": {printable(reason)}"
    else => ""
  }
}

fn verdict_text(verdict: Verdict) -> Str {
  match verdict {
    :fits(fit) => if fit.mistakes.is_empty() { "fits" } else { "fits, with customer mistakes" }
    :possible => "no conflict in the fields that could be read"
    :ruled_out(_) => "ruled out"
  }
}

fn details_of(verdict: Verdict) -> List<Text> {
  match verdict {
    :fits(fit) => fit.mistakes.map(mistake_text)
    :possible => []
    :ruled_out(found) => found.map(conflict_text)
  }
}

// A block adds the values and the line that a cause leaves out.
fn conflict_text(conflict: Conflict) -> Text {
  match conflict {
    :not_offered(entry) => "{entry_text(entry)} isn't a value that this version can send"
    :lost(name, line) => "{quoted(name)} (line {line}) is missing, but is always sent"
    :out_of_order(entry, some(previous)) =>
      "{entry_text(entry)} can't come straight after {entry_text(previous)}"
    :out_of_order(entry, none) => "{entry_text(entry)} can't come first"
    else => conflict_cause(conflict, Set())
  }
}

// Only an unknown field's name can be withheld, since every other reason is about a control.
pub fn conflict_cause(conflict: Conflict, withheld: Set<Text>) -> Text {
  match conflict {
    :never_posts_multipart => "the form isn't posted as multipart/form-data"
    :never_posts_urlencoded => "the form isn't posted as application/x-www-form-urlencoded"
    :unknown(name) => "{name_text(name, withheld)} isn't a field that this version sends"
    :disabled(name) => "{quoted(name)} was sent, but is disabled"
    :two_answers(name) => "{quoted(name)} has more than one answer from its radio group"
    :not_offered(entry) => "{quoted(entry.name)} has a value that this version can't send"
    :too_many(name, count, most) =>
      "{quoted(name)} came {times(count)}, but is sent at most {times(most)}"
    :too_few(name, 0, _) | :lost(name, _) => "{quoted(name)} is missing, but is always sent"
    :too_few(name, count, least) =>
      "{quoted(name)} came {times(count)}, but is sent at least {times(least)}"
    :two_buttons(names) => "{names.map(name => quoted(name)).join(" and ")} are submit buttons, "
      + "and only one is sent"
    :no_button(names) =>
      "the submit button is missing: {names.map(name => quoted(name)).join(" or ")}"
    :out_of_order(entry, some(previous)) =>
      "{quoted(entry.name)} can't come straight after {quoted(previous.name)}"
    :out_of_order(entry, none) => "{quoted(entry.name)} can't come first"
  }
}

fn name_text(name: Str, withheld: Set<Text>) -> Text {
  if withheld.has(name) { "(unknown name)" } else { quoted(name) }
}

fn mistake_text(mistake: Mistake) -> Text {
  "{control_text(mistake.control)} {problem_text(mistake.problem)}{culprit_text(mistake.problem)}"
}

pub fn mistake_cause(mistake: Mistake) -> Text {
  "{quoted(mistake.control.name)} {problem_text(mistake.problem)}"
}

fn control_text(control: Control) -> Text { "{quoted(control.name)} (line {control.line})" }

fn problem_text(problem: Problem) -> Text {
  match problem {
    :blank => "is required, and was left blank"
    :unchecked => "is required, and wasn't checked"
    :unanswered => "is required, and wasn't answered"
    :no_file => "is required, and no file was chosen"
    :too_short(least) => "is shorter than {least.with_noun("character", "characters")}"
    :too_long(most) => "is longer than {most.with_noun("character", "characters")}"
    :out_of_limits(_) => "is out of range"
    :not_email(_) => "isn't an email address"
    :not_url(_) => "isn't a full URL"
    :not_matching(_) => "doesn't match its pattern"
    :between_steps(_) => "is between its steps"
    :not_accepted(_) => "isn't an accepted kind of file"
  }
}

// The value or the file's name that's at fault, which a block adds to the problem.
fn culprit_text(problem: Problem) -> Text {
  match problem {
    :blank | :unchecked | :unanswered | :no_file | :too_short(_) | :too_long(_) => ""
    :out_of_limits(text)
      | :not_email(text)
      | :not_url(text)
      | :not_matching(text)
      | :between_steps(text)
      | :not_accepted(text) => ": {excerpt(text)}"
  }
}

// A cause's words don't depend on a value, an upload or a line number.
pub proof fn reasons_keep_secrets(
  entry: Entry,
  previous: Entry,
  value: Value,
  line: Size,
  withheld: Set<Text>,
) {
  claim conflict_cause(:not_offered(entry), withheld)
    == conflict_cause(:not_offered(Entry { ..entry, value }), withheld)
  claim conflict_cause(:out_of_order(entry, none), withheld)
    == conflict_cause(:out_of_order(Entry { ..entry, value }, none), withheld)
  claim conflict_cause(:out_of_order(entry, previous), withheld) == conflict_cause(
    :out_of_order(Entry { ..entry, value }, Entry { ..previous, value }),
    withheld,
  )
  claim conflict_cause(:lost(entry.name, line), withheld)
    == conflict_cause(:lost(entry.name, 1), withheld)
}

// Nor does it matter which withheld name a version doesn't send.
pub proof fn reasons_keep_names_secret(name: Text, other: Text, withheld: Set<Text>) {
  require withheld.has(name), withheld.has(other)
  claim conflict_cause(:unknown(name), withheld) == conflict_cause(:unknown(other), withheld)
}

pub proof fn mistakes_keep_secrets(mistake: Mistake, other: Mistake) {
  require mistake.control.name == other.control.name
  require match (mistake.problem, other.problem) {
    (:out_of_limits(_), :out_of_limits(_))
      | (:not_email(_), :not_email(_))
      | (:not_url(_), :not_url(_))
      | (:not_matching(_), :not_matching(_))
      | (:between_steps(_), :between_steps(_))
      | (:not_accepted(_), :not_accepted(_)) => true
    else => mistake.problem == other.problem
  }

  claim mistake_cause(mistake) == mistake_cause(other)
}

// A headline's words don't depend on any of those, or on Go's message.
pub proof fn headlines_keep_secrets(
  outcome: Outcome,
  sent: Submission,
  other: Submission,
  withheld: Set<Text>,
) {
  require sent.entries.size == other.entries.size and every at, entry in sent.entries {
    (entry.name == other.entries[at].name
        or (withheld.has(entry.name) and withheld.has(other.entries[at].name)))
      and (entry.value is :cut) == (other.entries[at].value is :cut)
  }

  require match (sent.ending, other.ending) {
    (:malformed(:unreadable_headers(_)), :malformed(:unreadable_headers(_)))
      | (:malformed(:unreadable_part(_)), :malformed(:unreadable_part(_))) => true
    else => sent.ending == other.ending
  }

  claim headline(outcome, sent, withheld) == headline(outcome, other, withheld)
}

fn entry_text(entry: Entry) -> Text {
  value = match entry.value {
    :text(text) => excerpt(text)
    :file(name, size, _) => "(the file {excerpt(name)}, {size.with_noun("byte", "bytes")})"
    :no_file => "(no file chosen)"
    :garbled => "(not UTF-8, or a file with no name)"
    :cut => "(cut off)"
  }

  "{quoted(entry.name)} = {value}"
}

fn times(count: Int) -> Text {
  match count {
    1 => "once"
    2 => "twice"
    else => "{count} times"
  }
}

const excerpt_bytes = 80

fn excerpt(text: Str) -> Text {
  quoted(text.first_bytes(excerpt_bytes)) + if text.size > excerpt_bytes { "…" } else { "" }
}

// A submission mustn't be able to add a line to the report, or to control the terminal.
fn quoted(text: Str) -> Text { printable(json.quote(text)) }

pub fn printable(text: Str) -> Text { printf.replace_control_chars(text) }
