// Puts a report into a block of words, for a developer who has the submission. A block adds values,
// uploads' names, line numbers and Go's messages to the shareable words, so it isn't for sharing.
import ./audit { Verdict }
import ./conflicts { Conflict }
import ./form { Control }
import ./mistakes { Mistake, Problem }
import ./quoting { printable, quoted }
import ./report { Report, Version }
import ./shareable { problem_text }
import ./submission { Ending, Entry }

// Only a cause withholds names. A block shows each as it was read.
const nothing_withheld = Set<Text>()

pub fn text_of(found: Report, versions: [Version]) -> Text {
  headline = shareable.headline(found.outcome, found.submission, nothing_withheld)
  var text = "{found.label}: {headline}{reader_text(found.submission.ending)}\n"
  for index, verdict in found.verdicts {
    text.add("  {versions[index].label}: {verdict_text(verdict)}\n")
    for detail in details_of(verdict) { text.add("    {detail}\n") }
  }

  text
}

// These go to standard error, and name a control as a block does.
pub fn warnings_about(version: Version) -> List<Text> {
  warning = "its pattern isn't checked, since it's invalid or unsupported"
  version.form.controls
    .filter(control => control.constraint is some(:unchecked_pattern))
    .map(control => "{version.label}: {control_text(control)}: {warning}")
}

// Go's message may quote the line that it couldn't read.
fn reader_text(ending: Ending) -> Text {
  match ending {
    :malformed(:unreadable_headers(reason) | :unreadable_part(reason)) => ": {printable(reason)}"
    else => ""
  }
}

fn verdict_text(verdict: Verdict) -> Str {
  match verdict {
    :fits(fit) => if fit.mistakes.is_empty() { "fits" } else { "fits, with customer mistakes" }
    :possible => "no conflict in the fields that could be read"
    :ruled_out(_) => "ruled out"
  }
}

fn details_of(verdict: Verdict) -> List<Text> {
  match verdict {
    :fits(fit) => fit.mistakes.map(mistake_text)
    :possible => []
    :ruled_out(found) => found.map(conflict_text)
  }
}

// A block adds the values and the line that a cause leaves out.
fn conflict_text(conflict: Conflict) -> Text {
  match conflict {
    :not_offered(entry) => "{entry_text(entry)} isn't a value that this version can send"
    :lost(name, line) => "{quoted(name)} (line {line}) is missing, but is always sent"
    :out_of_order(entry, some(previous)) =>
      "{entry_text(entry)} can't come straight after {entry_text(previous)}"
    :out_of_order(entry, none) => "{entry_text(entry)} can't come first"
    else => shareable.conflict_cause(conflict, nothing_withheld)
  }
}

fn mistake_text(mistake: Mistake) -> Text {
  "{control_text(mistake.control)} {problem_text(mistake.problem)}{culprit_text(mistake.problem)}"
}

fn control_text(control: Control) -> Text { "{quoted(control.name)} (line {control.line})" }

// The value or the file's name that's at fault, which a block adds to the problem.
fn culprit_text(problem: Problem) -> Text {
  match problem {
    :blank | :unchecked | :unanswered | :no_file | :too_short(_) | :too_long(_) => ""
    :out_of_limits(text)
      | :not_email(text)
      | :not_url(text)
      | :not_matching(text)
      | :between_steps(text)
      | :not_accepted(text) => ": {excerpt(text)}"
  }
}

fn entry_text(entry: Entry) -> Text {
  value = match entry.value {
    :text(text) => excerpt(text)
    :file(name, size, _) => "(the file {excerpt(name)}, {size.with_noun("byte", "bytes")})"
    :no_file => "(no file chosen)"
    :garbled => "(not UTF-8, or a file with no name)"
    :cut => "(cut off)"
  }

  "{quoted(entry.name)} = {value}"
}

const excerpt_bytes = 80

fn excerpt(text: Str) -> Text {
  quoted(text.first_bytes(excerpt_bytes)) + if text.size > excerpt_bytes { "…" } else { "" }
}
