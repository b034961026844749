// quote-audit --form FORM... SUBMISSION...
//
// Prints which versions of a form could have sent each saved submission, and what rules out the
// rest. With --causes, it prints what went wrong across the whole batch instead.
import cli
import io
import system
import ./blocks
import ./causes
import ./ignoring
import ./markup
import ./page
import ./parsing
import ./quoting
import ./report { Outcome, Version }
import ./shareable
import ./tally { Tally }

type Files = List<cli.File> where it.size > 0, "is required"

// This is kept as its digits, since it may be too large for an Int.
type Positive = Text
  where it.bytes.all(c => c.is_digit()) and it.bytes.any(c => c != '0'),
    "must be a whole number from 1 up"

// Checks saved multipart submissions against each version of the form that may have sent them.
// Exits with 0 if all are complete, 1 if any isn't, and 2 if a file can't be read.
data Options {
  forms: Files,         // a version of the form, as XHTML
  form_id: Text?,       // the id of the form, if a page has several
  varying: List<Text>,  // a hidden or read-only field that may have any value
  ignored: List<Text>,  // a field to pass over, in the submissions and the forms
  causes: Bool,         // count what went wrong across the whole batch instead
  examples: Positive?,  // name N submissions under each cause, in place of 3
  submissions: Files,
} where causes or examples is none, "--examples needs --causes"

Options is cli.Cli {
  forms as "-f --form FORM",
  form_id as "--form-id ID",
  varying as "--varies NAME",
  ignored as "--ignore NAME",
  examples as "--examples N",
  submissions as "SUBMISSION"
}

fn Options.most_examples(self) -> Int {
  digits = @examples else return 3
  digits.to_int() else Int.max_value()  // No batch is that large, so every submission is named.
}

type Unreadable { message: Text }

fn label_of(file: cli.File) -> Text { quoting.printable("{file}") }

fn read_file(file: cli.File) -> List<u8> {
  io.read(file.path()) catch e { fail Unreadable { message: "{e.unquoted()}" } }
}

fn read_version(file: cli.File, options: Options) -> Version {
  label = label_of(file)
  source = page.find_form(read_file(file), options.form_id) catch page.Error(e) {
    fail Unreadable { message: "{label}: {e.message()}" }
  }

  form = markup.form_of(source, options.varying)
  Version { label, form: ignoring.form_without(form, options.ignored) }
}

fn audit_file(file: cli.File, versions: [Version]) -> report.Report {
  // The report is on this file's own bytes, and on every version.
  claim before read_file(opened) { identical(opened, file) }
  claim before parsing.parse(saved) { last read_file returned bytes and saved == bytes }
  claim if succeeds {
    last parsing.parse returned found
      and identical(result, report.on_submission(label_of(file), found, versions))
  }

  label = label_of(file)
  found = parsing.parse(read_file(file)) catch parsing.Encoded(_) {
    fail Unreadable { message: "{label}: the body is chunked or compressed. Save it decoded" }
  }

  report.on_submission(label, found, versions)
}

fn complain(exit_code: u8, message: Str) -> u8 {
  io.report(exit_code, "quote-audit: {system.unquoted_line(message)}")
}

// A form that's given twice is only warned about once.
fn warn_about(versions: [Version]) {
  for at, version in versions {
    if versions[..at].any(earlier => earlier.label == version.label) { continue }
    for warning in blocks.warnings_about(version) {
      Log.line("quote-audit: {system.unquoted_line(warning)}")
    }
  }
}

// The exit code for the submissions that have been audited so far.
spec fn earned_code() -> Int {
  if audit_file failed {
    2
  } else if any audit_file returned found { found.outcome is not :complete } {
    1
  } else {
    0
  }
}

// A submission that can't be read doesn't stop the others from being audited. A tally, if there
// is one, takes the place of the submissions' blocks.
fn audit_files(files: [cli.File], versions: [Version], take tally: Tally?) -> u8 {
  // Each file is audited once, in order, against every version.
  claim before audit_file(file, used) {
    identical(files.get(audit_file.calls.size), some(file)) and identical(used, versions)
  }

  claim if succeeds {
    audit_file.calls.size == files.size and result == earned_code()
  }

  // With a tally no block is printed, and what's counted is the submission's own explanation.
  claim if old tally is not none { blocks.text_of never called }
  claim before Tally.add(_, _, explanation) {
    last audit_file returned found and identical(explanation, causes.explain(found))
  }

  var outcomes = List<Outcome>(), exit_code: u8 = 0
  for file in files {
    found = audit_file(file, versions) catch e {
      exit_code = complain(2, e.message)
      continue
    }

    if edit tally is some(counts) {
      counts.add(found.label, causes.explain(found))
    } else {
      io.write_stdout(blocks.text_of(found, versions) + "\n")
    }

    outcomes.push(found.outcome)
    if found.outcome != :complete { exit_code = max(exit_code, 1) }
  }

  sections = if tally is some(counts) { counts.text(versions) } else { "" }
  if not outcomes.is_empty() { io.write_stdout(sections + shareable.summary(outcomes)) }
  exit_code
}

fn main() -> u8 {
  // Unless it stops at the options, as it does for --help, the exit code follows from the outcomes.
  claim cli.read<Options> called
  claim every cli.read<Options> returned options {
    if read_version failed {
      result == 2
    } else if audit_files failed {
      result == 3
    } else {
      audit_file.calls.size == options.submissions.size and result == earned_code()
    }
  }

  // Each form is read, in order, and none is left out of the audit.
  claim before read_version(file, given) {
    last cli.read<Options> returned options
      and identical(given, options)
      and identical(options.forms.get(read_version.calls.size), some(file))
  }

  claim before audit_files(files, used, tally) {
    last cli.read<Options> returned options
      and identical(files, options.submissions[..])
      and used.size == options.forms.size
      and (tally is not none) == options.causes
  }

  options = cli.read<Options>("quote-audit") catch e { return cli.report(e) }
  versions = options.forms.map(file => read_version(file, options)) catch e {
    return complain(2, e.message)
  }

  warn_about(versions)
  tally: Tally? = if options.causes { Tally(options.most_examples()) } else { none }
  audit_files(options.submissions, versions, tally) catch e {
    complain(3, "the output is incomplete: {e}")
  }
}
