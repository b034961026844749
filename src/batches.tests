// A slow model of --causes, which works from the printed blocks as a person would. It follows
// the rules in README.md and NOTES.md, and calls none of the program's code.

// What a block says under one version.
type Finding { version: Text, is_ruled_out: Bool, causes: List<Text> }

// Each cause has its heading in front of its words.
type Row { label: Text, nearest: Text, causes: List<Text> }

const headings = ["Couldn't have been sent:", "Cut off or malformed:", "Customer mistakes:"]

// `known` has the names that the versions' controls are sent by.
pub fn sections_from(blocks: [Text], known: [Text], most_examples: Int) -> Text {
  rows = blocks.map(block => row_of(block.lines(), known))
  var text = ""
  for heading in headings {
    found = rows.flat_map(row => row.causes.filter(cause => cause.starts_with(heading)))
    if found.is_empty() { continue }
    text.add("{heading}\n")
    for cause in commonest_first(found) {
      having = rows.filter(row => row.causes.has(cause))
      noun = if having.size == 1 { "submission" } else { "submissions" }
      text.add("  {cause.trim_prefix(heading)}: {having.size} {noun}\n")
      for names in commonest_first(having.map(row => row.nearest)) {
        part = having.count(row => row.nearest == names)
        text.add("    {names}: {part} of {rows.count(row => row.nearest == names)}\n")
      }

      var named = having.first_items(most_examples).map(row => row.label)
      if having.size > most_examples { named.push("and {having.size - most_examples} more") }
      text.add("    in {named.join(", ")}\n")
    }

    text.add("\n")
  }

  text
}

fn distinct(items: [Text]) -> List<Text> { Set.of(items).keys().sorted() }

fn commonest_first(items: [Text]) -> List<Text> {
  distinct(items).sorted_by(item => -items.count(other => other == item))
}

fn row_of(lines: [Str], known: [Text]) -> Row {
  (label, some(headline)) = lines[0].cut_text(": ") else panic("a block starts with its headline")
  is_damaged = headline.starts_with("cut off") or headline.starts_with("malformed")
  var tied = findings_in(lines[1..])
  if is_damaged {
    for edit finding in tied {
      finding.causes = finding.causes.map(cause => masked(cause, known))
    }
  }

  if tied.any(finding => not finding.is_ruled_out) {
    tied.retain(finding => not finding.is_ruled_out)
  }

  fewest = tied.map(finding => finding.causes.size).min()
  tied.retain(finding => finding.causes.size == fewest)
  winner = tied.last_where(finding => finding.causes.any(cause => cause.contains("more than one")))
    else tied[tied.size - 1]

  var causes = distinct(winner.causes)
  named = tied.filter(finding => distinct(finding.causes) == causes)
  if is_damaged {
    words = without(headline, "can't be read:", "\n", "can't be read")
    causes.push(headings[1] + masked(words, known))
  }

  Row { label, nearest: named.map(finding => finding.version).join(" or "), causes }
}

fn findings_in(lines: [Str]) -> List<Finding> {
  var findings = List<Finding>()
  for line in lines {
    if line.strip_prefix("    ") is some(detail) {
      edit finding = findings[findings.size - 1]
      finding.causes.push(headings[if finding.is_ruled_out { 0 } else { 2 }] + shareable(detail))
    } else {
      version = line.trim().cut(':').0
      findings.push(Finding { version, is_ruled_out: line.ends_with("ruled out"), causes: [] })
    }
  }

  findings
}

// This only knows values that have no quotation mark, and mistakes that show none.
fn shareable(detail: Str) -> Text {
  var words = without(detail, " (line ", ")")
  words = without(without(words, " = (the file ", "bytes)"), " = (", ")")
  without(words, ` = "`, `"`)
    .replace("isn't a value that this version can send", "has a value that this version can't send")
}

// Whatever a cause has in quotation marks is a name.
fn masked(cause: Str, known: [Text]) -> Text {
  (before, some(opened)) = cause.cut('"') else return cause
  (name, some(rest)) = opened.cut('"') else panic("quotation marks come in pairs")
  shown = if known.has(name) { "\"{name}\"" } else { "(unknown name)" }
  before + shown + masked(rest, known)
}

// Replaces each stretch from `start` to the next `end`, or else to the end of the text.
fn without(text: Str, start: Str, end: Str, replacement: Str = "") -> Text {
  (before, some(rest)) = text.cut_text(start) else return text
  before + replacement + without(rest.cut_text(end).1 else "", start, end, replacement)
}
