// Reads a saved submission into its fields, and decides whether all of it is there.
import ./multipart { Multipart, Part }

pub type Value =
  | text(Text)  // Each line break is a line feed.
  | file(name: Text, size: Size)
  | no_file  // an upload control with no file chosen
  | garbled  // text that isn't UTF-8, or a file with content but no name
  | cut      // The body stops inside the value, so it could be anything.

// One field of a submission. The name is as it was sent, so a quotation mark in it is %22.
pub data Entry { name: Text, value: Value }

pub type Flaw =
  | not_multipart
  | data_after_end
  | unnamed_part(number: Int)
  | unreadable_part(reason: Text)

pub type Ending = complete | cut_off | malformed(Flaw)

// The entries are in the order that they were sent. If the body isn't complete, they're those that
// could be read.
pub data Submission { entries: List<Entry>, ending: Ending }

// Reads a body whose first line gives its boundary.
pub fn parse(saved: [u8]) -> Submission {
  if "--".bytes.starts_with(saved) { return Submission { entries: [], ending: :cut_off } }
  boundary = saved.cut('\n').0.trim_end().strip_prefix("--")
    else return Submission { entries: [], ending: :malformed(:not_multipart) }

  parse_body(saved, boundary)
}

fn parse_body(body: [u8], boundary: [u8]) -> Submission {
  split = Multipart.split_body(body, boundary)
  Submission { entries: split.parts.filter_map(entry_of), ending: ending_of(body, boundary, split) }
}

// Go's reader takes some cut-off bodies for complete ones, so this looks at the bytes itself.
fn ending_of(body: [u8], boundary: [u8], split: multipart.Split) -> Ending {
  opening = concat(["\n--", boundary])
  closing = concat([opening, "--"])
  content = body.trim_end()
  if not content.ends_with(closing) and content != closing[1..] {
    return if content.contains(closing) { :malformed(:data_after_end) } else { :cut_off }
  }

  if split.error is some(reason) { return :malformed(:unreadable_part(reason)) }

  // A line break and a boundary follow each part, so this counts the parts without Go.
  if body.find_all_bytes(opening).size != split.parts.size {
    return :malformed(:unreadable_part("a boundary is out of place"))
  }

  if split.parts.find_where(part => part.name is none) is some(index) {
    return :malformed(:unnamed_part(index + 1))
  }

  :complete
}

fn entry_of(part: Part) -> Entry? {
  name = try part.name
  Entry { name: name.utf8_lossy(), value: value_of(part) }
}

fn value_of(part: Part) -> Value {
  if not part.is_whole { return :cut }
  if part.file_name is some(file_name) {
    if not file_name.is_empty() { return :file(file_name.utf8_lossy(), part.size) }
    return if part.size == 0 { :no_file } else { :garbled }
  }

  text = part.content.utf8() else return :garbled
  :text(with_line_feeds(text))
}

// A browser sends every line break as CR LF, and an editor may have changed that in a saved copy.
pub fn with_line_feeds(text: Str) -> Text { text.replace("\r\n", "\n").replace("\r", "\n") }
