// Reads a saved submission into its fields, and decides whether all of it is there.
import ./headers { Headers }
import ./multipart { Multipart, Part }

pub type Value =
  | text(Text)  // Each line break is a line feed.
  | file(name: Text, size: Size, media_type: Text)  // The type is empty if none was given.
  | no_file  // an upload control with no file chosen
  | garbled  // text that isn't UTF-8, or a file with content but no name
  | cut  // The body stops inside the value, so it could be anything.

// One field of a submission. The name is as it was sent, so a quotation mark in it is %22.
pub data Entry { name: Text, value: Value }

pub type Flaw =
  | not_multipart
  | unreadable_headers(reason: Text)
  | data_before_start
  | data_after_end
  | longer_than_declared
  | mixed_line_breaks
  | unnamed_part(number: Int)
  | unreadable_part(reason: Text)

// A whole body is all there and well-formed, whatever its fields are.
pub type Ending = whole | cut_off | malformed(Flaw)

// The entries are in the order that they were sent. If the body isn't whole, they're those that
// could be read.
pub data Submission {
  entries: List<Entry>,
  ending: Ending,
  // How many entries came before the first part that was skipped, if any was.
  gap_at: Size? = none,
  // Whether it's a request whose Content-Type is application/x-www-form-urlencoded. Its fields
  // aren't read.
  is_urlencoded: Bool = false,
}
  where (gap_at is none or ending is not :whole)
    and (not is_urlencoded or (entries.is_empty() and ending is not :whole))

pub fn Submission.without(self, names: Set<Text>) -> Submission {
  // A part that can't be read keeps its place among the entries that remain.
  claim match @gap_at {
    some(gap) => result.gap_at is some(moved)
      and identical(
        result.entries.first_items(moved),
        @entries.first_items(gap).filter(entry => not names.has(entry.name))[..],
      )
    none => result.gap_at is none
  }

  Submission {
    entries: @entries.filter(entry => not names.has(entry.name)),
    ending: @ending,
    gap_at: @gap_at.map(
      gap => gap - @entries.first_items(gap).count(entry => names.has(entry.name))
    ),
    is_urlencoded: @is_urlencoded,
  }
}

// The body was saved chunked or compressed, so nothing can be said about it.
pub data Encoded {}

const header_name = ascii_set_where(c => c is 'a'..='z' | 'A'..='Z' | '0'..='9' | '-' | '_')
const spaces_and_tabs = ascii_set(" \t")
const after_media_type = ascii_set(";\n")

// Reads a bare body, whose first line gives its boundary, or one that follows HTTP headers.
pub fn parse(saved: [u8]) -> Submission {
  // Whatever Go says of its parts, a submission is only called whole if it's a whole bare body, or
  // a whole request with or without its first line.
  claim if succeeds and result.ending is :whole {
    (first_line, rest) = saved.cut('\n')
    if first_line.trim_end().strip_prefix("--") is some(boundary) {
      is_whole(saved, boundary, none)
    } else {
      is_whole_request(saved) or (rest is some(request) and is_whole_request(request))
    }
  }

  if bare_boundary(saved) is some(boundary) { return parse_bare_body(saved, boundary) }

  body = without_lead_in(saved)
  if bare_boundary(body) is some(boundary) {
    entries = parse_bare_body(body, boundary).entries
    return Submission { entries, ending: :malformed(:data_before_start), gap_at: 0 }
  }

  // A method is followed by a space, and a header's name by a colon.
  match saved.get(saved.skip(0, header_name)) {
    some(' ') => parse_request(saved.cut('\n').1 else return with_no_fields(:cut_off))
    some(':') => parse_request(saved)
    some(_) => with_no_fields(:malformed(:not_multipart))
    none => with_no_fields(:cut_off)
  }
}

// The last line is the closing boundary, and no declared byte is missing.
spec fn is_whole(body: [u8], boundary: [u8], declared_size: Size?) -> Bool {
  closing = "--".bytes + boundary + "--".bytes
  (body.trim_end() == closing or body.trim_end().ends_with("\n".bytes + closing))
    and body.size >= (declared_size else 0)
}

// What follows the headers is whole, by the boundary and the Content-Length that Go read in them.
spec fn is_whole_request(request: [u8]) -> Bool {
  any Headers.read_head(lines) returned head {
    request.starts_with(lines)
      and head.boundary is some(boundary)
      and is_whole(request[lines.size..], boundary, head.content_length)
  }
}

fn with_no_fields(take ending: Ending) -> Submission { Submission { entries: [], ending } }

fn bare_boundary(body: [u8]) -> [u8]? { body.cut('\n').0.trim_end().strip_prefix("--") }

// Skips the byte order marks and blank lines that an editor may have put first.
fn without_lead_in(saved: [u8]) -> [u8] {
  var rest = saved
  loop {
    if rest.strip_prefix("\u{feff}") is some(after) {
      rest = after
    } else if rest.cut('\n') is (line, some(after)) and line.trim().is_empty() {
      rest = after
    } else {
      return rest
    }
  }
}

fn parse_bare_body(body: [u8], boundary: [u8]) -> Submission {
  end = find_retry(body, boundary) else return parse_body(body, boundary, none)
  Submission { ..parse_body(body[..end], boundary, none), ending: :cut_off }
}

// If a body stops inside a value or an upload and is sent again, the retry's first boundary ends
// the line where it stopped. Returns the position of that boundary.
fn find_retry(body: [u8], boundary: [u8]) -> Int? {
  opening = concat(["--", boundary])
  var start = 0, is_in_value = false
  for ended in body.split('\n') {
    line = ended.strip_suffix("\r") else ended
    match line.trim_end().strip_prefix(opening) {
      some("--") => break
      some("") => is_in_value = false
      _ if line.is_empty() => is_in_value = true
      _ if is_in_value and line.ends_with(opening) => return start + line.size - opening.size
      else => {}
    }

    start += ended.size + 1
  }

  none
}

// `request` starts at the first header.
fn parse_request(request: [u8]) -> Submission {
  start = body_start(request) else return with_no_body(request, :cut_off)
  lines = request[..start]
  head = Headers.read_head(lines) catch e {
    return with_no_body(lines, :malformed(:unreadable_headers("{e.message}")))
  }

  if head.is_encoded { fail Encoded {} }
  boundary = head.boundary else return with_no_body(lines, :malformed(:not_multipart))
  parse_body(request[start..], boundary, head.content_length)
}

// Go says nothing of headers that are damaged or cut off, so this looks at their lines itself.
fn with_no_body(lines: [u8], take ending: Ending) -> Submission {
  headers = concat(["\n", lines]).lower_ascii()
  is_urlencoded = headers.cut_bytes("\ncontent-type:").1 is some(rest)
    and rest.trim_start().cut_in(after_media_type).0.trim_end()
      == "application/x-www-form-urlencoded"
  Submission { entries: [], ending, is_urlencoded }
}

// Returns the position after the first blank line.
fn body_start(request: [u8]) -> Int? {
  var start = 0
  loop {
    end = start + try request[start..].find('\n')
    if request[start..end] == "" or request[start..end] == "\r" { return end + 1 }
    start = end + 1
  }
}

fn parse_body(body: [u8], boundary: [u8], declared_size: Size?) -> Submission {
  claim if result.ending is :whole { is_whole(body, boundary, declared_size) }
  claim if declared_size is some(size) and body.size < size { result.ending is :cut_off }

  split = Multipart.split_body(readable_start(body, boundary), boundary)
  Submission {
    entries: split.parts.filter_map(entry_of),
    ending: ending_of(body, boundary, declared_size, split),
    gap_at: first_gap(body, boundary, split),
  }
}

// Go expects the first line's kind of line break around every boundary, and takes any other for
// part of a value or for damage. So it's shown nothing from there on, or after the body is closed.
fn readable_start(body: [u8], boundary: [u8]) -> [u8] {
  if first_odd_boundary(body, boundary) is some(end) { return body[..end] }
  if body.trim_end().ends_with(concat(["--", boundary, "--"])) { body.trim_end() } else { body }
}

// Finds the first boundary that has a line break beside it of another kind than the first line's.
fn first_odd_boundary(body: [u8], boundary: [u8]) -> Int? {
  content = body.trim_end()
  is_crlf = content.cut('\n').0.ends_with("\r")
  content.find_all_bytes(concat(["\n--", boundary])).first_where(at => {
    (line, rest) = content[at + 1..].cut('\n')
    content[..at].ends_with("\r") != is_crlf
      or (rest is not none and line.ends_with("\r") != is_crlf)
  })
}

// Go skips whatever comes before the first line that's a boundary, and a part that it can't
// read. A part with no name gives no entry either.
fn first_gap(body: [u8], boundary: [u8], split: multipart.Split) -> Size? {
  if split.parts.is_empty() { return none }
  padding = body.cut('\n').0.strip_prefix(concat(["--", boundary])) else return 0
  if padding.trim_chars(spaces_and_tabs) is not "" | "\r" { return 0 }
  unnamed = first_unnamed(split) else return split.gap_at
  min(unnamed, split.gap_at else unnamed)
}

fn first_unnamed(split: multipart.Split) -> Size? {
  split.parts.find_where(part => part.name is none)
}

// Go's reader takes some cut-off bodies for whole ones, so this looks at the bytes itself.
fn ending_of(body: [u8], boundary: [u8], declared_size: Size?, split: multipart.Split) -> Ending {
  content = body.trim_end()
  if declared_size is some(size) {
    if body.size < size { return :cut_off }
    if content.size > size { return :malformed(:longer_than_declared) }
  }

  opening = concat(["\n--", boundary])
  if not body.starts_with(opening[1..]) and not opening[1..].starts_with(body) {
    return :malformed(:data_before_start)
  }

  closing = concat([opening, "--"])
  if not content.ends_with(closing) and content != closing[1..] {
    return if content.contains(closing) { :malformed(:data_after_end) } else { :cut_off }
  }

  if first_odd_boundary(body, boundary) is not none { return :malformed(:mixed_line_breaks) }
  if split.error is some(reason) { return :malformed(:unreadable_part(reason)) }

  // A line break and a boundary follow each part, so this counts the parts without Go.
  if body.find_all_bytes(opening).size != split.parts.size {
    return :malformed(:unreadable_part("a boundary is out of place"))
  }

  if first_unnamed(split) is some(index) { return :malformed(:unnamed_part(index + 1)) }
  :whole
}

fn entry_of(part: Part) -> Entry? {
  name = try part.name
  Entry { name: name.utf8_lossy(), value: value_of(part) }
}

fn value_of(part: Part) -> Value {
  if not part.is_whole { return :cut }
  if part.file_name is some(file_name) {
    if file_name.is_empty() {
      return if part.size == 0 { :no_file } else { :garbled }
    }

    media_type = part.content_type.cut(';').0.trim().lower_ascii()
    return :file(file_name.utf8_lossy(), part.size, media_type.utf8_lossy())
  }

  text = part.content.utf8() else return :garbled
  :text(with_line_feeds(text))
}

// A browser sends every line break as CR LF, and an editor may have changed that in a saved copy.
pub fn with_line_feeds(text: Str) -> Text { text.replace("\r\n", "\n").replace("\r", "\n") }
