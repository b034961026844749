// Reads a saved submission into its fields, and decides whether all of it is there.
import ./boundaries
import ./headers { Headers }
import ./multipart { Multipart, Part }
import ./submission { Ending, Entry, Submission, Value, with_line_feeds }

// The body was saved chunked or compressed, so nothing can be said about it.
pub data Encoded {}

const header_name = ascii_set_where(c => c is 'a'..='z' | 'A'..='Z' | '0'..='9' | '-' | '_')
const after_media_type = ascii_set(";\n")

// Reads a bare body, whose first line gives its boundary, or one that follows HTTP headers.
pub fn parse(saved: [u8]) -> Submission {
  // Whatever Go says of its parts, a submission is only called whole if it's a whole bare body, or
  // a whole request with or without its first line.
  claim if succeeds and result.ending is :whole {
    (first_line, rest) = saved.cut('\n')
    if first_line.trim_end().strip_prefix("--") is some(boundary) {
      is_whole(saved, boundary, none)
    } else {
      is_whole_request(saved) or (rest is some(request) and is_whole_request(request))
    }
  }

  if boundaries.of_bare_body(saved) is some(boundary) { return parse_bare_body(saved, boundary) }

  body = without_lead_in(saved)
  if boundaries.of_bare_body(body) is some(boundary) {
    entries = parse_bare_body(body, boundary).entries
    return Submission { entries, ending: :malformed(:data_before_start), gap_at: 0 }
  }

  // A method is followed by a space, and a header's name by a colon.
  match saved.get(saved.skip(0, header_name)) {
    some(' ') => parse_request(saved.cut('\n').1 else return with_no_fields(:cut_off))
    some(':') => parse_request(saved)
    some(_) => with_no_fields(:malformed(:not_multipart))
    none => with_no_fields(:cut_off)
  }
}

// The last line is the closing boundary, and no declared byte is missing.
spec fn is_whole(body: [u8], boundary: [u8], declared_size: Size?) -> Bool {
  closing = "--".bytes + boundary + "--".bytes
  (body.trim_end() == closing or body.trim_end().ends_with("\n".bytes + closing))
    and body.size >= (declared_size else 0)
}

// What follows the headers is whole, by the boundary and the Content-Length that Go read in them.
spec fn is_whole_request(request: [u8]) -> Bool {
  any Headers.read_head(lines) returned head {
    request.starts_with(lines)
      and head.boundary is some(boundary)
      and is_whole(request[lines.size..], boundary, head.content_length)
  }
}

fn with_no_fields(take ending: Ending) -> Submission { Submission { entries: [], ending } }

// Skips the byte order marks and blank lines that an editor may have put first.
fn without_lead_in(saved: [u8]) -> [u8] {
  var rest = saved
  loop {
    if rest.strip_prefix("\u{feff}") is some(after) {
      rest = after
    } else if rest.cut('\n') is (line, some(after)) and line.trim().is_empty() {
      rest = after
    } else {
      return rest
    }
  }
}

fn parse_bare_body(body: [u8], boundary: [u8]) -> Submission {
  end = boundaries.find_retry(body, boundary) else return parse_body(body, boundary, none)
  Submission { ..parse_body(body[..end], boundary, none), ending: :cut_off }
}

// `request` starts at the first header.
fn parse_request(request: [u8]) -> Submission {
  start = body_start(request) else return maybe_urlencoded(request, :cut_off)
  lines = request[..start]
  head = Headers.read_head(lines) catch e {
    return maybe_urlencoded(lines, :malformed(:unreadable_headers("{e.message}")))
  }

  if head.is_encoded { fail Encoded {} }
  boundary = head.boundary else return maybe_urlencoded(lines, :malformed(:not_multipart))
  parse_body(request[start..], boundary, head.content_length)
}

// No multipart body can be found after these lines of headers, so the request may be urlencoded.
fn maybe_urlencoded(lines: [u8], take ending: Ending) -> Submission {
  Submission { entries: [], ending, is_urlencoded: declares_urlencoded(lines) }
}

// Recognizes application/x-www-form-urlencoded in a request's first Content-Type. Go says nothing
// of headers that are damaged or cut off, so this looks at their lines itself.
fn declares_urlencoded(lines: [u8]) -> Bool {
  headers = concat(["\n", lines]).lower_ascii()
  rest = headers.cut_bytes("\ncontent-type:").1 else return false
  rest.trim_start().cut_in(after_media_type).0.trim_end() == "application/x-www-form-urlencoded"
}

// Returns the position after the first blank line.
fn body_start(request: [u8]) -> Int? {
  var start = 0
  loop {
    end = start + try request[start..].find('\n')
    if request[start..end] == "" or request[start..end] == "\r" { return end + 1 }
    start = end + 1
  }
}

fn parse_body(body: [u8], boundary: [u8], declared_size: Size?) -> Submission {
  claim if result.ending is :whole { is_whole(body, boundary, declared_size) }
  claim if declared_size is some(size) and body.size < size { result.ending is :cut_off }

  split = Multipart.split_body(boundaries.readable_start(body, boundary), boundary)
  Submission {
    entries: split.parts.filter_map(entry_of),
    ending: ending_of(body, boundary, declared_size, split),
    gap_at: first_gap(body, boundary, split),
  }
}

// Go's reader takes some cut-off bodies for whole ones, so this looks at the bytes itself.
fn ending_of(body: [u8], boundary: [u8], declared_size: Size?, split: multipart.Split) -> Ending {
  if declared_size is some(size) {
    if body.size < size { return :cut_off }
    if body.trim_end().size > size { return :malformed(:longer_than_declared) }
  }

  if not boundaries.starts_like_opening(body, boundary) { return :malformed(:data_before_start) }
  if not boundaries.last_line_closes(body, boundary) {
    if boundaries.later_line_closes(body, boundary) { return :malformed(:data_after_end) }
    return :cut_off
  }

  if boundaries.find_odd_line_break(body, boundary) is not none {
    return :malformed(:mixed_line_breaks)
  }

  if split.error is some(reason) { return :malformed(:unreadable_part(reason)) }
  if boundaries.count_part_ends(body, boundary) != split.parts.size {
    return :malformed(:unreadable_part("a boundary is out of place"))
  }

  if first_unnamed(split) is some(index) { return :malformed(:unnamed_part(index + 1)) }
  :whole
}

// Go skips whatever comes before the first line that opens a part, and a part that it can't read.
// A part with no name gives no entry either.
fn first_gap(body: [u8], boundary: [u8], split: multipart.Split) -> Size? {
  if split.parts.is_empty() { return none }
  if not boundaries.first_line_opens(body, boundary) { return 0 }
  unnamed = first_unnamed(split) else return split.gap_at
  min(unnamed, split.gap_at else unnamed)
}

fn first_unnamed(split: multipart.Split) -> Size? {
  split.parts.find_where(part => part.name is none)
}

fn entry_of(part: Part) -> Entry? {
  name = try part.name
  Entry { name: name.utf8_lossy(), value: value_of(part) }
}

fn value_of(part: Part) -> Value {
  if not part.is_whole { return :cut }
  if part.file_name is some(file_name) {
    if file_name.is_empty() {
      return if part.size == 0 { :no_file } else { :garbled }
    }

    media_type = part.content_type.cut(';').0.trim().lower_ascii()
    return :file(file_name.utf8_lossy(), part.size, media_type.utf8_lossy())
  }

  text = part.content.utf8() else return :garbled
  :text(with_line_feeds(text))
}
