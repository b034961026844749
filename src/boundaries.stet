// Finds a boundary's lines in a body. With the boundary "b", the line "--b" opens each part, and
// "--b--" closes the body. Some functions here ask for less than that line, and each says why.

const dashes = "--"
const padding = ascii_set(" \t")

fn opening_of(boundary: [u8]) -> List<u8> { concat([dashes, boundary]) }

fn closing_of(boundary: [u8]) -> List<u8> { concat([dashes, boundary, dashes]) }

// What to search for, to find text that starts any line but the first.
fn on_later_line(text: [u8]) -> List<u8> { concat(["\n", text]) }

// A bare body has no headers to give its boundary, so its first line does.
pub fn of_bare_body(body: [u8]) -> [u8]? { body.cut('\n').0.trim_end().strip_prefix(dashes) }

// This is loose, since a body may be cut off in its first line, or close there if it has no fields.
pub fn starts_like_opening(body: [u8], boundary: [u8]) -> Bool {
  opening = opening_of(boundary)
  body.starts_with(opening) or opening.starts_with(body)
}

// This is as strict as Go, which only allows padding after the boundary.
pub fn first_line_opens(body: [u8], boundary: [u8]) -> Bool {
  rest = body.cut('\n').0.strip_prefix(opening_of(boundary)) else return false
  rest.trim_chars(padding) is "" | "\r"
}

// It has to be a line of its own, since a value may end with the same text.
pub fn last_line_closes(body: [u8], boundary: [u8]) -> Bool {
  closing = closing_of(boundary)
  body.trim_end() == closing or body.trim_end().ends_with(on_later_line(closing))
}

// Anything may follow it, even on the same line.
pub fn later_line_closes(body: [u8], boundary: [u8]) -> Bool {
  body.trim_end().contains(on_later_line(closing_of(boundary)))
}

// A line that starts with the boundary follows each part, so this counts the parts without Go. It
// counts the closing line, and a damaged one that Go may take for part of a value.
pub fn count_part_ends(body: [u8], boundary: [u8]) -> Int {
  body.find_all_bytes(on_later_line(opening_of(boundary))).size
}

// Of those same lines, finds the first that has a line break beside it of another kind than the
// first line's. Returns the position of the line feed before it.
pub fn find_odd_line_break(body: [u8], boundary: [u8]) -> Int? {
  content = body.trim_end()
  is_crlf = content.cut('\n').0.ends_with("\r")
  content.find_all_bytes(on_later_line(opening_of(boundary))).first_where(at => {
    (line, rest) = content[at + 1..].cut('\n')
    content[..at].ends_with("\r") != is_crlf
      or (rest is not none and line.ends_with("\r") != is_crlf)
  })
}

// Go expects the first line's kind of line break around every boundary, and takes any other for
// part of a value or for damage. So it's shown nothing from there on, or after the body is closed.
pub fn readable_start(body: [u8], boundary: [u8]) -> [u8] {
  if find_odd_line_break(body, boundary) is some(end) { return body[..end] }

  // This can be looser than last_line_closes, since it only decides whether to drop white space.
  if body.trim_end().ends_with(closing_of(boundary)) { body.trim_end() } else { body }
}

// If a body stops inside a value or an upload and is sent again, the retry's first boundary ends
// the line where it stopped, with no line break before it. Returns the position of that boundary.
pub fn find_retry(body: [u8], boundary: [u8]) -> Int? {
  opening = opening_of(boundary)
  var start = 0, is_in_value = false
  for ended in body.split('\n') {
    line = ended.strip_suffix("\r") else ended
    match line.trim_end().strip_prefix(opening) {
      some(rest) if rest == dashes => break  // The body is closed.
      some("") => is_in_value = false        // A part's header starts.
      _ if line.is_empty() => is_in_value = true
      _ if is_in_value and line.ends_with(opening) => return start + line.size - opening.size
      else => {}
    }

    start += ended.size + 1
  }

  none
}
