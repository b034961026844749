// These tests call the real Go code.
import ./bodies { body_of, entries_of, request_of, whole }

fn body_with(disposition: [u8], content: [u8]) -> List<u8> {
  concat(["--b\r\nContent-Disposition: ", disposition, "\r\n\r\n", content, "\r\n--b--\r\n"])
}

table Sample | entry: Entry {
  ann        | Entry { name: "driver", value: :text("Ann") }
  bob        | Entry { name: "driver", value: :text("Bob") }
  blank      | Entry { name: "notes", value: :text("") }
  dashes     | Entry { name: "notes", value: :text("é\n--front\n--\n") }
  photo      | Entry { name: "photo", value: :file("car.jpg", 9, "image/jpeg") }
  empty_file | Entry { name: "photo", value: :file("empty.txt", 0, "text/plain") }
  no_photo   | Entry { name: "photo", value: :no_file }
}

test "fields keep their order and count" (first: Sample, rest: List<Sample>) {
  entries = [first.entry] + rest.map(sample => sample.entry)
  expect parse(body_of(entries)) == Submission { entries, ending: :complete }
}

test "a body that stops at any byte is cut off, and no part of a value passes for the whole" {
  entries = Sample.all.map(sample => sample.entry)
  body = body_of(entries).trim_end().bytes
  for size in 0..body.size {
    found = parse(body[..size])
    expect found.ending == :cut_off
    for index, entry in found.entries {
      is_last = index == found.entries.size - 1
      expect entry == entries[index]
        or (is_last and entry == Entry { name: entries[index].name, value: :cut })
    }
  }
}

test "an editor may have changed the line breaks, or dropped the last" {
  entries = Sample.all.map(sample => sample.entry)
  body = body_of(entries)
  saved = each(body.replace("\r\n", "\n"), copy body.trim_end())
  expect parse(saved) == Submission { entries, ending: :complete }
}

table Space       | text: Str {
  line_feed       | "\n"
  carriage_return | "\r"
  blank           | " "
}

test "any white space may follow the closing boundary" (spaces: List<Space>) {
  entries = Sample.all.map(sample => sample.entry)
  body = body_of(entries).replace("\r\n", each("\r\n", "\n"))
  saved = body.trim_end() + spaces.map(space => space.text).join("")
  expect parse(saved) == Submission { entries, ending: :complete }
}

test "a lone closing boundary could be the first line of a longer body" {
  expect parse("--b--\r\n").ending == :cut_off
}

test "a backslash in a name is an ordinary character" {
  expect parse(body_with(`form-data; name="a\\b"; filename="c\"`, "x")).entries
    == [Entry { name: `a\\b`, value: :file(`c\`, 1, "") }]
}

test "values that no control gives are garbled" {
  expect parse(body_with(`form-data; name="a"`, [0xff])).entries[0].value == :garbled
  expect parse(body_with(`form-data; name="a"; filename=""`, "x")).entries[0].value == :garbled
}

test "a part needs one form-data disposition with a name" {
  disposition = each(
    "form-data",
    `attachment; name="a"`,
    `form-data; name="a"; name="b"`,
    "form-data; name=a\r\nContent-Disposition: form-data; name=b",
  )
  expect parse(body_with(disposition, "x")).ending == :malformed(:unnamed_part(1))
}

test "other damage is malformed" {
  body = whole("a=1")
  expect parse("a=1&b=2").ending == :malformed(:not_multipart)
  expect parse(body + "more").ending == :malformed(:data_after_end)
  expect parse(body.replace("1\r\n", "1\n")).ending == :malformed(:mixed_line_breaks)
  expect parse(body + body).ending is :malformed(:unreadable_part(_))
  expect parse("--b\r\nno colon\r\n\r\nx\r\n--b--\r\n").ending is :malformed(:unreadable_part(_))

  // Go takes this closing boundary for a header, and then reports a clean end.
  expect parse("--a:b\r\nContent-Disposition: form-data; name=a\r\n--a:b--\r\n").ending
    is :malformed(:unreadable_part(_))
}

test "damage anywhere is read without a panic" (position: u16, byte: u8) {
  var body = body_of(Sample.all.map(sample => sample.entry)).into_bytes()
  body[Int(position) % body.size] = byte
  found = parse(body)
  expect found.ending != :complete or found.entries.size >= Sample.all.size - 1
}

test "a body may follow headers, with or without a request line" {
  entries = entries_of(each("", "a=1 a=2 photo@car.jpg"))
  body = body_of(entries)
  saved = each(
    request_of(body),
    request_of(body, content_type: `multipart/form-data; boundary="frontier"`),
    request_of(body + "\n", :declared(body.size)),
    "content-type: multipart/form-data; boundary=frontier\n\n{body}",
  )
  expect parse(saved) == Submission { entries, ending: :complete }
}

test "a request that stops at any byte is cut off" {
  body = whole("a=1 photo@car.jpg")
  request = request_of(body).bytes
  for size in 0..request.size { expect parse(request[..size]).ending == :cut_off }
}

test "any submission is cut off, wherever it stops" (
  first: Sample,
  rest: List<Sample>,
  is_request: Bool,
  stop: u16,
) {
  body = body_of([first.entry] + rest.map(sample => sample.entry))
  saved = if is_request { request_of(body) } else { copy body.trim_end() }
  expect parse(saved.bytes[..saved.size - 1 - Int(stop) % saved.size]).ending == :cut_off
}

test "a value that ends as the closing boundary does doesn't close the body" {
  body = whole("a=x--frontier--")
  expect parse(body.trim_suffix("--frontier--\r\n")).ending == :cut_off
}

test "a body has to agree with its Content-Length, and be closed as well" {
  body = whole("a=1")
  expect parse(request_of(body, :declared(body.size + 1))).ending == :cut_off
  expect parse(request_of(body, :declared(body.size - 3))).ending
    == :malformed(:longer_than_declared)
  expect parse(request_of(body[..body.size - 4])).ending == :cut_off
  expect parse(request_of(body, :declared(each(-1, Int.max_value())))).ending
    is :malformed(:unreadable_headers(_))
}

test "a body that lost its start isn't complete, though Go would skip to the next boundary" {
  body = whole("a=1 b=2")[5..]
  expect parse(request_of(body)).ending == :malformed(:data_before_start)
}

test "other kinds of request aren't read as multipart" {
  expect parse("Content-Type: application/x-www-form-urlencoded\n\na=1").ending
    == :malformed(:not_multipart)
  expect parse("POST / HTTP/1.1\nTransfer-Encoding: chunked\n\n0\n\n") fails Encoded {}
}

test "a file's type is read in lower case, without its parameters" {
  header = each("image/png", "Image/PNG ; name=a/b", "image/png;;")
  expect parse(body_of([Entry { name: "a", value: :file("f", 1, header) }])).entries
    == [Entry { name: "a", value: :file("f", 1, "image/png") }]
}

type Samples = List<Sample> where it.size <= 3

test "wherever a bare body stops within a line, a retry after it doesn't make it whole" (
  first: Sample,
  rest: Samples,
) {
  set_time_limit(120s)
  line_break = each("\r\n", "\n")
  entries = [first.entry] + rest.map(sample => sample.entry)
  body = body_of(entries).replace("\r\n", line_break).into_bytes()
  for size in 1..body.trim_end().size {
    if body[size - 1] == '\n' { continue }
    alone = parse(body[..size])
    retried = parse(concat([body[..size], body]))
    expect retried.ending != :complete

    // In a value or an upload, the retry makes no difference at all.
    part = body[..size].split_bytes("--frontier{line_break}").last() else panic("there's one")
    if part.contains(line_break.repeat(2)) { expect retried == alone }
  }
}

table Piece  | text: Str {
  word       | "a"
  space      | " "
  dash       | "-"
  line_break | "\n"
  boundary   | "a--frontier"
}

test "only a line that ends with the boundary is taken for a cut, and only in a bare body" (
  pieces: List<Piece>,
) {
  text = pieces.map(piece => piece.text).join("")
  entries = entries_of("a=1") + [Entry { name: "b", value: :text(text) }] + entries_of("c=3")
  body = body_of(entries).replace("\r\n", each("\r\n", "\n"))
  uncut = Submission { entries, ending: :complete }
  cut = Submission { entries: [entries[0], Entry { name: "b", value: :cut }], ending: :cut_off }
  has_cut = text.lines().any(line => line.ends_with("--frontier"))
  expect parse(body) == if has_cut { cut } else { uncut }
  expect parse(request_of(body)) == uncut
}

test "nor is a header's line, a closing boundary of dashes or what follows the body" {
  body = whole("a=1 b=2")
  expect parse(body.replace("\r\n\r\n", "\r\nX-Note: a--frontier\r\n\r\n")).ending == :complete
  expect parse(body.replace("frontier", "---")).ending == :complete
  expect parse(body + "\r\na--frontier\r\n").ending == :malformed(:data_after_end)
}

table Lead  | text: Str {
  bom       | "\u{feff}"
  crlf      | "\r\n"
  line_feed | "\n"
  spaces    | " \t\r\n"
}

test "a bare body after a BOM or blank lines has the same fields, in no known order" (
  first: Lead,
  rest: List<Lead>,
  samples: Samples,
  stop: u16,
) {
  body = body_of(entries_of("a=1") + samples.map(sample => sample.entry))
    .replace("\r\n", each("\r\n", "\n"))
  start = body.first_bytes(2 + Int(stop) % body.size)
  saved = each(body, copy start, start + body)
  expect parse(first.text + rest.map(lead => lead.text).join("") + saved) == Submission {
    entries: parse(saved).entries,
    ending: :malformed(:data_before_start),
    gap_at: 0,
  }
}

test "the first part that can't be read gives the reason, and ends the known order" {
  one = parse(whole("a=1 b\u{1}=2 c=3"))
  two = parse(whole("a=1 b\u{1}=2 c=3 d\u{2}=4 e=5"))
  expect one.ending is :malformed(:unreadable_part(_))
  expect two == Submission { entries: entries_of("a=1 c=3 e=5"), ending: one.ending, gap_at: 1 }
}

test "nothing is read after the closing boundary, even past a part that can't be" {
  body = whole("a=1 b\u{1}=2 c=3")
  expect parse(body + body).entries == entries_of("a=1 c=3")
}
