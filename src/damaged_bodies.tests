// Tests of submissions that are cut off or malformed: how they're read, and what they rule out.
import server/scenarios { CommandResult }
import ./audit { judge_all_fields }
import ./bodies { Sample, body_of, body_with, entries_of, entry, part_of, request_of, whole }
import ./browser { Items, pick_body }
import ./commands { expect_batch }
import ./pages { cover, form_with, radios }
import ./parsing { parse }
import ./submission { Entry, Submission }

const name_and_reg = "<input name='name'/><input name='reg'/>"

type Samples = List<Sample> where it.size <= 3

// Cut-off bodies

test "a body that stops at any byte is cut off, and no part of a value passes for the whole" {
  entries = Sample.all.map(sample => sample.entry)
  body = body_of(entries).trim_end().bytes
  for size in 0..body.size {
    found = parse(body[..size])
    expect found.ending == :cut_off
    for index, entry in found.entries {
      is_last = index == found.entries.size - 1
      expect entry == entries[index]
        or (is_last and entry == Entry { name: entries[index].name, value: :cut })
    }
  }
}

test "a request that stops at any byte is cut off" {
  body = whole("a=1 photo@car.jpg")
  request = request_of(body).bytes
  for size in 0..request.size { expect parse(request[..size]).ending == :cut_off }
}

test "any submission is cut off, wherever it stops" (
  first: Sample,
  rest: List<Sample>,
  is_request: Bool,
  stop: u16,
) {
  body = body_of([first.entry] + rest.map(sample => sample.entry))
  saved = if is_request { request_of(body) } else { copy body.trim_end() }
  expect parse(saved.bytes[..saved.size - 1 - Int(stop) % saved.size]).ending == :cut_off
}

test "a lone closing boundary could be the first line of a longer body" {
  expect parse("--b--\r\n").ending == :cut_off
}

test "a value that ends as the closing boundary does doesn't close the body" {
  body = whole("a=x--frontier--")
  expect parse(body.trim_suffix("--frontier--\r\n")).ending == :cut_off
}

test "a body has to agree with its Content-Length, and be closed as well" {
  body = whole("a=1")
  expect parse(request_of(body, :declared(body.size + 1))).ending == :cut_off
  expect parse(request_of(body, :declared(body.size - 3))).ending
    == :malformed(:longer_than_declared)
  expect parse(request_of(body[..body.size - 4])).ending == :cut_off
  expect parse(request_of(body, :declared(each(-1, Int.max_value())))).ending
    is :malformed(:unreadable_headers(_))
}

test "a model browser's body that stops at any byte neither fits nor is ruled out" (
  items: Items,
  pick: u16,
  stop: u16,
) {
  body = whole(pick_body(items, 2, pick)).trim_end().bytes
  found = parse(body[..Int(stop) % body.size])
  expect found.ending == :cut_off
  expect judge_all_fields(form_with(browser.markup_of(items)), found) == :possible
}

// Retries

test "a bare body is cut off where a retry starts inside a value or an upload" with scenarios {
  template = whole("claims=TEXT licence@l.pdf")
  retry = template.replace("TEXT", "Hit a wall in 2020")
  bodies = [
    retry.cut_text("wall").0 + retry,
    retry.cut_text("xx").0 + "SCAN-" + retry,
    template.replace("TEXT", "Ref --frontier was mine"),
    request_of(template.replace("TEXT", "Ref --frontier\r\nwas mine")),
  ]
  stdout = """
    a.txt: cut off inside "claims"
      v1.xhtml: no conflict in the fields that could be read

    b.txt: cut off inside "licence"
      v1.xhtml: no conflict in the fields that could be read

    c.txt: complete
      v1.xhtml: fits

    d.txt: complete
      v1.xhtml: fits

    4 submissions: 2 complete, 2 cut off

    """
  fields = "<textarea name='claims'/><input name='licence' type='file'/>"
  expect_batch("", [fields], bodies, CommandResult { exit_code: 1, stdout })
}

test "wherever a bare body stops within a line, a retry after it doesn't make it whole" (
  first: Sample,
  rest: Samples,
) {
  set_time_limit(120s)
  line_break = each("\r\n", "\n")
  entries = [first.entry] + rest.map(sample => sample.entry)
  body = body_of(entries).replace("\r\n", line_break).into_bytes()
  for size in 1..body.trim_end().size {
    if body[size - 1] == '\n' { continue }
    alone = parse(body[..size])
    retried = parse(concat([body[..size], body]))
    expect retried.ending != :whole

    // In a value or an upload, the retry makes no difference at all.
    part = body[..size].split_bytes("--frontier{line_break}").last() else panic("there's one")
    if part.contains(line_break.repeat(2)) { expect retried == alone }
  }
}

table Piece  | text: Str {
  word       | "a"
  space      | " "
  dash       | "-"
  line_break | "\n"
  boundary   | "a--frontier"
}

test "only a line that ends with the boundary is taken for a cut, and only in a bare body" (
  pieces: List<Piece>,
) {
  text = pieces.map(piece => piece.text).join("")
  entries = entries_of("a=1") + [Entry { name: "b", value: :text(text) }] + entries_of("c=3")
  body = body_of(entries).replace("\r\n", each("\r\n", "\n"))
  uncut = Submission { entries, ending: :whole }
  cut = Submission { entries: [entries[0], Entry { name: "b", value: :cut }], ending: :cut_off }
  has_cut = text.lines().any(line => line.ends_with("--frontier"))
  expect parse(body) == if has_cut { cut } else { uncut }
  expect parse(request_of(body)) == uncut
}

test "nor is a header's line, a closing boundary of dashes or what follows the body" {
  body = whole("a=1 b=2")
  expect parse(body.replace("\r\n\r\n", "\r\nX-Note: a--frontier\r\n\r\n")).ending == :whole
  expect parse(body.replace("frontier", "---")).ending == :whole
  expect parse(body + "\r\na--frontier\r\n").ending == :malformed(:data_after_end)
}

// Damage at the start

test "a body that lost its start isn't whole, though Go would skip to the next boundary" {
  body = whole("a=1 b=2")[5..]
  expect parse(request_of(body)).ending == :malformed(:data_before_start)
}

table Lead  | text: Str {
  bom       | "\u{feff}"
  crlf      | "\r\n"
  line_feed | "\n"
  spaces    | " \t\r\n"
}

test "a bare body after a BOM or blank lines has the same fields, in no known order" (
  first: Lead,
  rest: List<Lead>,
  samples: Samples,
  stop: u16,
) {
  body = body_of(entries_of("a=1") + samples.map(sample => sample.entry))
    .replace("\r\n", each("\r\n", "\n"))
  start = body.first_bytes(2 + Int(stop) % body.size)
  saved = each(body, copy start, start + body)
  expect parse(first.text + rest.map(lead => lead.text).join("") + saved) == Submission {
    entries: parse(saved).entries,
    ending: :malformed(:data_before_start),
    gap_at: 0,
  }
}

const byte_order_mark = "\u{feff}"

test "a BOM or a blank line before a bare body doesn't hide two answers" with scenarios {
  two_answers = whole("cover=basic cover=full name=Ann")
  bodies = [
    byte_order_mark + two_answers,
    "\r\n" + two_answers,
    byte_order_mark + "\r\n\r\n" + whole("name=Ann cover=full"),
  ]
  stdout = """
    a.txt: malformed: the body doesn't start with its boundary
      v1.xhtml: ruled out
        "cover" has more than one answer from its radio group

    b.txt: malformed: the body doesn't start with its boundary
      v1.xhtml: ruled out
        "cover" has more than one answer from its radio group

    c.txt: malformed: the body doesn't start with its boundary
      v1.xhtml: no conflict in the fields that could be read

    3 submissions: 3 malformed

    """
  expect_batch("", [cover + "<input name='name'/>"], bodies, CommandResult { exit_code: 1, stdout })
}

// Parts that can't be read

test "a part needs one form-data disposition with a name" {
  disposition = each(
    "form-data",
    `attachment; name="a"`,
    `form-data; name="a"; name="b"`,
    "form-data; name=a\r\nContent-Disposition: form-data; name=b",
  )
  expect parse(body_with(disposition, "x")).ending == :malformed(:unnamed_part(1))
}

test "the first part that can't be read gives the reason, and ends the known order" {
  one = parse(whole("a=1 b\u{1}=2 c=3"))
  two = parse(whole("a=1 b\u{1}=2 c=3 d\u{2}=4 e=5"))
  expect one.ending is :malformed(:unreadable_part(_))
  expect two == Submission { entries: entries_of("a=1 c=3 e=5"), ending: one.ending, gap_at: 1 }
}

test "nothing is read after the closing boundary, even past a part that can't be" {
  body = whole("a=1 b\u{1}=2 c=3")
  expect parse(body + body).entries == entries_of("a=1 c=3")
}

test "a field isn't out of order because the one before it can't be read" {
  form = form_with("<input name='a'/><input name='b' type='file'/><input name='c'/>")
  saved = each(
    whole(`a=1 b@5"dent.jpg c=3`),
    request_of(whole("a=1 b@f c=3")[5..], :absent, has_request_line: false),
  )
  expect judge_all_fields(form, parse(saved)) == :possible
}

test "the fields before one that can't be read still have to be in order" {
  form = form_with("<input name='a'/><input name='b' type='file'/><input name='c'/>")
  found = parse(whole(`c=3 b@5"dent.jpg a=1`))
  expect judge_all_fields(form, found) == :ruled_out([:out_of_order(entry("c=3"), none)])
}

// Ways to spoil a part's header so that it has no name, or can't be read at all.
table Damage  | whole: Str        | damaged: Str {
  no_name     | "; name="         | "; nome="
  open_quote  | "; name=\""       | "; name=\"\""
  not_a_field | "form-data"       | "attachment"
  no_header   | "Disposition"     | "Description"
  control     | "; name=\""       | "; name=\"\u{1}"
  no_colon    | "Disposition:"    | "Disposition"
  indented    | "Content-Dis"     | " Content-Dis"
  run_in      | "\r\nContent-Dis" | " Content-Dis"
}

test "a model browser's body isn't ruled out for the parts that can't be read" (
  items: Items,
  pick: u16,
  damages: List<Damage?>,
  first_line: Text,
) {
  var body = ""
  for at, sent in entries_of(pick_body(items, 2, pick)) {
    saved = part_of(sent)
    body.add(match damages.get(at) {
      some(some(damage)) => saved.replace(damage.whole, damage.damaged)
      else => saved
    })
  }

  // Go skips the first part too, if the line before it isn't the boundary.
  body.add("--frontier--\r\n")
  rest = body.cut('\n').1 else ""
  start = each("--frontier", "--frontier{first_line}", first_line)
  found = parse(request_of("{start}\r\n{rest}", :absent, has_request_line: false))
  expect found.ending == :whole
    or judge_all_fields(form_with(browser.markup_of(items)), found) == :possible
}

// Parts that give no field, as they're saved.
table Rubble  | text: Str {
  control     | "--frontier\r\nContent-Disposition: form-data; name=\"f\"; filename=\"\u{0}\"\r\n\r\nx\r\n"
  no_colon    | "--frontier\r\nContent-Disposition\r\n\r\nx\r\n"
  no_name     | "--frontier\r\n\r\nx\r\n"
  only_header | "--frontier\r\nContent-Disposition: form-data; name=\"f\"\r\n"
  empty       | "--frontier\r\n"
  false_start | "--frontier\r\n\r\nx\r\n--frontier form-data\r\n\r\nx\r\n"
}

test "parts that can't be read hide no other field, and so never two answers" (
  before: List<Rubble>,
  between: List<Rubble>,
  after: List<Rubble>,
  is_request: Bool,
) {
  entries = entries_of("r=1 r=2")
  parts = entries.map(part_of)
  rubble = [before, between, after].map(heap => heap.map(part => part.text).join(""))
  body = rubble[0] + parts[0] + rubble[1] + parts[1] + rubble[2] + "--frontier--\r\n"

  // With a colon in it, a boundary's line can pass for a header.
  request = request_of(body, :absent, `multipart/form-data; boundary="frontier"`, false)
  saved = (if is_request { request } else { body })
    .replace("frontier", each("frontier", "front:ier"))
    .replace("\r\n", each("\r\n", "\n"))
  found = parse(saved)
  expect found.entries == entries
  expect (found.ending is :malformed(_)) == rubble.any(text => not text.is_empty())
  expect judge_all_fields(form_with(radios), found) == :ruled_out([:two_answers("r")])
}

test "an upload with a control character in its name doesn't hide two answers" with scenarios {
  upload = "licence@l\u{1}.pdf"
  bodies = [
    whole("{upload} cover=basic cover=full name=Ann"),
    request_of(whole("cover=basic {upload} {upload} cover=full name=Bo")),
    whole("{upload} name=Cy cover=full"),
  ]
  stdout = """
    Couldn't have been sent:
      "cover" has more than one answer from its radio group: 2 submissions
        v1.xhtml: 2 of 3
        in a.txt, b.txt

    Cut off or malformed:
      malformed: a part can't be read: 3 submissions
        v1.xhtml: 3 of 3
        in a.txt, b.txt, c.txt

    3 submissions: 3 malformed

    """
  fields = "<input name='licence' type='file'/>{cover}<input name='name'/>"
  expect_batch("--causes", [fields], bodies, CommandResult { exit_code: 1, stdout })
}

// Line breaks, and other damage

test "an editor's changes leave a body whole, unless they add text or mix the line breaks"
    with scenarios {
  body = whole("name=Ann reg=AB1")
  bodies: List<Text> = [
    body.replace("\r\n", "\n"),
    body.trim_end(),
    body.replace("--frontier\r\n", "--frontier \t\r\n"),
    body + "more",
    body.replace("Ann\r\n", "Ann\n"),
  ]
  stdout = """
    a.txt: complete
      v1.xhtml: fits

    b.txt: complete
      v1.xhtml: fits

    c.txt: complete
      v1.xhtml: fits

    d.txt: malformed: there's more after the closing boundary
      v1.xhtml: no conflict in the fields that could be read

    e.txt: malformed: its boundaries have both CR LF and LF around them
      v1.xhtml: no conflict in the fields that could be read

    5 submissions: 3 complete, 2 malformed

    """
  expect_batch("", [name_and_reg], bodies, CommandResult { exit_code: 1, stdout })
}

test "a value isn't blamed for line breaks that change partway through the body" {
  body = whole("a=1 b=2")
  saved = each(
    body.replace("--frontier\r\n", "--frontier\n"),
    body.replace("1\r\n", "1\n"),
    request_of(
      "--frontier\na:\r\n" + body.trim_prefix("--frontier\r\n"),
      :absent,
      has_request_line: false,
    ),
  )
  expect judge_all_fields(form_with("<input name='a'/><input name='b'/>"), parse(saved))
    == :possible
}

test "a model browser's body isn't ruled out for which of its lines have lost their CR" (
  items: Items,
  pick: u16,
  losses: List<Bool>,
) {
  entries = entries_of(pick_body(items, 2, pick))
  var saved = ""
  for at, line in body_of(entries).lines() {
    saved.add(line + if losses.get(at) == true { "\n" } else { "\r\n" })
  }

  found = parse(each(saved, copy saved.trim_end()))
  if found.ending == :whole {
    expect found.entries == entries
  } else {
    expect judge_all_fields(form_with(browser.markup_of(items)), found) == :possible
  }
}

test "other damage is malformed" {
  body = whole("a=1")
  expect parse("a=1&b=2").ending == :malformed(:not_multipart)
  expect parse(body + "more").ending == :malformed(:data_after_end)
  expect parse(body.replace("1\r\n", "1\n")).ending == :malformed(:mixed_line_breaks)
  expect parse(body + body).ending is :malformed(:unreadable_part(_))
  expect parse("--b\r\nno colon\r\n\r\nx\r\n--b--\r\n").ending is :malformed(:unreadable_part(_))

  // Go takes this closing boundary for a header, and then reports a clean end.
  expect parse("--a:b\r\nContent-Disposition: form-data; name=a\r\n--a:b--\r\n").ending
    is :malformed(:unreadable_part(_))
}

test "damage anywhere is read without a panic" (position: u16, byte: u8) {
  var body = body_of(Sample.all.map(sample => sample.entry)).into_bytes()
  body[Int(position) % body.size] = byte
  found = parse(body)
  expect found.ending != :whole or found.entries.size >= Sample.all.size - 1
}

test "a request's headline goes by its headers, and a chunked one isn't audited" with scenarios {
  body = whole("name=Ann reg=AB1")
  bodies = [
    request_of(body, :absent, has_request_line: false),
    request_of(body, :declared(body.size + 1)),
    request_of(body, :declared(body.size - 3)),
    request_of("0\r\n\r\n", :absent, other_headers: "Transfer-Encoding: chunked\r\n"),
    request_of(body.trim_prefix("--frontier")),
  ]
  stdout = """
    a.txt: complete
      v1.xhtml: fits

    b.txt: cut off after "reg"
      v1.xhtml: no conflict in the fields that could be read

    c.txt: malformed: the body is longer than its Content-Length
      v1.xhtml: no conflict in the fields that could be read

    e.txt: malformed: the body doesn't start with its boundary
      v1.xhtml: no conflict in the fields that could be read

    4 submissions: 1 complete, 1 cut off, 2 malformed

    """
  stderr = "quote-audit: d.txt: the body is chunked or compressed. Save it decoded\n"
  expect_batch("", [name_and_reg], bodies, CommandResult { exit_code: 2, stdout, stderr })
}
