// These tests call the real Go code.
import ./bodies { Sample, body_of, body_with, entries_of, request_of }

test "fields keep their order and count" (first: Sample, rest: List<Sample>) {
  entries = [first.entry] + rest.map(sample => sample.entry)
  expect parse(body_of(entries)) == Submission { entries, ending: :whole }
}

test "an editor may have changed the line breaks, or dropped the last" {
  entries = Sample.all.map(sample => sample.entry)
  body = body_of(entries)
  saved = each(body.replace("\r\n", "\n"), copy body.trim_end())
  expect parse(saved) == Submission { entries, ending: :whole }
}

table Space       | text: Str {
  line_feed       | "\n"
  carriage_return | "\r"
  blank           | " "
}

test "any white space may follow the closing boundary" (spaces: List<Space>) {
  entries = Sample.all.map(sample => sample.entry)
  body = body_of(entries).replace("\r\n", each("\r\n", "\n"))
  saved = body.trim_end() + spaces.map(space => space.text).join("")
  expect parse(saved) == Submission { entries, ending: :whole }
}

test "a backslash in a name is an ordinary character" {
  expect parse(body_with(`form-data; name="a\\b"; filename="c\"`, "x")).entries
    == [Entry { name: `a\\b`, value: :file(`c\`, 1, "") }]
}

test "values that no control gives are garbled" {
  expect parse(body_with(`form-data; name="a"`, [0xff])).entries[0].value == :garbled
  expect parse(body_with(`form-data; name="a"; filename=""`, "x")).entries[0].value == :garbled
}

test "a body may follow headers, with or without a request line" {
  entries = entries_of(each("", "a=1 a=2 photo@car.jpg"))
  body = body_of(entries)
  saved = each(
    request_of(body),
    request_of(body, content_type: `multipart/form-data; boundary="frontier"`),
    request_of(body + "\n", :declared(body.size)),
    "content-type: multipart/form-data; boundary=frontier\n\n{body}",
  )
  expect parse(saved) == Submission { entries, ending: :whole }
}

test "other kinds of request aren't read as multipart" {
  expect parse("Content-Type: application/x-www-form-urlencoded\n\na=1").ending
    == :malformed(:not_multipart)
  expect parse("POST / HTTP/1.1\nTransfer-Encoding: chunked\n\n0\n\n") fails Encoded {}
}

test "a file's type is read in lower case, without its parameters" {
  header = each("image/png", "Image/PNG ; name=a/b", "image/png;;")
  expect parse(body_of([Entry { name: "a", value: :file("f", 1, header) }])).entries
    == [Entry { name: "a", value: :file("f", 1, "image/png") }]
}
