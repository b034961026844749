// These tests call the real Go code.
import ./bodies { body_of, entries_of }

fn body_with(disposition: [u8], content: [u8]) -> List<u8> {
  concat(["--b\r\nContent-Disposition: ", disposition, "\r\n\r\n", content, "\r\n--b--\r\n"])
}

table Sample | entry: Entry {
  ann        | Entry { name: "driver", value: :text("Ann") }
  bob        | Entry { name: "driver", value: :text("Bob") }
  blank      | Entry { name: "notes", value: :text("") }
  dashes     | Entry { name: "notes", value: :text("é\n--front\n--\n") }
  photo      | Entry { name: "photo", value: :file("car.jpg", 9) }
  empty_file | Entry { name: "photo", value: :file("empty.txt", 0) }
  no_photo   | Entry { name: "photo", value: :no_file }
}

test "fields keep their order and count" (first: Sample, rest: List<Sample>) {
  entries = [first.entry] + rest.map(sample => sample.entry)
  expect parse(body_of(entries)) == Submission { entries, ending: :complete }
}

test "a body that stops at any byte is cut off, and no part of a value passes for the whole" {
  entries = Sample.all.map(sample => sample.entry)
  body = body_of(entries).trim_end().bytes
  for size in 0..body.size {
    found = parse(body[..size])
    expect found.ending == :cut_off
    for index, entry in found.entries {
      is_last = index == found.entries.size - 1
      expect entry == entries[index]
        or (is_last and entry == Entry { name: entries[index].name, value: :cut })
    }
  }
}

test "an editor may have changed the line breaks, or dropped the last" {
  entries = Sample.all.map(sample => sample.entry)
  body = body_of(entries)
  saved = each(body.replace("\r\n", "\n"), copy body.trim_end())
  expect parse(saved) == Submission { entries, ending: :complete }
}

test "a lone closing boundary could be the first line of a longer body" {
  expect parse("--b--\r\n").ending == :cut_off
}

test "a backslash in a name is an ordinary character" {
  expect parse(body_with(`form-data; name="a\\b"; filename="c\"`, "x")).entries
    == [Entry { name: `a\\b`, value: :file(`c\`, 1) }]
}

test "values that no control gives are garbled" {
  expect parse(body_with(`form-data; name="a"`, [0xff])).entries[0].value == :garbled
  expect parse(body_with(`form-data; name="a"; filename=""`, "x")).entries[0].value == :garbled
}

test "a part needs one form-data disposition with a name" {
  disposition = each(
    "form-data",
    `attachment; name="a"`,
    `form-data; name="a"; name="b"`,
    "form-data; name=a\r\nContent-Disposition: form-data; name=b",
  )
  expect parse(body_with(disposition, "x")).ending == :malformed(:unnamed_part(1))
}

test "other damage is malformed" {
  body = body_of(entries_of("a=1"))
  expect parse("a=1&b=2").ending == :malformed(:not_multipart)
  expect parse(body + "more").ending == :malformed(:data_after_end)
  expect parse(body + body).ending is :malformed(:unreadable_part(_))
  expect parse("--b\r\nno colon\r\n\r\nx\r\n--b--\r\n").ending is :malformed(:unreadable_part(_))

  // Go takes this closing boundary for a header, and then reports a clean end.
  expect parse("--a:b\r\nContent-Disposition: form-data; name=a\r\n--a:b--\r\n").ending
    is :malformed(:unreadable_part(_))
}

test "damage anywhere is read without a panic" (position: u16, byte: u8) {
  var body = body_of(Sample.all.map(sample => sample.entry)).into_bytes()
  body[Int(position) % body.size] = byte
  found = parse(body)
  expect found.ending != :complete or found.entries.size >= Sample.all.size - 1
}
