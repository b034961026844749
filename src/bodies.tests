// Helpers that write submissions for the tests.
import ./submission { Entry }

// Reads entries from a short form, such as "name=Ann photo@car.jpg scan@". A name before @ is an
// upload, which has no file if nothing follows.
pub fn entries_of(short: Str) -> List<Entry> {
  short.words().map(word => {
    if word.cut('=') is (name, some(text)) { return Entry { name, value: :text(text) } }
    (name, some(file_name)) = word.cut('@') else panic("an entry needs = or @")
    Entry {
      name,
      value: if file_name.is_empty() { :no_file } else { :file(file_name, 4, "text/plain") },
    }
  })
}

pub fn entry(short: Str) -> Entry { entries_of(short)[0] }

// Writes the body that a browser would, with the boundary "frontier".
pub fn body_of(entries: [Entry]) -> Text { entries.map(part_of).join("") + "--frontier--\r\n" }

pub fn part_of(sent: Entry) -> Text {
  "--frontier\r\nContent-Disposition: form-data; name=\"{sent.name}\"" + match sent.value {
    :text(text) => "\r\n\r\n{text.replace("\n", "\r\n")}\r\n"
    :file(name, size, media_type) =>
      "; filename=\"{name}\"\r\nContent-Type: {media_type}\r\n\r\n{"x".repeat(size)}\r\n"
    :no_file => "; filename=\"\"\r\nContent-Type: application/octet-stream\r\n\r\n\r\n"
    :garbled | :cut => panic("no browser sends that")
  }
}

// A body of one part, whose header and content may be what no browser sends.
pub fn body_with(disposition: [u8], content: [u8]) -> List<u8> {
  concat(["--b\r\nContent-Disposition: ", disposition, "\r\n\r\n", content, "\r\n--b--\r\n"])
}

pub fn whole(short: Str) -> Text { body_of(entries_of(short)) }

// The body stops inside its last value.
pub fn cut_off(short: Str) -> Text { whole(short).trim_suffix("\r\n--frontier--\r\n") }

// What a request's Content-Length says.
pub type Length = exact | declared(Int) | absent

pub fn request_of(
  body: Str,
  length: Length = :exact,
  content_type: Str = "multipart/form-data; boundary=frontier",
  has_request_line: Bool = true,
  other_headers: Str = "",
) -> Text {
  request_line = if has_request_line { "POST /q HTTP/1.1\r\n" } else { "" }
  length_line = match length {
    :exact => "Content-Length: {body.size}\r\n"
    :declared(size) => "Content-Length: {size}\r\n"
    :absent => ""
  }

  "{request_line}Content-Type: {content_type}\r\n{length_line}{other_headers}\r\n{body}"
}

// Entries of each kind that a browser sends.
pub table Sample | entry: Entry {
  ann            | Entry { name: "driver", value: :text("Ann") }
  bob            | Entry { name: "driver", value: :text("Bob") }
  blank          | Entry { name: "notes", value: :text("") }
  dashes         | Entry { name: "notes", value: :text("é\n--front\n--\n") }
  photo          | Entry { name: "photo", value: :file("car.jpg", 9, "image/jpeg") }
  empty_file     | Entry { name: "photo", value: :file("empty.txt", 0, "text/plain") }
  no_photo       | Entry { name: "photo", value: :no_file }
}
