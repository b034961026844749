// Helpers that write submissions for the tests.
import ./submission { Entry }

// Reads entries from a short form, such as "name=Ann photo@car.jpg scan@". A name before @ is an
// upload, which has no file if nothing follows.
pub fn entries_of(short: Str) -> List<Entry> {
  short.words().map(word => {
    if word.cut('=') is (name, some(text)) { return Entry { name, value: :text(text) } }
    (name, some(file_name)) = word.cut('@') else panic("an entry needs = or @")
    Entry {
      name,
      value: if file_name.is_empty() { :no_file } else { :file(file_name, 4, "text/plain") },
    }
  })
}

// Writes the body that a browser would, with the boundary "frontier".
pub fn body_of(entries: [Entry]) -> Text {
  var body = ""
  for entry in entries {
    body.add("--frontier\r\nContent-Disposition: form-data; name=\"{entry.name}\"")
    body.add(match entry.value {
      :text(text) => "\r\n\r\n{text.replace("\n", "\r\n")}\r\n"
      :file(name, size, media_type) =>
        "; filename=\"{name}\"\r\nContent-Type: {media_type}\r\n\r\n{"x".repeat(size)}\r\n"
      :no_file => "; filename=\"\"\r\nContent-Type: application/octet-stream\r\n\r\n\r\n"
      :garbled | :cut => panic("no browser sends that")
    })
  }

  body + "--frontier--\r\n"
}
