// Helpers that write submissions for the tests.
import ./submission { Entry }

// Reads entries from a short form, such as "name=Ann photo@car.jpg scan@". A name before @ is an
// upload, which has no file if nothing follows.
pub fn entries_of(short: Str) -> List<Entry> {
  short.words().map(word => {
    if word.cut('=') is (name, some(text)) { return Entry { name, value: :text(text) } }
    (name, some(file_name)) = word.cut('@') else panic("an entry needs = or @")
    Entry { name, value: if file_name.is_empty() { :no_file } else { :file(file_name, 4) } }
  })
}

// Writes the body that a browser would, with the boundary "frontier".
pub fn body_of(entries: [Entry]) -> Text {
  var body = ""
  for entry in entries {
    body.add("--frontier\r\nContent-Disposition: form-data; name=\"{entry.name}\"")
    file_type = "Content-Type: application/octet-stream"
    body.add(match entry.value {
      :text(text) => "\r\n\r\n{text.replace("\n", "\r\n")}\r\n"
      :file(name, size) => "; filename=\"{name}\"\r\n{file_type}\r\n\r\n{"x".repeat(size)}\r\n"
      :no_file => "; filename=\"\"\r\n{file_type}\r\n\r\n\r\n"
      :garbled | :cut => panic("no browser sends that")
    })
  }

  body + "--frontier--\r\n"
}
