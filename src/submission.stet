// A submission as the audit sees it: its fields, and how much of it is there.

pub type Value =
  | text(Text)  // Each line break is a line feed.
  | file(name: Text, size: Size, media_type: Text)  // The type is empty if none was given.
  | no_file  // an upload control with no file chosen
  | garbled  // text that isn't UTF-8, or a file with content but no name
  | cut  // The body stops inside the value, so it could be anything.

// One field of a submission. The name is as it was sent, so a quotation mark in it is %22.
pub data Entry { name: Text, value: Value }

pub type Flaw =
  | not_multipart
  | unreadable_headers(reason: Text)
  | data_before_start
  | data_after_end
  | longer_than_declared
  | mixed_line_breaks
  | unnamed_part(number: Int)
  | unreadable_part(reason: Text)

// A whole body is all there and well-formed, whatever its fields are.
pub type Ending = whole | cut_off | malformed(Flaw)

// The entries are in the order that they were sent. If the body isn't whole, they're those that
// could be read.
pub data Submission {
  entries: List<Entry>,
  ending: Ending,
  // How many entries came before the first part that was skipped, if any was.
  gap_at: Size? = none,
  // Whether it's a request whose Content-Type is application/x-www-form-urlencoded. Its fields
  // aren't read.
  is_urlencoded: Bool = false,
}
  where (gap_at is none or ending is not :whole)
    and (not is_urlencoded or (entries.is_empty() and ending is not :whole))

pub fn Submission.without(self, names: Set<Text>) -> Submission {
  // A part that can't be read keeps its place among the entries that remain.
  claim match @gap_at {
    some(gap) => result.gap_at is some(moved)
      and identical(
        result.entries.first_items(moved),
        @entries.first_items(gap).filter(entry => not names.has(entry.name))[..],
      )
    none => result.gap_at is none
  }

  Submission {
    entries: @entries.filter(entry => not names.has(entry.name)),
    ending: @ending,
    gap_at: @gap_at.map(
      gap => gap - @entries.first_items(gap).count(entry => names.has(entry.name))
    ),
    is_urlencoded: @is_urlencoded,
  }
}

// A browser sends every line break as CR LF, and an editor may have changed that in a saved copy.
pub fn with_line_feeds(text: Str) -> Text { text.replace("\r\n", "\n").replace("\r", "\n") }
