// A model of how a browser sends and validates a textarea. It's written from the HTML standard, and
// calls none of the program's code.

pub table Key | text: Str | units: Int {
  letter      | "a"       | 1
  space       | " "       | 1
  accent      | "é"       | 1
  emoji       | "🚗"      | 2
  line_feed   | "\n"      | 1
}

pub type Keys = List<Key> where it.size <= 4

type Length = Int where 0 <= it <= 6

pub data Textarea { initial: Keys, is_wrapped: Bool, min_length: Length, max_length: Length }

pub fn Textarea.markup(self, attributes: Str = "") -> Text {
  limits = "minlength='{@min_length}' maxlength='{@max_length}'"
  wrap = if @is_wrapped { "hard" } else { "soft" }
  text = @initial.map(key => key.text).join("")
  "<textarea name='a' {limits} wrap='{wrap}' {attributes}>{text}</textarea>"
}

// `wraps` says before which keys the browser began a new line on the screen.
pub fn Textarea.sends(self, keys: [Key], wraps: [Bool]) -> Text {
  var text = ""
  for at, key in keys {
    if @is_wrapped and wraps.get(at) == true { text.add("\n") }
    text.add(key.text)
  }

  text
}

// Only what the customer has edited is validated, and before it's wrapped.
pub fn Textarea.accepts(self, keys: [Key]) -> Bool {
  keys == @initial or keys.is_empty() or @min_length <= keys.sum(key => key.units) <= @max_length
}
