// A slow model of JavaScript's regular expressions, which backtracks as ECMAScript describes. It
// calls none of the program's code.

pub table Letter | char: Char {
  plain          | 'a'
  astral         | '🚗'
}

pub type Count = Int where 0 <= it <= 2

pub type Regexp =
  | letter(Letter)
  | other_than(Letter)
  | nothing
  | start
  | end
  | then(Regexp, Regexp)
  | either(Regexp, Regexp)
  | repeat(Regexp, least: Count, extra: Count?)

pub fn Regexp.source(self) -> Text {
  match self {
    :letter(letter) => "{letter.char}"
    :other_than(letter) => "[^{letter.char}]"
    :nothing => ""
    :start => "^"
    :end => "$"
    :then(first, second) => first.as_term() + second.as_term()
    :either(first, second) => "{first.source()}|{second.source()}"
    :repeat(body, least, extra) => body.as_atom() + match (least, extra) {
      (0, none) => "*"
      (1, none) => "+"
      (0, some(1)) => "?"
      (_, none) => "\{{least},}"
      (_, some(0)) => "\{{least}}"
      (_, some(more)) => "\{{least},{least + more}}"
    }
  }
}

fn Regexp.as_term(self) -> Text {
  if self is :either(_, _) { "(?:{@source()})" } else { @source() }
}

fn Regexp.as_atom(self) -> Text {
  if self is :letter(_) | :other_than(_) { @source() } else { "({@source()})" }
}

// Every text of up to four Letters.
pub fn short_texts() -> List<Text> {
  var texts: List<Text> = [""]
  for _ in 0..4 {
    texts = texts.flat_map(text => Letter.all.map(letter => "{text}{letter.char}"))
    texts.push("")
  }

  texts
}

pub fn Regexp.matches(self, text: Str) -> Bool {
  @paths(text.char_list(), 0).has(text.char_count())
}

// Lists where each way of matching from `at` ends.
fn Regexp.paths(self, chars: [Char], at: Int) -> List<Int> {
  match self {
    :letter(letter) => if at < chars.size and chars[at] == letter.char { [at + 1] } else { [] }
    :other_than(letter) => if at < chars.size and chars[at] != letter.char { [at + 1] } else { [] }
    :nothing => [at]
    :start => if at == 0 { [at] } else { [] }
    :end => if at == chars.size { [at] } else { [] }
    :then(first, second) =>
      first.distinct_paths(chars, at).flat_map(next => second.paths(chars, next))
    :either(first, second) => first.paths(chars, at) + second.paths(chars, at)
    :repeat(body, least, extra) if least > 0 =>
      Regexp.then(body, :repeat(body, least - 1, extra)).paths(chars, at)
    :repeat(_, _, some(0)) => [at]

    // An optional round isn't taken unless it consumes something.
    :repeat(body, _, extra) => {
      rest = Regexp.repeat(body, 0, extra.map(more => Count(more - 1)))
      moves = body.distinct_paths(chars, at).filter(next => next > at)
      moves.flat_map(next => rest.paths(chars, next)) + [at]
    }
  }
}

fn Regexp.distinct_paths(self, chars: [Char], at: Int) -> List<Int> {
  Set.of(@paths(chars, at)).keys()
}
