import ./regexps { Regexp }

fn literal(char: Char) -> Pattern { :one_of(:span(char, char)) }

fn pattern_of(regexp: Regexp) -> Pattern {
  match regexp {
    :letter(letter) => literal(letter.char)
    :other_than(letter) => :one_of(:all_but(:union([:span(letter.char, letter.char)])))
    :nothing => :sequence([])
    :start => :start
    :end => :end
    :then(first, second) => :sequence([pattern_of(first), pattern_of(second)])
    :either(first, second) => :either([pattern_of(first), pattern_of(second)])
    :repeat(body, least, extra) => :repeat(pattern_of(body), least, extra.map(more => least + more))
  }
}

test "a pattern matches just what a backtracking model does" (regexp: Regexp) {
  pattern = pattern_of(regexp)
  for text in regexps.short_texts() {
    expect (text, pattern.matches(text)) == (text, regexp.matches(text))
  }
}

test "nested repeats and huge counts take no time" {
  var nested = Pattern.repeat(:repeat(literal('a'), 1, none), 1, none)
  expect not nested.matches("a".repeat(10_000) + "b")
  for _ in 0..40 { nested = :repeat(nested, 1, none) }
  expect not nested.matches("a".repeat(40) + "b")

  optional = Pattern.repeat(literal('a'), 0, 1)
  expect Pattern.repeat(optional, Int.max_value(), none).matches("aaa")
  expect not Pattern.repeat(literal('a'), Int.max_value(), none).matches("aaa")
}
