// The expected answers are from ECMAScript's grammar for the v flag.
import ./regexps { Regexp }

fn matches_only(source: Str, good: [Str], bad: [Str]) {
  pattern = parse(source) else panic("{source} should be read")
  for text in good {
    expect (source, text, pattern.matches(text)) == (source, text, true)
  }

  for text in bad {
    expect (source, text, pattern.matches(text)) == (source, text, false)
  }
}

fn readable_in(sources: Str) -> List<Str> {
  sources.words().filter(source => parse(source) is not none)
}

test "groups, alternatives, anchors and repeats" {
  matches_only(`a|ab`, ["a", "ab"], ["abb", "ba", "A"])
  matches_only("", [""], ["a"])
  matches_only(`^a$|b^c|(^)*d`, ["a", "d"], ["bc"])
  matches_only(`(?:a|)(?<n1>b)(?<n2>c)?`, ["abc", "b"], ["ac", "bcc"])
  matches_only(`a{2}b{1,}?c{0,02}`, ["aab", "aabbcc"], ["ab", "aaab", "aa", "aabccc"])
  matches_only(`a*?b+`, ["b", "aabb"], ["a"])
}

test "a dot and the shorthands mean what they do in JavaScript" {
  matches_only(`.`, ["é", "🚗", "\u{85}"], ["\u{2028}", "\u{2029}", "ab"])
  for (letter, inside, outside) in [
    ("d", "09", "/:٣"),
    ("w", "azAZ09_", "é-@[\u{17f}\u{212a}"),
    (
      "s",
      " \t\n\u{b}\u{c}\r\u{a0}\u{1680}\u{2000}\u{200a}\u{2028}\u{2029}\u{202f}\u{205f}\u{3000}\u{feff}",
      "\u{8}\u{e}\u{1c}\u{85}\u{180e}\u{200b}",
    ),
  ] {
    capital = letter.upper_ascii()
    for char in (inside + outside).chars {
      (yes, no) = if inside.contains("{char}") {
        (letter, capital[..])
      } else {
        (capital[..], letter)
      }

      for source in ["\\{yes}", "[\\{yes}]", "[^\\{no}]"] { matches_only(source, ["{char}"], []) }
      for source in ["\\{no}", "[\\{no}]", "[^\\{yes}]"] { matches_only(source, [], ["{char}"]) }
    }
  }
}

test "classes and escapes" {
  matches_only(`[a-c\-' 🚗-🚙]+`, ["a-c' 🚘"], ["d", "🚚"])
  matches_only(`[^^a-c\d]`, ["d", "🚗"], ["^", "b", "1"])
  matches_only(`[+-\/]`, ["+", ".", "/"], ["0"])
  matches_only(`[]|a[^]`, ["a\u{2028}"], ["", "]"])
  matches_only(`[\u00C0-\u017f]\x41\u{1F697}{2}`, ["éA🚗🚗"], ["eA🚗🚗"])
  matches_only(`\t\n\v\f\r\\d`, ["\t\n\u{b}\u{c}\r\\d"], [])
}

// Lists the ASCII punctuation that can stand for X, and then matches itself.
fn marks_allowed_in(shape: Str) -> Text {
  var allowed = ""
  for mark in " !\"#$%&'()*+,-./:;<=>?@[\\]^_`\{|}~".chars {
    pattern = parse(shape.replace("X", "{mark}")) else continue
    if pattern.matches("{mark}") { allowed.push_char(mark) }
  }

  allowed
}

test "which punctuation may be bare, escaped or doubled" {
  expect marks_allowed_in(`X`) == " !\"#%&',-./:;<=>@_`~"
  expect marks_allowed_in(`\X`) == `$()*+./?[\]^{|}`
  expect marks_allowed_in(`[aX]`) == " !\"#$%&'*+,.:;<=>?@^_`~"
  expect marks_allowed_in(`[\X]`) == "!#$%&()*+,-./:;<=>?@[\\]^`\{|}~"
  expect marks_allowed_in(`[aXX]`) == ` "'\_`
}

test "a pattern that browsers ignore isn't read" {
  expect readable_in(`[a-z-]+ [-a] [a-] [\w-.] [a-\d] [\d-a] [z-a] [a [^^^] [!-&&] \d\-\d`) == []
  expect readable_in(`( ) a)(b a)|(b (?<1>a) (?<>a) (?<n>a)(?<n>b) (?P<n>a) (?i)a (?:?<n>a)`) == []
  expect readable_in(`* a|* ^* $+ a** a*+ a??? a{ a} a] a{} a{,2} a{2,1} a{1}{2} a{+1} a{1,2,3}`)
    == []
  expect readable_in(`\ \a \A \z \é \x4 \x+4 \u12 \u{} \u{110000} \u{1_0} \1 \01`) == []
}

test "nor is one that uses more than the audit knows" {
  expect readable_in(`(?=a)a (?!b)a (?<=a) (?<!a>) (?i:a) (a)\1 \ba \p{L} \uD83D\uDE97`) == []
  expect readable_in(`[[a]b] [\w--a] [\w&&a] [\q{ab}]`) == []
  expect parse("(".repeat(100_000) + ")".repeat(100_000)) is none
  matches_only("(".repeat(999) + "a" + ")?".repeat(999), ["a"], ["aa"])
}

test "a pattern's source means what it does in the model" (regexp: Regexp) {
  pattern = parse(regexp.source()) else panic("{regexp.source()} should be read")
  for text in regexps.short_texts() {
    expect (text, pattern.matches(text)) == (text, regexp.matches(text))
  }
}

test "any source that's read means the same inside a browser's anchors" (picks: List<u8>) {
  pieces = `a 🚗 . ^ $ | ( ) (?: * + ? {1,2} { } [ [^ ] - \ \w \u`.words().list()
  source = picks.map(pick => pieces[Int(pick) % pieces.size]).join("")
  pattern = parse(source) else return
  anchored = parse("^(?:{source})$") else panic("{source} should be read")
  for text in regexps.short_texts() { expect pattern.matches(text) == anchored.matches(text) }
}
