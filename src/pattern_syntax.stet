// Reads a `pattern` as JavaScript does with its v flag. That's stricter than most syntaxes, and a
// browser ignores a pattern that breaks it, so nothing may be let through here that it refuses.
import scan { Scanner }
import ./patterns { CharSet, Pattern }

// Returns none if the pattern is invalid, or uses something that isn't read here.
pub fn parse(source: Str) -> Pattern? {
  var input = scan.new(source), group_names = Set<Text>()
  pattern = parse_choices(edit input, edit group_names) catch TooDeep(_) { return none }
  if input.is_at_end() { pattern } else { none }
}

const syntax_marks = `^$\.*+?()[]{}|`
const class_syntax_marks = `()[]{}/-\|`
const escapable_in_class = "&-!#%,:;<=>@`~"
const never_doubled_in_class = "&!#$%*+,.:;<=>?@^`~"

const in_names = ascii_set_where(c => c is 'a'..='z' | 'A'..='Z' | '0'..='9' | '_' | '$')

fn parse_choices(edit input: Scanner, edit group_names: Set<Text>) -> Pattern? {
  max_depth 1000  // A deeper pattern goes unchecked, so that it can't overflow the stack.

  var choices = List<Pattern>()
  loop {
    var terms = List<Pattern>()
    while input.peek() is not none | some('|' | ')') {
      terms.push(try parse_term(edit input, edit group_names))
    }

    choices.push(:sequence(terms))
    if not input.eat("|") { return :either(choices) }
  }
}

fn parse_term(edit input: Scanner, edit group_names: Set<Text>) -> Pattern? {
  if input.eat("^") { return :start }
  if input.eat("$") { return :end }
  atom = if input.eat("(") {
    try parse_group(edit input, edit group_names)
  } else {
    Pattern.one_of(try parse_set(edit input))
  }

  if input.peek() is not some('*' | '+' | '?' | '{') { return atom }
  (least, most) = try parse_counts(edit input)
  _ = input.eat("?")  // A lazy repeat matches the same texts.
  :repeat(atom, least, most)
}

fn parse_counts(edit input: Scanner) -> (Int, Int?)? {
  if input.eat("*") { return (0, none) }
  if input.eat("+") { return (1, none) }
  if input.eat("?") { return (0, 1) }

  (first, second) = (try parse_braces(edit input)).cut(',')
  least = try first.parse_digits(10)
  if second == "" { return (least, none) }
  most = try (second else first).parse_digits(10)
  if least <= most { (least, most) } else { none }
}

fn parse_braces(edit input: Scanner) -> Text? {
  if not input.eat("\{") { return none }
  inside = input.eat_until('}')
  if input.eat("}") { inside } else { none }
}

// A lookaround or a modifier is refused, since no term begins with its question mark.
fn parse_group(edit input: Scanner, edit group_names: Set<Text>) -> Pattern? {
  if not input.eat("?:") and input.eat("?<") {
    name = input.eat_while(in_names)
    if (try name.get(0)).is_digit() or group_names.has(name) or not input.eat(">") { return none }
    group_names.add(name)
  }

  inside = try parse_choices(edit input, edit group_names)
  if input.eat(")") { inside } else { none }
}

// Reads something that matches one character.
fn parse_set(edit input: Scanner) -> CharSet? {
  if input.eat(".") { return :all_but(any_of("\n\r\u{2028}\u{2029}")) }
  if input.eat("[^") { return :all_but(try parse_class(edit input)) }
  if input.eat("[") { return parse_class(edit input) }
  if parse_shorthand(edit input) is some(set) { return set }
  char = try parse_char(edit input, syntax_marks)
  :span(char, char)
}

fn parse_class(edit input: Scanner) -> CharSet? {
  var sets = List<CharSet>()
  while not input.eat("]") {
    if parse_shorthand(edit input) is some(set) {
      sets.push(set)
      continue
    }

    first = try parse_class_char(edit input)
    last = if input.eat("-") { try parse_class_char(edit input) } else { first }
    if first > last { return none }
    sets.push(:span(first, last))
  }

  :union(sets)
}

fn parse_class_char(edit input: Scanner) -> Char? {
  for mark in never_doubled_in_class.chars {
    if input.rest.starts_with("{mark}{mark}") { return none }
  }

  for mark in escapable_in_class.chars {
    if input.eat("\\{mark}") { return mark }
  }

  parse_char(edit input, class_syntax_marks)
}

// Reads \d, \w, \s or one of their capitals, if it comes next.
fn parse_shorthand(edit input: Scanner) -> CharSet? {
  ['\\', letter, ..] = input.rest.bytes else return none
  set: CharSet = match letter.lower_ascii() {
    'd' => :span('0', '9')
    'w' => :union([:span('a', 'z'), :span('A', 'Z'), :span('0', '9'), any_of("_")])
    's' => :union([
      :span('\t', '\r'),
      :span('\u{2000}', '\u{200a}'),
      any_of(" \u{a0}\u{1680}\u{2028}\u{2029}\u{202f}\u{205f}\u{3000}\u{feff}"),
    ])
    else => return none
  }

  _ = input.eat("\\{Char(letter)}")
  if letter is 'a'..='z' { set } else { :all_but(set) }
}

fn any_of(chars: Str) -> CharSet { :union(chars.char_list().map(char => :span(char, char))) }

// Reads an escape, or a character that isn't reserved.
fn parse_char(edit input: Scanner, reserved: Str) -> Char? {
  char = try input.next()
  if char == '\\' { return parse_escape(edit input) }
  if reserved.contains("{char}") { none } else { char }
}

fn parse_escape(edit input: Scanner) -> Char? {
  match try input.next() {
    't' => '\t'
    'n' => '\n'
    'v' => '\u{b}'
    'f' => '\u{c}'
    'r' => '\r'
    'x' => parse_hex(edit input, 2)
    'u' if input.peek() == '{' => char_with_code(try parse_braces(edit input))
    'u' => parse_hex(edit input, 4)
    mark => if mark == '/' or syntax_marks.contains("{mark}") { mark } else { none }
  }
}

fn parse_hex(edit input: Scanner, size: Size) -> Char? {
  var hex = ""
  for _ in 0..size { hex.push_char(try input.next()) }
  char_with_code(hex)
}

// Returns none for half of a surrogate pair.
fn char_with_code(hex: Str) -> Char? { Char.of(try u32.of(try hex.parse_digits(16))) }
