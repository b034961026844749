// What an input's `pattern` matches.

pub type CharSet = span(first: Char, last: Char) | union(List<CharSet>) | all_but(CharSet)

pub type Pattern =
  | one_of(CharSet)
  | start
  | end
  | sequence(List<Pattern>)
  | either(List<Pattern>)
  | repeat(Pattern, least: Int, most: Int?)

fn CharSet.has(self, char: Char) -> Bool {
  match self {
    :span(first, last) => first <= char <= last
    :union(sets) => sets.any(set => set.has(char))
    :all_but(set) => not set.has(char)
  }
}

// Whether the pattern matches all of the text.
pub fn Pattern.matches(self, text: Str) -> Bool {
  chars = text.char_list()
  @ends_in(chars, Set.of([0])).has(chars.size)
}

// Returns every position where a match can end, if it begins at one of `starts`. Following them all
// at once avoids backtracking, which would take exponential time on such as (a+)+b.
fn Pattern.ends_in(self, chars: [Char], starts: Set<Int>) -> Set<Int> {
  var ends = Set<Int>()
  match self {
    :one_of(set) => for at in starts {
      if chars.get(at) is some(char) and set.has(char) { ends.add(at + 1) }
    }
    :start => if starts.has(0) { ends.add(0) }
    :end => if starts.has(chars.size) { ends.add(chars.size) }
    :sequence(terms) => {
      ends = copy starts
      for term in terms { ends = term.ends_in(chars, ends) }
    }
    :either(choices) => for choice in choices { ends.add_all(choice.ends_in(chars, starts)) }
    :repeat(body, least, most) => return body.ends_of_repeats(chars, starts, least, most)
  }

  ends
}

fn Pattern.ends_of_repeats(
  self,
  chars: [Char],
  starts: Set<Int>,
  least: Int,
  most: Int?,
) -> Set<Int> {
  var ends = copy starts, fresh = copy starts
  for _ in 0..least {
    // The ends stop changing once there have been more rounds than characters.
    next = @ends_in(chars, ends)
    if next == ends { return ends }
    fresh = next.difference(ends)
    ends = next
  }

  // From here on, nothing is gained by going on from a position again in a later round.
  for _ in least..(most else Int.max_value()) {
    if fresh.is_empty() { break }
    fresh = @ends_in(chars, fresh).difference(ends)
    ends.add_all(fresh)
  }

  ends
}
