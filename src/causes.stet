// Explains a submission by the version that came nearest to sending it.
import ./audit { Verdict }
import ./report { Report }
import ./shareable

// These are in the order that they're printed.
pub table Heading | title: Str {
  impossible      | "Couldn't have been sent"
  damaged         | "Cut off or malformed"
  mistaken        | "Customer mistakes"
}

pub data Cause { heading: Heading, words: Text }

// The positions of the nearest version and of those that are named with it, in the order given.
pub type Nearest = List<Int>

pub data Explanation { nearest: Nearest, causes: Set<Cause> }

pub fn explain(found: Report) -> Explanation {
  require not found.verdicts.is_empty()

  // Only a complete submission has no cause, and only a "customer mistake" blames the customer.
  claim result.causes.is_empty() == (found.outcome is :complete)
  claim (any cause in result.causes { cause.heading is :mistaken }) == (found.outcome is :mistaken)

  // The causes are the nearest version's, and the headline of a body that's cut off or malformed.
  claim every cause: Cause {
    result.causes.has(cause)
      == (causes_in(found.verdicts[find_nearest(found.verdicts)], found.withheld).has(cause)
        or (found.outcome is :cut_off | :malformed
          and cause.heading is :damaged
          and cause.words == shareable.headline(found.outcome, found.submission, found.withheld)))
  }

  // The versions that are named are those that tie with it and give the same causes.
  claim every at: Int {
    result.nearest.has(at)
      == (found.verdicts.get(at) is some(verdict)
        and is_named_with(verdict, found.verdicts[find_nearest(found.verdicts)], found.withheld))
  }

  winner = found.verdicts[find_nearest(found.verdicts)]
  var causes = causes_in(winner, found.withheld), nearest = List<Int>()
  for at, verdict in found.verdicts {
    invariant every done: Int {
      nearest.has(done)
        == (0 <= done < at and is_named_with(found.verdicts[done], winner, found.withheld))
    }

    if distance_of(verdict) == distance_of(winner)
        and causes_in(verdict, found.withheld) == causes {
      nearest.push(at)
    }
  }

  if found.outcome is :cut_off | :malformed {
    words = shareable.headline(found.outcome, found.submission, found.withheld)
    causes.add(Cause { heading: :damaged, words })
  }

  Explanation { nearest, causes }
}

// A tie goes to a version that finds two answers, and then to the one given last.
fn find_nearest(verdicts: [Verdict]) -> Int {
  require not verdicts.is_empty()
  claim 0 <= result < verdicts.size
  claim every at, other in verdicts { at == result or beats(verdicts[result], other, result > at) }

  var nearest = 0
  for at, verdict in verdicts {
    if rank_of(verdict) <= rank_of(verdicts[nearest]) { nearest = at }
  }

  nearest
}

spec fn beats(verdict: Verdict, other: Verdict, is_later: Bool) -> Bool {
  if (verdict is :ruled_out(_)) != (other is :ruled_out(_)) { return other is :ruled_out(_) }
  if lines_under(verdict) != lines_under(other) { return lines_under(verdict) < lines_under(other) }
  if finds_two_answers(verdict) != finds_two_answers(other) { return finds_two_answers(verdict) }
  is_later
}

spec fn is_named_with(verdict: Verdict, winner: Verdict, withheld: Set<Text>) -> Bool {
  (verdict is :ruled_out(_)) == (winner is :ruled_out(_))
    and lines_under(verdict) == lines_under(winner)
    and causes_in(verdict, withheld) == causes_in(winner, withheld)
}

spec fn lines_under(verdict: Verdict) -> Int {
  match verdict {
    :fits(fit) => fit.mistakes.size
    :possible => 0
    :ruled_out(found) => found.size
  }
}

fn rank_of(verdict: Verdict) -> ((Bool, Size), Bool) {
  (distance_of(verdict), not finds_two_answers(verdict))
}

// Whether the version is ruled out, and how many lines a block would list under it.
fn distance_of(verdict: Verdict) -> (Bool, Size) {
  match verdict {
    :fits(fit) => (false, fit.mistakes.size)
    :possible => (false, 0)
    :ruled_out(found) => (true, found.size)
  }
}

fn finds_two_answers(verdict: Verdict) -> Bool {
  claim result
    == (verdict is :ruled_out(found) and any conflict in found { conflict is :two_answers(_) })

  verdict is :ruled_out(found) and found.any(conflict => conflict is :two_answers(_))
}

fn causes_in(verdict: Verdict, withheld: Set<Text>) -> Set<Cause> {
  claim result.is_empty() == (lines_under(verdict) == 0)
  claim every cause: Cause {
    result.has(cause) == match verdict {
      :fits(fit) => cause.heading is :mistaken
        and any mistake in fit.mistakes { cause.words == shareable.mistake_cause(mistake) }
      :possible => false
      :ruled_out(found) => cause.heading is :impossible
        and any conflict in found { cause.words == shareable.conflict_cause(conflict, withheld) }
    }
  }

  Set.of(match verdict {
    :fits(fit) => fit.mistakes.map(mistake => Cause {
      heading: :mistaken,
      words: shareable.mistake_cause(mistake),
    })
    :possible => []
    :ruled_out(found) => found.map(conflict => Cause {
      heading: :impossible,
      words: shareable.conflict_cause(conflict, withheld),
    })
  })
}
