// Explains a submission by the version that came nearest to sending it.
import ./audit { Verdict }
import ./report { Report }

// These are in the order that they're printed.
pub table Heading | title: Str {
  impossible      | "Couldn't have been sent"
  damaged         | "Cut off or malformed"
  mistaken        | "Customer mistakes"
}

pub data Cause { heading: Heading, words: Text }

// The positions of the nearest version and of those that are named with it, in the order given.
pub type Nearest = List<Int>

pub data Explanation { nearest: Nearest, causes: Set<Cause> }

pub fn explain(found: Report) -> Explanation {
  require not found.verdicts.is_empty()

  winner = found.verdicts[find_nearest(found.verdicts)]
  var causes = causes_in(winner), nearest = List<Int>()
  for at, verdict in found.verdicts {
    if distance_of(verdict) == distance_of(winner) and causes_in(verdict) == causes {
      nearest.push(at)
    }
  }

  if found.outcome is :cut_off | :malformed {
    causes.add(Cause { heading: :damaged, words: report.headline(found.outcome, found.submission) })
  }

  Explanation { nearest, causes }
}

// A tie goes to a version that finds two answers, and then to the one given last.
fn find_nearest(verdicts: [Verdict]) -> Int {
  require not verdicts.is_empty()

  var nearest = 0
  for at, verdict in verdicts {
    if rank_of(verdict) <= rank_of(verdicts[nearest]) { nearest = at }
  }

  nearest
}

fn rank_of(verdict: Verdict) -> ((Bool, Size), Bool) {
  (distance_of(verdict), not finds_two_answers(verdict))
}

// Whether the version is ruled out, and how many lines a block would list under it.
fn distance_of(verdict: Verdict) -> (Bool, Size) {
  match verdict {
    :fits(fit) => (false, fit.mistakes.size)
    :possible => (false, 0)
    :ruled_out(found) => (true, found.size)
  }
}

fn finds_two_answers(verdict: Verdict) -> Bool {
  verdict is :ruled_out(found) and found.any(conflict => conflict is :two_answers(_))
}

fn causes_in(verdict: Verdict) -> Set<Cause> {
  Set.of(match verdict {
    :fits(fit) => fit.mistakes.map(mistake => Cause {
      heading: :mistaken,
      words: report.mistake_cause(mistake),
    })
    :possible => []
    :ruled_out(found) =>
      found.map(conflict => Cause { heading: :impossible, words: report.conflict_cause(conflict) })
  })
}
