// Counts the causes across a batch of submissions, and puts the counts into words.
import ./causes { Cause, Explanation, Heading, Nearest }
import ./report { Version }

// The submissions that have one cause.
type Count {
  submissions: Int = 0,
  by_nearest: Map<Nearest, Int> = Map(),
  examples: List<Text> = [],
}

pub type Tally {
  most_examples: Int,
  by_cause: Map<Cause, Count> = Map(),
  by_nearest: Map<Nearest, Int> = Map(),  // Complete submissions count here too.
  added: ProofOnly<List<Explanation>> = proof_only([]),
}
  // Each count is the number of submissions that have the cause, those versions as their nearest,
  // or both.
  claim every cause: Cause {
    (@by_cause.get(cause)?.submissions else 0) == @added.count(each => each.causes.has(cause))
  }

  claim every nearest: Nearest {
    (@by_nearest.get(nearest) else 0) == @added.count(each => each.nearest == nearest)
  }

  claim every cause, count in @by_cause {
    every nearest: Nearest {
      (count.by_nearest.get(nearest) else 0)
        == @added.count(each => each.causes.has(cause) and each.nearest == nearest)
    }
  }

pub fn Tally.new(most_examples: Int) -> Tally {
  claim result.added.is_empty()

  Tally { most_examples }
}

pub fn Tally.add(edit self, label: Str, explanation: Explanation) {
  claim identical(@added, old @added + [explanation])

  for cause in explanation.causes {
    invariant every other: Cause {
      (@by_cause.get(other)?.submissions else 0)
        == @added.count(each => each.causes.has(other))
          + Int(explanation.causes.has(other) and not _rest.has(other))
    }

    invariant every other, count in @by_cause {
      every nearest: Nearest {
        (count.by_nearest.get(nearest) else 0)
          == @added.count(each => each.causes.has(other) and each.nearest == nearest) + Int(
            explanation.causes.has(other)
              and not _rest.has(other)
              and explanation.nearest == nearest
          )
      }
    }

    edit count = @by_cause.get_or_insert(cause, Count {})
    count.submissions += 1
    count.by_nearest.get_or_insert(explanation.nearest, 0) += 1
    if count.examples.size < @most_examples { count.examples.push(label) }
  }

  @by_nearest.get_or_insert(explanation.nearest, 0) += 1
  @added = proof_only(@added + [explanation])
}

// A blank line follows each section.
pub fn Tally.text(self, versions: [Version]) -> Text {
  var text = ""
  for heading in Heading.all {
    listed = @causes_under(heading)
    if listed.is_empty() { continue }
    text.add("{heading.title}:\n")
    for cause in listed { text.add(@cause_text(cause, versions)) }
    text.add("\n")
  }

  text
}

fn Tally.causes_under(self, heading: Heading) -> List<Cause> {
  claim every cause: Cause {
    result.has(cause) == (cause.heading == heading and @by_cause.has(cause))
  }

  @by_cause.keys()
    .filter(cause => cause.heading == heading)
    .sorted_by(cause => (-@by_cause[cause].submissions, cause.words[..]))
}

fn Tally.cause_text(self, cause: Cause, versions: [Version]) -> Text {
  count = @by_cause[cause]
  var text = "  {cause.words}: {count.submissions.with_noun("submission", "submissions")}\n"
  shares = count.by_nearest.map((nearest, part) => Share {
    names: nearest.map(at => versions[at].label).join(" or "),
    part,
    whole: @by_nearest[nearest],
  })

  for share in shares.sorted_by(share => (-share.part, share.names[..])) {
    text.add("    {share.names}: {share.part.with_commas()} of {share.whole.with_commas()}\n")
  }

  unnamed = count.submissions - count.examples.size
  rest = if unnamed > 0 { ", and {unnamed.with_commas()} more" } else { "" }
  text + "    in {count.examples.join(", ")}{rest}\n"
}

// Of the submissions that have these versions as their nearest, how many have a cause.
type Share { names: Text, part: Int, whole: Int }
