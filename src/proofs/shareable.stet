// Why the words in shareable.stet give away nothing that a customer sent.
part of shareable

// A cause's words don't depend on a value, an upload or a line number.
pub proof fn reasons_keep_secrets(
  entry: Entry,
  previous: Entry,
  value: Value,
  line: Size,
  withheld: Set<Text>,
) {
  claim conflict_cause(:not_offered(entry), withheld)
    == conflict_cause(:not_offered(Entry { ..entry, value }), withheld)
  claim conflict_cause(:out_of_order(entry, none), withheld)
    == conflict_cause(:out_of_order(Entry { ..entry, value }, none), withheld)
  claim conflict_cause(:out_of_order(entry, previous), withheld) == conflict_cause(
    :out_of_order(Entry { ..entry, value }, Entry { ..previous, value }),
    withheld,
  )
  claim conflict_cause(:lost(entry.name, line), withheld)
    == conflict_cause(:lost(entry.name, 1), withheld)
}

// Nor does it matter which withheld name a version doesn't send.
pub proof fn reasons_keep_names_secret(name: Text, other: Text, withheld: Set<Text>) {
  require withheld.has(name), withheld.has(other)
  claim conflict_cause(:unknown(name), withheld) == conflict_cause(:unknown(other), withheld)
}

pub proof fn mistakes_keep_secrets(mistake: Mistake, other: Mistake) {
  require mistake.control.name == other.control.name
  require match (mistake.problem, other.problem) {
    (:out_of_limits(_), :out_of_limits(_))
      | (:not_email(_), :not_email(_))
      | (:not_url(_), :not_url(_))
      | (:not_matching(_), :not_matching(_))
      | (:between_steps(_), :between_steps(_))
      | (:not_accepted(_), :not_accepted(_)) => true
    else => mistake.problem == other.problem
  }

  claim mistake_cause(mistake) == mistake_cause(other)
}

// A headline's words don't depend on any of those, or on Go's message.
pub proof fn headlines_keep_secrets(
  outcome: Outcome,
  sent: Submission,
  other: Submission,
  withheld: Set<Text>,
) {
  require sent.entries.size == other.entries.size and every at, entry in sent.entries {
    (entry.name == other.entries[at].name
        or (withheld.has(entry.name) and withheld.has(other.entries[at].name)))
      and (entry.value is :cut) == (other.entries[at].value is :cut)
  }

  require match (sent.ending, other.ending) {
    (:malformed(:unreadable_headers(_)), :malformed(:unreadable_headers(_)))
      | (:malformed(:unreadable_part(_)), :malformed(:unreadable_part(_))) => true
    else => sent.ending == other.ending
  }

  claim headline(outcome, sent, withheld) == headline(outcome, other, withheld)
}
