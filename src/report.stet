// Audits a submission against every version, and decides its outcome and which names to withhold.
import ./audit { Verdict }
import ./form { Form }
import ./ignoring
import ./mistakes
import ./readings
import ./submission { Submission }

pub data Version { label: Text, form: Form }

// A submission is complete if its body is whole, and fits some version with no mistakes.
pub table Outcome | summary: Str {
  complete        | "complete"
  mistaken        | "with customer mistakes"
  impossible      | "that no version could have sent"
  cut_off         | "cut off"
  malformed       | "malformed"
}

// There's a verdict for each version, in the order given.
pub type Report {
  pub readonly label: Text,
  pub readonly submission: Submission,
  pub readonly verdicts: List<Verdict>,
  pub readonly outcome: Outcome,
  pub readonly withheld: Set<Text>,  // the names that its causes mustn't show
}
  claim (@outcome is :complete)
    == any verdict in @verdicts { verdict is :fits(fit) and fit.mistakes.is_empty() }

  claim (@outcome is :complete | :mistaken) == any verdict in @verdicts { verdict is :fits(_) }
  claim every verdict in @verdicts {
    match verdict {
      :fits(_) => true
      :possible => @outcome is :cut_off | :malformed
      :ruled_out(found) => not found.is_empty()
    }
  }

pub fn on_submission(label: Str, take submission: Submission, versions: [Version]) -> Report {
  claim result.verdicts.size == versions.size and every at, version in versions {
    identical(result.verdicts[at], ignoring.judge(version.form, submission))
  }

  // A cut-off body is always reported as one.
  claim (result.outcome is :cut_off) == (submission.ending is :cut_off)
  claim (result.outcome is :malformed) == (submission.ending is :malformed(_))

  // It's "complete" just if a version fits with no mistakes, and a "customer mistake" just if one
  // fits and all that fit have mistakes.
  claim (result.outcome is :complete) == any version in versions {
    ignoring.judge(version.form, submission) is :fits(fit) and fit.mistakes.is_empty()
  }

  claim (result.outcome is :mistaken)
    == ((any version in versions { ignoring.judge(version.form, submission) is :fits(_) })
      and every version in versions {
        if ignoring.judge(version.form, submission) is :fits(fit) { not fit.mistakes.is_empty() }
      })

  // Nobody is blamed for a whole body that some version could have sent with no mistakes.
  claim every version in versions {
    every bounds: List<Int> {
      if submission.ending is :whole
          and version.form.sends_multipart
          and ignoring.remainder(version.form, submission) returns rest
          and readings.is_reading(version.form, rest.entries, bounds)
          and mistakes.count_in(version.form, rest.entries, bounds) == 0 {
        result.outcome is :complete
      }
    }
  }

  // A urlencoded request never rules out a version that can post one, whatever is ignored.
  claim every at, version in versions {
    if submission.is_urlencoded and version.form.sends_urlencoded {
      result.verdicts[at] is :possible
    }
  }

  // A name is withheld just if a damaged body has it, and no version has it or ignores it.
  claim every name: Text {
    result.withheld.has(name)
      == (submission.ending is not :whole
        and (any entry in submission.entries { entry.name == name })
        and every version in versions {
          not version.form.all_names.has(name) and not version.form.ignored.has(name)
        })
  }

  verdicts = versions.map(version => ignoring.judge(version.form, submission))
  outcome = outcome_of(submission, verdicts)
  withheld = names_to_withhold(submission, versions)
  Report { label, submission, verdicts, outcome, withheld }
}

// The customer is only blamed if every version that fits finds a mistake.
fn outcome_of(submission: Submission, verdicts: [Verdict]) -> Outcome {
  match submission.ending {
    :cut_off => :cut_off
    :malformed(_) => :malformed
    :whole if verdicts.any(verdict => verdict is :fits(fit) and fit.mistakes.is_empty()) =>
      :complete
    :whole if verdicts.any(verdict => verdict is :fits(_)) => :mistaken
    :whole => :impossible
  }
}

// If bytes were lost, a file's name or some of a value may have been read as a field's name.
fn names_to_withhold(submission: Submission, versions: [Version]) -> Set<Text> {
  if submission.ending is :whole { return Set() }
  names = submission.entries.map(entry => entry.name)
  Set.of(names.filter(name => not versions.any(version => version.knows(name))))
}

fn Version.knows(self, name: Str) -> Bool { @form.all_names.has(name) or @form.ignored.has(name) }
