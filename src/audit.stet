// Judges one submission against one version of the form.
import ./conflicts { Conflict }
import ./form { Form }
import ./mistakes { Mistake }
import ./placement
import ./submission { Submission }

// The bounds say which control sent each entry, as in a Placement.
pub data Fit { bounds: List<Int>, mistakes: List<Mistake> }

pub type Verdict =
  | fits(Fit)
  | possible  // The body is incomplete, and what there is of it doesn't rule the version out.
  | ruled_out(List<Conflict>)

pub fn judge(form: Form, submission: Submission) -> Verdict {
  entries = submission.entries
  is_complete = submission.ending is :complete
  found = conflicts.find(form, entries, is_complete)
  if not found.is_empty() { return :ruled_out(found) }

  match placement.place(form, entries, is_complete) {
    :placed(bounds) => :fits(Fit { bounds, mistakes: mistakes.find(form, entries, bounds) })
    :started => :possible
    :stuck_at_entry(at) => :ruled_out([:out_of_order(entries[at], entries.get(at - 1))])
    :stuck_at_control(at) => :ruled_out([:lost(form.controls[at].name, form.controls[at].line)])
  }
}
