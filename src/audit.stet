// Judges one submission against one version of the form.
import ./conflicts { Conflict }
import ./form { Control, Form }
import ./mistakes { Mistake }
import ./placement
import ./readings
import ./submission { Submission }

// The bounds say which control sent each entry, as in a Placement.
pub data Fit { bounds: List<Int>, mistakes: List<Mistake> }

pub type Verdict =
  | fits(Fit)
  | possible  // The body isn't whole, and what there is of it doesn't rule the version out.
  | ruled_out(List<Conflict>)

// This judges every field that it's given, so by itself it's wrong for a form with ignored names:
// it would call their fields unknown. Call ignoring.judge, which takes those out first.
pub fn judge_all_fields(form: Form, submission: Submission) -> Verdict {
  // Only a whole body fits, and a whole body always gets a definite answer.
  claim if result is :fits(_) { submission.ending is :whole }
  claim if result is :possible { submission.ending is not :whole }

  // Each entry of a body that fits is from one control, in the form's order, and no two radios of
  // a group, or two buttons, both sent something.
  claim if result is :fits(fit) { readings.is_reading(form, submission.entries, fit.bounds) }

  // A version that could have sent a whole body fits it.
  claim if result is :fits(_) { form.sends_multipart }
  claim every bounds: List<Int> {
    if submission.ending is :whole
        and form.sends_multipart
        and readings.is_reading(form, submission.entries, bounds) {
      result is :fits(_)
    }
  }

  // Its mistakes are counted in that reading, and no other reading has fewer.
  claim if result is :fits(fit) {
    fit.mistakes.size == mistakes.count_in(form, submission.entries, fit.bounds)
  }

  claim every other: List<Int> {
    if result is :fits(fit) and readings.is_reading(form, submission.entries, other) {
      fit.mistakes.size <= mistakes.count_in(form, submission.entries, other)
    }
  }

  // An unchecked optional box is neither lost data nor a mistake.
  claim if result is :ruled_out(found) { conflicts.spares_boxes(form, found) }
  claim if result is :fits(fit) {
    every mistake in fit.mistakes { mistakes.is_fair(mistake) }
  }

  // Two answers from one radio group are flagged, even in a damaged body.
  claim every name: Text {
    if conflicts.is_answered_twice(form, submission.entries, name) {
      result is :ruled_out(found) and found.has(:two_answers(name))
    }
  }

  // A version is only ruled out with a reason. Each reason is true, and names a field that's at
  // fault, except for the two that say that the form isn't posted in the submission's encoding.
  claim if result is :ruled_out(found) { not found.is_empty() }
  claim if result is :ruled_out(found) and not submission.is_urlencoded {
    (every conflict in found { conflicts.is_true(form, submission.entries, conflict) })
      or (found.size == 1 and conflicts.is_dead_end(form, submission.entries, found[0]))
  }

  // Two fields are only said to be neighbors if nothing unreadable came before or between them.
  claim if result is :ruled_out(found) and submission.gap_at is some(gap) {
    every conflict in found {
      conflict is not :out_of_order(_, _)
        or conflicts.is_dead_end(form, submission.entries.first_items(gap), conflict)
    }
  }

  // Nothing is called missing from a body that isn't all there.
  claim if result is :ruled_out(found) and submission.ending is not :whole {
    not found.any(conflicts.is_about_loss)
  }

  // A urlencoded request rules out just the versions that can't post one, and for that alone.
  claim if submission.is_urlencoded {
    match result {
      :fits(_) => false
      :possible => form.sends_urlencoded
      :ruled_out(found) => not form.sends_urlencoded and found == [:never_posts_urlencoded]
    }
  }

  if submission.is_urlencoded {
    return if form.sends_urlencoded { :possible } else { :ruled_out([:never_posts_urlencoded]) }
  }

  entries = submission.entries
  is_whole = submission.ending is :whole
  found = conflicts.find(form, entries, is_whole)
  if not found.is_empty() { return :ruled_out(found) }

  // What follows a gap could have come from anywhere in the rest of the form.
  unbroken = entries.first_items(submission.gap_at else entries.size)
  match placement.place(form, unbroken, is_whole) {
    :placed(bounds) => :fits(Fit { bounds, mistakes: mistakes.find(form, entries, bounds) })
    :started => :possible
    :stuck_at_entry(at) => :ruled_out([:out_of_order(unbroken[at], unbroken.get(at - 1))])
    :stuck_at_control(at) => :ruled_out([conflicts.unsent(form, form.controls[at])])
    :stuck_in_control(at) => :ruled_out([conflicts.unfinished(form.controls[at])])
  }
}

// `pattern`, `accept` and a typed value's `step` never change which versions fit.
pub proof fn constraints_keep_fits(form: Form, other: Form, submission: Submission) {
  require identical(other, Form { ..form, controls: other.controls })
  require other.controls.size == form.controls.size
  require every at, control in other.controls {
    identical(control, Control { ..form.controls[at], constraint: control.constraint })
  }

  claim if judge_all_fields(form, submission) returns verdict
      and judge_all_fields(other, submission) returns its_verdict {
    (verdict is :fits(_)) == (its_verdict is :fits(_))
  }

  prove if judge_all_fields(form, submission) returns verdict and verdict is :fits(fit) {
    readings.is_reading(other, submission.entries, fit.bounds)
  }

  prove if judge_all_fields(other, submission) returns verdict and verdict is :fits(fit) {
    readings.is_reading(form, submission.entries, fit.bounds)
  }
}
