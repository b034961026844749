import ./bodies { entries_of }
import ./pages { versions_with }
import ./submission { Ending }

pub fn report_on(short: Str, forms: [Str], take ending: Ending = :whole) -> Report {
  on_submission("s", Submission { entries: entries_of(short), ending }, versions_with(forms))
}

test "the outcome is the best that any version gives" {
  (optional, required, other) = ("<input name='a'/>", "<input name='a' required=''/>", "")
  expect report_on("a=", [other, required, optional]).outcome == :complete
  expect report_on("a=", [other, required]).outcome == :mistaken
  expect report_on("a=", [other]).outcome == :impossible
}
