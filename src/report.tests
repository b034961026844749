import ./bodies { entries_of }
import ./pages { form_with }

fn report_on(short: Str, versions: [Str]) -> Report {
  on_submission(
    "s",
    Submission { entries: entries_of(short), ending: :complete },
    versions.map(fields => Version { label: "v", form: form_with(fields) }),
  )
}

test "the outcome is the best that any version gives" {
  (optional, required, other) = ("<input name='a'/>", "<input name='a' required=''/>", "")
  expect report_on("a=", [other, required, optional]).outcome == :sound
  expect report_on("a=", [other, required]).outcome == :mistaken
  expect report_on("a=", [other]).outcome == :impossible
}

test "counts and order are put into words" {
  drivers = "<input name='d'/>"
  boxes = "<input type='checkbox' name='d' value='2'/><input type='checkbox' name='d' value='1'/>"
  expect report_on("d=1 d=2", [drivers, drivers.repeat(3), boxes, drivers.repeat(2)]).text == """
    s: complete
      v: ruled out
        "d" came twice, but is sent at most once
      v: ruled out
        "d" came twice, but is sent at least 3 times
      v: ruled out
        "d" = "2" can't come straight after "d" = "1"
      v: fits

    """
}

test "a submission can't add a line to the report" (name: Text, value: Text) {
  line = entry_text(Entry { name, value: :text(value) })
  expect not line.char_list().any(char => char == '\n' or char.is_unsafe_to_print())
}

expect excerpt("é".repeat(41)) == "\"{"é".repeat(40)}\"…"
expect summary([:cut_off, :sound, :cut_off]) == "3 submissions: 1 complete, 2 cut off\n"
