import ./audit { Verdict }
import ./bodies { entries_of }
import ./pages { form_with }
import ./submission { Entry, Submission }

fn verdict_on(fields: Str, names: [Text], short: Str) -> Verdict {
  sent = Submission { entries: entries_of(short), ending: :complete }
  audit.judge(form_without(form_with(fields), names), sent)
}

fn is_sound(verdict: Verdict) -> Bool { verdict is :fits(fit) and fit.mistakes.is_empty() }

fn entry(short: Str) -> Entry { entries_of(short)[0] }

test "an ignored control is neither missing nor a mistake" {
  field = each(
    "input",
    "input type='hidden'",
    "input type='file'",
    "input type='checkbox'",
    "input type='radio'",
    "input type='radio' checked=''",
    "button",
  )
  fields = "<{field} name='a' required=''/>".repeat(2)
  expect is_sound(verdict_on(fields, ["a"], ""))
  expect not is_sound(verdict_on(fields, ["A", "aa", ""], ""))
}

test "an ignored button may have been the one that was clicked, unless it's disabled" {
  fields = "<button name='go'/><button name='save'/><button name='off' disabled=''/>"
  expect is_sound(verdict_on(fields, ["save"], each("", "go=")))
  expect verdict_on(fields, ["off"], "") == :ruled_out([:no_button(["go", "save"])])
  expect verdict_on(fields + "<button name='ad'/>", ["ad"], "go= save=")
    == :ruled_out([:two_buttons(["go", "save"])])
}

test "an image button is ignored by the names that it sends" {
  fields = "<button name='go'/><input type='image' name='map'/>"
  expect verdict_on(fields, ["map"], "") == :ruled_out([:no_button(["go", "map.x"])])
  expect is_sound(verdict_on(fields, ["map.x", "map.y"], each("", "go=")))
}

test "if one coordinate is ignored, the other is still a click" {
  fields = "<button name='go'/><input type='image'/>"
  (ignored, kept) = each(("x", "y"), ("y", "x"))
  expect is_sound(verdict_on(fields, [ignored], each("go=", "{kept}=1")))
  expect verdict_on(fields, [ignored], "") == :ruled_out([:no_button(["go", kept])])
  expect verdict_on(fields, [ignored], "go= {kept}=1") == :ruled_out([:two_buttons(["go", kept])])
  expect verdict_on(fields, [ignored], "{kept}=up")
    == :ruled_out([:not_offered(entry("{kept}=up"))])
}

test "a field and its dirname field are ignored separately" {
  fields = "<input name='a' dirname='dir'/>"
  expect verdict_on(fields, ["a"], "") == :ruled_out([:too_few("dir", 0, 1)])
  expect verdict_on(fields, ["dir"], "") == :ruled_out([:too_few("a", 0, 1)])
}
