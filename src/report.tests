import ./bodies { entries_of }
import ./pages { form_with }

fn versions_with(forms: [Str]) -> List<Version> {
  forms.map(fields => Version { label: "v", form: form_with(fields) })
}

fn report_on(short: Str, forms: [Str]) -> Report {
  sent = Submission { entries: entries_of(short), ending: :whole }
  on_submission("s", sent, versions_with(forms))
}

fn block_on(short: Str, forms: [Str]) -> Text {
  report_on(short, forms).block(versions_with(forms))
}

test "the outcome is the best that any version gives" {
  (optional, required, other) = ("<input name='a'/>", "<input name='a' required=''/>", "")
  expect report_on("a=", [other, required, optional]).outcome == :complete
  expect report_on("a=", [other, required]).outcome == :mistaken
  expect report_on("a=", [other]).outcome == :impossible
}

test "counts and order are put into words" {
  drivers = "<input name='d'/>"
  boxes = "<input type='checkbox' name='d' value='2'/><input type='checkbox' name='d' value='1'/>"
  expect block_on("d=1 d=2", [drivers, drivers.repeat(3), boxes, drivers.repeat(2)]) == """
    s: complete
      v: ruled out
        "d" came twice, but is sent at most once
      v: ruled out
        "d" came twice, but is sent at least 3 times
      v: ruled out
        "d" = "2" can't come straight after "d" = "1"
      v: fits

    """
}

fn details_on(short: Str, fields: [Str]) -> Text {
  block_on(short, [fields.join("\n")]).lines()[2..].map(line => line.trim()).join("\n")
}

test "each reason's words name its field" {
  fields = [
    "<input name='off' disabled=''/><input type='radio' name='r'/>",
    "<input type='hidden' name='b' value='0'/><input type='checkbox' name='b'/>",
    "<input name='t'/><input name='u'/><button name='go'/><button name='save'/>",
  ]
  expect details_on("off= r=1 r=2 b=on t@f u@ go= save=", fields) == """
    "off" was sent, but is disabled
    "r" has more than one answer from its radio group
    "t" = (the file "f", 4 bytes) isn't a value that this version can send
    "u" = (no file chosen) isn't a value that this version can send
    "go" and "save" are submit buttons, and only one is sent
    "b" (line 2) is missing, but is always sent
    """
  expect details_on("b=0 t= u=", fields) == `the submit button is missing: "go" or "save"`
  expect details_on("t= b=0 u= go=", fields) == `"t" = "" can't come first`
  expect details_on("", ["<button formmethod='get'/>"])
    == "the form isn't posted as multipart/form-data"
}

test "each mistake's words name its field and its line" {
  fields = [
    "<input name='a' type='checkbox' required=''/>",
    "<input name='b' type='radio' required=''/>",
    "<input name='c' type='file' required=''/>",
    "<input name='d' minlength='2'/>",
    "<input name='e' maxlength='1'/>",
    "<input name='f' type='number' min='17'/>",
    "<input name='g' type='email' multiple=''/>",
    "<input name='h' type='url'/>",
  ]
  expect details_on("c@ d=x e=xx f=16 g=a@b,c h=x", fields) == """
    "a" (line 1) is required, and wasn't checked
    "b" (line 2) is required, and wasn't answered
    "c" (line 3) is required, and no file was chosen
    "d" (line 4) is shorter than 2 characters
    "e" (line 5) is longer than 1 character
    "f" (line 6) is out of range: "16"
    "g" (line 7) isn't an email address: "a@b,c"
    "h" (line 8) isn't a full URL: "x"
    """
}

test "a reason's cause has no value, upload's name or line, but keeps its counts" {
  [typed, upload] = entries_of("a=secret b@secret.pdf") else panic("there are two")
  found: List<Conflict> = [
    :not_offered(typed),
    :not_offered(upload),
    :out_of_order(upload, typed),
    :out_of_order(typed, none),
    :lost("a", 7),
    :too_few("a", 0, 2),
    :too_few("a", 1, 3),
    :too_many("a", 1200, 2),
  ]
  expect found.map(conflict => conflict_cause(conflict, Set())).join("\n") == """
    "a" has a value that this version can't send
    "b" has a value that this version can't send
    "b" can't come straight after "a"
    "a" can't come first
    "a" is missing, but is always sent
    "a" is missing, but is always sent
    "a" came once, but is sent at least 3 times
    "a" came 1200 times, but is sent at most twice
    """
}

test "nor has a mistake's, which keeps its lengths" {
  control = Control { name: "a", kind: :fixed(""), line: 7 }
  problems: List<Problem> = [
    :too_short(2),
    :too_long(8),
    :out_of_limits("secret"),
    :not_email("secret"),
    :not_url("secret"),
    :not_matching("secret"),
    :between_steps("secret"),
    :not_accepted("secret"),
  ]
  expect problems.map(problem => mistake_cause(Mistake { control, problem })).join("\n") == """
    "a" is shorter than 2 characters
    "a" is longer than 8 characters
    "a" is out of range
    "a" isn't an email address
    "a" isn't a full URL
    "a" doesn't match its pattern
    "a" is between its steps
    "a" isn't an accepted kind of file
    """
}

test "only a block says why something can't be read" {
  (flaw, words) = each(
    (Flaw.unreadable_part("Ann Lee"), "malformed: a part can't be read"),
    (Flaw.unreadable_headers("Ann Lee"), "malformed: its headers can't be read"),
  )
  sent = Submission { entries: [], ending: :malformed(flaw) }
  expect headline(:malformed, sent, Set()) == words
  expect on_submission("s", sent, []).block([]) == "s: {words}: Ann Lee\n"
}

test "a submission can't add a line to the report" (name: Text, value: Text) {
  line = entry_text(Entry { name, value: :text(value) })
  expect not line.char_list().any(char => char == '\n' or char.is_unsafe_to_print())
}

expect excerpt("é".repeat(41)) == "\"{"é".repeat(40)}\"…"
expect summary([:cut_off, :complete, :cut_off]) == "3 submissions: 1 complete, 2 cut off\n"

test "an unchecked pattern is only warned about where it would apply" {
  field = each(
    "textarea",
    "select",
    "button",
    "input type='submit'",
    "input type='checkbox'",
    "input type='radio'",
    "input type='file'",
    "input type='date'",
    "input type='hidden'",
    "input readonly=''",
    "input disabled=''",
  )
  form = form_with("<{field} name='a' pattern='('/>\n<input name='b' pattern='(' dirname='c'/>")
  expect Version { label: "v", form }.warnings()
    == [`v: "b" (line 2): its pattern isn't checked, since it's invalid or unsupported`]
}
