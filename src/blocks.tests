import ./pages { form_with, versions_with }

fn block_on(short: Str, forms: [Str]) -> Text {
  text_of(report.report_on(short, forms), versions_with(forms))
}

test "counts and order are put into words" {
  drivers = "<input name='d'/>"
  boxes = "<input type='checkbox' name='d' value='2'/><input type='checkbox' name='d' value='1'/>"
  expect block_on("d=1 d=2", [drivers, drivers.repeat(3), boxes, drivers.repeat(2)]) == """
    s: complete
      v: ruled out
        "d" came twice, but is sent at most once
      v: ruled out
        "d" came twice, but is sent at least 3 times
      v: ruled out
        "d" = "2" can't come straight after "d" = "1"
      v: fits

    """
}

fn details_on(short: Str, fields: [Str]) -> Text {
  block_on(short, [fields.join("\n")]).lines()[2..].map(line => line.trim()).join("\n")
}

test "each reason's words name its field" {
  fields = [
    "<input name='off' disabled=''/><input type='radio' name='r'/>",
    "<input type='hidden' name='b' value='0'/><input type='checkbox' name='b'/>",
    "<input name='t'/><input name='u'/><button name='go'/><button name='save'/>",
  ]
  expect details_on("off= r=1 r=2 b=on t@f u@ go= save=", fields) == """
    "off" was sent, but is disabled
    "r" has more than one answer from its radio group
    "t" = (the file "f", 4 bytes) isn't a value that this version can send
    "u" = (no file chosen) isn't a value that this version can send
    "go" and "save" are submit buttons, and only one is sent
    "b" (line 2) is missing, but is always sent
    """
  expect details_on("b=0 t= u=", fields) == `the submit button is missing: "go" or "save"`
  expect details_on("t= b=0 u= go=", fields) == `"t" = "" can't come first`
  expect details_on("", ["<button formmethod='get'/>"])
    == "the form isn't posted as multipart/form-data"
}

test "each mistake's words name its field and its line" {
  fields = [
    "<input name='a' type='checkbox' required=''/>",
    "<input name='b' type='radio' required=''/>",
    "<input name='c' type='file' required=''/>",
    "<input name='d' minlength='2'/>",
    "<input name='e' maxlength='1'/>",
    "<input name='f' type='number' min='17'/>",
    "<input name='g' type='email' multiple=''/>",
    "<input name='h' type='url'/>",
  ]
  expect details_on("c@ d=x e=xx f=16 g=a@b,c h=x", fields) == """
    "a" (line 1) is required, and wasn't checked
    "b" (line 2) is required, and wasn't answered
    "c" (line 3) is required, and no file was chosen
    "d" (line 4) is shorter than 2 characters
    "e" (line 5) is longer than 1 character
    "f" (line 6) is out of range: "16"
    "g" (line 7) isn't an email address: "a@b,c"
    "h" (line 8) isn't a full URL: "x"
    """
}

test "a submission can't add a line to the report" (name: Text, value: Text) {
  line = entry_text(Entry { name, value: :text(value) })
  expect not line.char_list().any(char => char == '\n' or char.is_unsafe_to_print())
}

expect excerpt("é".repeat(41)) == "\"{"é".repeat(40)}\"…"

test "an unchecked pattern is only warned about where it would apply" {
  field = each(
    "textarea",
    "select",
    "button",
    "input type='submit'",
    "input type='checkbox'",
    "input type='radio'",
    "input type='file'",
    "input type='date'",
    "input type='hidden'",
    "input readonly=''",
    "input disabled=''",
  )
  form = form_with("<{field} name='a' pattern='('/>\n<input name='b' pattern='(' dirname='c'/>")
  expect warnings_about(Version { label: "v", form })
    == [`v: "b" (line 2): its pattern isn't checked, since it's invalid or unsupported`]
}
