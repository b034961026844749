import server/scenarios { CommandResult }
import ./bodies { whole }
import ./commands { expect_batch }
import ./pages { form_with }

fn kinds_of(fields: Str) -> List<Kind> { form_with(fields).controls.map(control => control.kind) }

fn names_of(fields: Str) -> List<Text> {
  form_with(fields).controls.flat_map(control => control.names())
}

fn menu_with(attributes: Str, options: Str) -> Menu {
  [:menu(menu)] = kinds_of("<select name='a' {attributes}>{options}</select>") else panic("no menu")
  menu
}

test "each field's kind" {
  expect kinds_of("<input name='a' type='{each("", "TEXT", "select", "new")}'/>")
    == [:typed(Input { format: :line })]
  expect kinds_of("<textarea name='a' maxlength=' 9px'/>")
    == [:typed(Input { format: :lines, max_length: 9 })]
  expect kinds_of("<input name='a' type='range' min='x'/>") == [
    :typed(Input { format: :range, low: 0.0, high: 100.0, stops: Stops { base: 0.0, step: 1.0 } }),
  ]
  expect kinds_of("<input name='a' type='checkbox'/><input name='a' type='radio' value=''/>")
    == [:checkbox("on"), :radio("")]
  expect kinds_of("<input name='a' type='file' multiple='multiple'/>") == [:upload(true)]
  expect kinds_of("<input name='a' type='submit'/><button name='a'>Go</button>")
    == [:button(none), :button("")]
}

test "each type of input has its own format" {
  (keyword, format) = each(
    ("email", Format.email),
    ("url", :url),
    ("number", :number),
    ("color", :color),
    ("date", :date),
    ("month", :month),
    ("week", :week),
    ("time", :time),
    ("datetime-local", :date_time),
  )
  expect kinds_of("<input name='a' type='{keyword}'/>") == [:typed(Input { format })]
}

test "a slider's maximum is never below its minimum" {
  stops = Stops { base: 5.0, step: 1.0 }
  expect kinds_of("<input name='a' type='range' min='5' max='9'/>")
    == [:typed(Input { format: :range, low: 5.0, high: 9.0, stops })]
  expect kinds_of("<input name='a' type='range' min='5' max='1'/>")
    == [:typed(Input { format: :range, low: 5.0, high: 5.0, stops })]
}

test "hidden and read-only fields are fixed, unless they're said to vary" {
  expect kinds_of("<input name='a' type='hidden' value='1&#13;&#10;2'/>") == [:fixed("1\n2")]
  expect kinds_of("<input name='a' readonly='' value='1&#10;2'/>") == [:fixed("12")]
  expect kinds_of("<textarea name='a' readonly=''>\n1</textarea>") == [:fixed("\n1")]
  expect kinds_of("<input name='_charset_' type='hidden'/>") == [:fixed("UTF-8")]
  expect kinds_of("<input name='a' type='checkbox' readonly=''/>") == [:checkbox("on")]
  expect form_with("<input name='a' type='hidden' value='1'/>", ["a"]).controls[0].kind
    == :typed(Input { format: :lines, is_varying: true })
}

test "the names that are sent" {
  expect names_of("<input/><input name='a' type='reset'/><button name='b' type='button'/>") == []
  expect names_of(`<input name='a"&#10;b'/>`) == ["a%22%0D%0Ab"]
  expect names_of("<input type='image' name='go'/><input type='image'/>")
    == ["go.x", "go.y", "x", "y"]
  expect names_of("<input name='a' dirname='a.dir'/><input name='b' type='date' dirname='b.dir'/>")
    == ["a", "a.dir", "b"]
}

test "a disabled field has no control" {
  form = form_with("<fieldset disabled=''><input name='a' required=''/></fieldset>")
  expect form.controls == [] and form.disabled_names == Set.of(["a"])
}

test "a menu's options, and when it may send nothing" {
  expect menu_with("", "<option> A\n B </option><option value=''>C</option><option disabled=''/>")
    == Menu { options: ["A B", ""], has_blank_answer: true }
  expect menu_with("", "<option disabled='' selected=''/><option>A</option>").may_be_empty
  expect not menu_with("", "<option disabled=''/><option>A</option>").may_be_empty
  expect menu_with("", "").may_be_empty
  expect menu_with("size='4'", "<option/>").may_be_empty
  expect menu_with("size='4'", "<option selected=''/>").may_be_empty
  expect not menu_with("size='1'", "<option selected=''/>").may_be_empty
  expect menu_with("multiple=''", "<option selected=''/>").may_be_empty
}

test "a radio group is always answered if an enabled radio starts out checked" {
  radio = "<input type='radio' name='a'"
  expect form_with("{radio}/>{radio} checked=''/>").always_answered == [:radios("a")]
  expect form_with("{radio}/>{radio}/>").always_answered == []
  expect form_with("{radio} checked=''/>{radio} checked='' disabled=''/>").always_answered == []
  expect form_with("{radio}/>{radio} required='' disabled=''/>").controls[0].is_required
}

test "a button is always sent if every way to submit has a name" {
  expect form_with("<button name='a'/><button disabled=''/>").always_answered == [:buttons]
  expect form_with("<input type='image'/>").always_answered == [:buttons]
  expect form_with(each("", "<button name='a'/><button/>")).always_answered == []
}

test "a pattern, an accept and a typed value's step change nothing but a control's constraint" {
  keywords = "text email url number date month week time datetime-local color file hidden radio"
  attributes =
    "name='a' type='{each(keywords.words().list())}' {each("", "multiple=''", "readonly=''")}"
  var form =
    form_with("<input {attributes} pattern='{each("x", "(")}' accept='.pdf' step='7'/>", ["a"])
  form.controls[0].constraint = none

  var plain = form_with("<input {attributes}/>", ["a"])
  plain.controls[0].constraint = none
  expect form == plain
}

test "a folder's upload may send several files" with scenarios {
  upload = "\n<input type='file' name='docs' required='required'/>"
  stdout = """
    a.txt: complete
      v1.xhtml: ruled out
        "docs" came twice, but is sent at most once
      v2.xhtml: fits

    b.txt: customer mistake
      v1.xhtml: fits, with customer mistakes
        "docs" (line 2) is required, and no file was chosen
      v2.xhtml: fits, with customer mistakes
        "docs" (line 2) is required, and no file was chosen

    2 submissions: 1 complete, 1 with customer mistakes

    """
  forms: List<Text> = [upload, upload.replace("/>", " webkitdirectory=''/>")]
  bodies = [whole("docs@car/a.pdf docs@car/b.pdf"), whole("docs@")]
  expect_batch("", forms, bodies, CommandResult { exit_code: 1, stdout })
}

test "a box in a disabled group's legend is sent, though the group's fields aren't" with scenarios {
  disabled = """

    <input name='driver' required='required'/>
    <fieldset disabled='disabled'><legend><input type='checkbox' name='second' value='yes'/></legend>
    <input name='driver' required='required'/></fieldset>
    <input name='reg'/>
    """
  bodies = [
    whole("driver=Ann second=yes reg=AB1"),
    whole("driver=Ann driver= reg=AB1"),
    whole("driver=Ann driver=Bo second=yes reg=AB1"),
  ]
  stdout = """
    a.txt: complete
      v1.xhtml: fits
      v2.xhtml: ruled out
        "driver" came once, but is sent at least twice

    b.txt: customer mistake
      v1.xhtml: ruled out
        "driver" came twice, but is sent at most once
      v2.xhtml: fits, with customer mistakes
        "driver" (line 4) is required, and was left blank

    c.txt: no version could have sent it
      v1.xhtml: ruled out
        "driver" came twice, but is sent at most once
      v2.xhtml: ruled out
        "second" = "yes" can't come straight after "driver" = "Bo"

    3 submissions: 1 complete, 1 with customer mistakes, 1 that no version could have sent

    """
  forms: List<Text> = [disabled, disabled.replace(" disabled='disabled'", "")]
  expect_batch("", forms, bodies, CommandResult { exit_code: 1, stdout })
}
