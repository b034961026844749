import server/scenarios { CommandResult, run_command, write_file }
import ./audit
import ./bodies { body_of, entries_of, whole }
import ./commands { expect_batch, with_tool }
import ./pages { form_with, page_with }
import ./submission { Submission }
import ./typing { Keys, Textarea }

fn mistakes_in(fields: Str, short: Str) -> List<Mistake> {
  submission = Submission { entries: entries_of(short), ending: :whole }
  :fits(fit) =
    audit.judge_all_fields(form_with(fields), submission) else panic("the form should fit")
  fit.mistakes
}

fn problems_in(fields: Str, short: Str) -> List<Problem> {
  mistakes_in(fields, short).map(mistake => mistake.problem)
}

fn input_problems(attributes: Str, short: Str) -> List<Problem> {
  problems_in("<input name='a' {attributes}/>", short)
}

// The short form has no way to write white space.
fn text_problems(field: Str, take text: Text) -> List<Problem> {
  submission = Submission { entries: [Entry { name: "a", value: :text(text) }], ending: :whole }
  :fits(fit) =
    audit.judge_all_fields(form_with(field), submission) else panic("the form should fit")
  fit.mistakes.map(mistake => mistake.problem)
}

test "leaving a field empty is a mistake only if it's required" {
  expect input_problems("required=''", "a=") == [:blank]
  expect input_problems("required='' type='checkbox'", "") == [:unchecked]
  expect input_problems("required='' type='file'", "a@") == [:no_file]
  expect input_problems("required='' type='checkbox' value=''", "a=") == []
  expect input_problems("required='' readonly=''", "a=") == []
  expect input_problems("type='email' minlength='5'", "a=") == []
  expect input_problems(each("type='checkbox'", "type='checkbox' checked=''"), "") == []
  expect input_problems("type='file'", "a@") == []
}

test "a required menu that's left on its prompt" {
  menu = "<select name='a' required=''>"
  expect problems_in("{menu}<option/><option>1</option></select>", "a=") == [:blank]
  expect problems_in("{menu}<option disabled='' selected=''/></select>", "") == [:blank]
}

test "a blank option is an answer unless it's the placeholder" {
  options = each(
    "><option>1</option><option/>",
    "><optgroup><option/></optgroup>",
    "multiple=''><option/>",
    "size='2'><option/>",
  )
  expect problems_in("<select name='a' required='' {options}</select>", "a=") == []
  expect problems_in("<select name='a' required=''><option/><option disabled=''/></select>", "a=")
    == [:blank]
}

test "a required radio group is reported once" {
  radios = "<input type='radio' name='r' value='1' required=''/><input type='radio' name='r'/>"
  expect problems_in(radios, "") == [:unanswered]
  expect problems_in(radios, each("r=1", "r=on")) == []
}

test "a mistake in a repeated field names the one at fault" {
  fields = "<input name='d' required=''/>\n".repeat(3)
  expect mistakes_in(fields, "d=Ann d= d=Cy").map(mistake => mistake.control.line) == [2]
}

test "the customer isn't blamed if the body can be read another way" {
  optional = "<input type='checkbox' name='a'/>"
  required = "<input type='checkbox' name='a' required=''/>"
  expect problems_in(each(optional + required, required + optional), "a=on") == []
}

test "an entry that a box could have sent answers a required radio" {
  radio = "<input type='radio' name='r' value='1' required=''/>"
  box = "<input type='checkbox' name='r' value='1'/>"
  expect problems_in(each(radio + box, box + radio), "r=1") == []
}

test "a hidden default doesn't answer a required radio" {
  fields =
    "<input type='hidden' name='r' value='1'/><input type='radio' name='r' value='1' required=''/>"
  expect problems_in(fields, "r=1") == [:unanswered]
  expect problems_in(fields, "r=1 r=1") == []
}

test "the customer isn't blamed for a read-only field that varies" {
  form = form_with(
    "<input name='a' readonly='' {each("type='email'", "type='email' multiple=''", "type='url'")}/>",
    ["a"],
  )
  verdict = audit.judge_all_fields(form, Submission { entries: entries_of("a=x"), ending: :whole })
  expect verdict is :fits(fit) and fit.mistakes == []
}

test "lengths count as a browser does" {
  expect input_problems("minlength='2' maxlength='3'", each("a=ab", "a=ééé", "a=🚗")) == []
  expect input_problems("minlength='2'", "a=é") == [:too_short(2)]
  expect input_problems("maxlength='3'", "a=🚗🚗") == [:too_long(3)]
}

test "the line breaks that hard wrapping adds don't make a text too long" {
  field = "<textarea name='a' maxlength='11' cols='6' wrap='hard'/>"
  expect text_problems(field, "hello \nworld") == []
  expect text_problems(field, "hello \nworlds") == [:too_long(11)]
}

test "the length of the page's own text isn't the customer's mistake" {
  expect text_problems("<textarea name='a' minlength='20'>\n</textarea>", "\n") == []
  expect input_problems("maxlength='3' value='Alexander'", "a=Alexander") == []
  expect input_problems("maxlength='3' value='Alexander'", "a=Alex") == [:too_long(3)]
}

test "a length is a mistake only if a model browser refuses it" (
  area: Textarea,
  typed: Keys,
  wraps: List<Bool>,
) {
  keys = each(typed, area.initial)
  text = area.sends(keys, wraps)
  problems = text_problems(area.markup(), text)
  if area.accepts(keys) { expect problems == [] }

  // The body doesn't show which of a wrapped text's line breaks were typed.
  if not area.is_wrapped or not text.has('\n') { expect problems.is_empty() == area.accepts(keys) }
}

test "limits include their ends, and a range of times may pass midnight" {
  expect input_problems("type='number' min='17' max='99'", each("a=17", "a=99")) == []
  expect input_problems("type='number' min='17'", "a=16.5") == [:out_of_limits("16.5")]
  expect input_problems("type='date' max='2027-12-31'", "a=20270-01-01")
    == [:out_of_limits("20270-01-01")]

  night = "type='time' min='22:00' max='06:00'"
  expect input_problems(night, each("a=23:00", "a=05:00")) == []
  expect input_problems(night, "a=12:00") == [:out_of_limits("12:00")]
}

test "a local date-time's limit may have a space in place of its T" {
  expect input_problems("type='datetime-local' min='2027-01-04 09:00'", "a=2027-01-04T08:00")
    == [:out_of_limits("2027-01-04T08:00")]
}

// How a page may write a value, and how a browser sends it. Each lacks its last digit.
table Spelling | keyword: Str     | in_page: Str      | sent: Str {
  number       | "number"         | "00"              | ""
  date         | "date"           | "2027-01-0"       | "2027-01-0"
  month        | "month"          | "02027-0"         | "2027-0"
  week         | "week"           | "2027-W0"         | "2027-W0"
  time         | "time"           | "09:0"            | "09:0"
  with_t       | "datetime-local" | "2027-01-04T09:0" | "2027-01-04T09:0"
  with_space   | "datetime-local" | "2027-01-04 09:0" | "2027-01-04T09:0"
}

type Digit = Int where 1 <= it <= 9

test "a limit holds however the page writes it" (spelling: Spelling, limit: Digit, digit: Digit) {
  (side, is_past) = each(("min", digit < limit), ("max", digit > limit))
  text = "{spelling.sent}{digit}"
  expect input_problems("type='{spelling.keyword}' {side}='{spelling.in_page}{limit}'", "a={text}")
    == if is_past { [:out_of_limits(text)] } else { [] }
}

test "addresses" {
  expect input_problems("type='email'", each("a=o'neil+1@a-b.example", "a=ann@host")) == []
  address = each("ann", "@host", "ann@", "ann@a..b", "ann@-a", "a@b@c", "a@b,c@d")
  expect input_problems("type='email'", "a={address}") == [:not_email(address)]
  expect input_problems("type='email' multiple=''", "a=a@b,c@d") == []
  expect input_problems("type='url'", "a=https://a.example") == []
  expect input_problems("type='url'", "a=a.example") == [:not_url("a.example")]
}

test "the first file that matches no item of `accept` is a mistake" {
  upload = "type='file' multiple='' accept='image/*, .pdf'"
  expect input_problems(upload, each("a@", "a@a.pdf a@B.PDF")) == []
  expect input_problems(upload, "a@a.pdf a@b.exe a@c.txt") == [:not_accepted("b.exe")]
  expect input_problems("{upload} required=''", "a@") == [:no_file]
  expect input_problems("type='file' accept='{each("", "pdf, image")}'", "a@b.exe") == []
}

fn steps_only(attributes: Str, good: [Str], bad: [Str]) {
  for text in good {
    expect (text, input_problems(attributes, "a={text}")) == (text, [])
  }

  for text in bad {
    expect input_problems(attributes, "a={text}") == [:between_steps(text)]
  }
}

test "each type has the standard's unit, default step and base" {
  steps_only("type='number'", ["", "-3", "17.0", "1e2"], ["17.5", "1e-1"])
  steps_only("type='date' step='2'", ["1970-01-03", "1969-12-30"], ["1970-01-02"])
  steps_only("type='month' step='5'", ["1970-06", "1971-04"], ["1971-01"])
  steps_only("type='week' step='2'", ["1970-W53", "1971-W02"], ["1971-W01"])
  steps_only("type='time'", ["09:30", "09:30:00.000"], ["09:30:15", "09:30:00.001"])
  steps_only("type='time' step='0.1'", ["23:59:59.9"], ["23:59:59.95"])
  steps_only("type='datetime-local'", ["2027-01-08T09:30"], ["2027-01-08T09:30:00.001"])
  steps_only(
    "type='datetime-local' step='86400'",
    ["2027-01-08T00:00"],
    ["2027-01-08T00:00:00.001"],
  )
}

test "steps count from a valid min, or else from a valid value" {
  steps_only("type='number' step='10' min='1' value='2'", ["11"], ["2", "10"])
  steps_only("type='number' step='10' min='x' value='2'", ["-8"], ["10"])
  steps_only("type='week' step='2' min='2027-W52'", ["2028-W02"], ["2028-W01"])
  steps_only("type='time' step='420' min='22:00' max='06:00'", ["00:04"], ["00:06"])
  steps_only(
    "type='datetime-local' value='2027-01-08 09:00:30'",
    ["2027-01-09T10:00:30"],
    ["2027-01-09T10:00"],
  )
}

test "a step that's empty, zero or negative is the default, and a word checks nothing" {
  steps_only("type='time' step='{each("", "0", "-1")}'", ["09:31"], ["09:30:01"])
  steps_only("type='number' step='{each("any", "ANY", "5px")}'", ["0.3"], [])
}

test "nobody is blamed for a step that some browser lets through" {
  steps_only("type='number' step='0.01'", ["19.99", "0.07", "999999999999.97"], ["19.995"])
  steps_only("type='number'", ["17.00000001"], ["17.0000001", "1000000000000.5"])
  steps_only("type='number' step='3'", ["1e17"], [])
  steps_only("type='number' step='3e-300' value='-1e308'", ["1e308", "1"], [])
  steps_only("type='number' step='10' min='{each(" 5", "+5", "5.", "5px")}'", ["15", "20"], ["17"])
  steps_only("type='date' step='1.5'", ["1970-01-03", "1970-01-04"], ["1970-01-02"])
  steps_only("type='month' step='0.3'", ["1970-02"], [])
  steps_only("type='time' step='0.5005'", ["00:00:00.501", "00:00:01.001"], ["00:00:00.5"])
}

test "a range comes before a step, and a read-only field has neither" {
  expect input_problems("type='number' max='9'", "a=9.5") == [:out_of_limits("9.5")]
  expect input_problems("type='number' readonly='' min='0' value='0.5'", "a=0.5") == []
}

type Places = Int where 0 <= it <= 9

test "a number is between its steps just if exact arithmetic says so" (
  base: i32,
  step: u16,
  count: i32,
  extra: u16,
  places: Places,
) {
  stride = Int(step) + 1
  offset = each(0, Int(extra))
  text = "{Int(base) + Int(count) * stride + offset}e-{places}"
  attributes = "type='number' value='{base}e-{places}' step='{stride}e-{places}'"
  expect input_problems(attributes, "a={text}")
    == if offset % stride == 0 { [] } else { [:between_steps(text)] }
}

test "a pattern applies to a text input's whole value, even the page's own, but not to a blank" {
  keyword = each("text", "search", "tel", "password", "new")
  attributes = "type='{keyword}' multiple='' pattern='a|b' value='ab'"
  expect input_problems(attributes, each("a=", "a=b")) == []
  text = each("ab", "a,b")
  expect input_problems(attributes, "a={text}") == [:not_matching(text)]
}

test "a pattern applies to a URL, and to each address" {
  expect input_problems("type='url' pattern='https:.*'", "a=ftp:a") == [:not_matching("ftp:a")]
  expect input_problems("type='email' pattern=''", "a=a@b") == [:not_matching("a@b")]
  expect input_problems("type='email' multiple='' pattern='.@b'", "a=a@b,c@b") == []
  expect input_problems("type='email' multiple='' pattern='.*b'", "a=a@d,c@b")
    == [:not_matching("a@d,c@b")]
}

test "a pattern applies to nothing else" {
  field = each(
    "textarea",
    "input type='number'",
    "input type='range'",
    "input type='checkbox'",
    "input type='hidden'",
    "input readonly=''",
  )
  form = form_with("<{field} name='a' value='1' pattern='x'/>", ["a"])
  expect problem_in(form.controls[0], entries_of("a=1")) is none
}

test "any other mistake comes before a pattern" {
  expect input_problems("pattern='x' required=''", "a=") == [:blank]
  expect input_problems("pattern='x' minlength='2'", "a=y") == [:too_short(2)]
  expect input_problems("pattern='x' type='email'", "a=y") == [:not_email("y")]
}

// Puts one field on each line, from line 2.
fn on_lines(fields: [Str]) -> Text { "\n{fields.join("\n")}\n" }

fn photo(name: Str, media_type: Str) -> Entry {
  Entry { name: "photo", value: :file(name, 4, media_type) }
}

test "a program sent as a photo is a customer mistake" with scenarios {
  fields = ["<input type='file' name='photo' multiple='multiple' accept='image/*, .pdf'/>"]
  bodies = [
    body_of([
      photo("car.jpg", "image/jpeg"),
      photo("setup.exe", "application/x-msdownload"),
      photo("notes.txt", "text/plain"),
    ]),
    body_of([photo("SCAN.PDF", "application/pdf"), photo("car.heic", "application/octet-stream")]),
    whole("photo@"),
  ]
  stdout = """
    a.txt: customer mistake
      v1.xhtml: fits, with customer mistakes
        "photo" (line 2) isn't an accepted kind of file: "setup.exe"

    b.txt: complete
      v1.xhtml: fits

    c.txt: complete
      v1.xhtml: fits

    3 submissions: 2 complete, 1 with customer mistakes

    """
  expect_batch("", [on_lines(fields)], bodies, CommandResult { exit_code: 1, stdout })
}

test "an age of 17.5 is a customer mistake" with scenarios {
  fields = [
    "<input type='number' name='age' min='17'/>",
    "<input type='number' name='price' step='0.01'/>",
    "<input type='number' name='excess' value='50' step='100'/>",
    "<input type='time' name='call'/>",
    "<input type='date' name='start' min='2027-01-04' step='7'/>",
  ]
  bodies = [
    whole("age=17.5 price=19.99 excess=200 call=09:30:15 start=2027-03-02"),
    whole("age=18 price=0.07 excess=250 call=09:30 start=2028-01-03"),
    whole("age=16.5 price= excess= call= start="),
  ]
  stdout = """
    a.txt: customer mistake
      v1.xhtml: fits, with customer mistakes
        "age" (line 2) is between its steps: "17.5"
        "excess" (line 4) is between its steps: "200"
        "call" (line 5) is between its steps: "09:30:15"
        "start" (line 6) is between its steps: "2027-03-02"

    b.txt: complete
      v1.xhtml: fits

    c.txt: customer mistake
      v1.xhtml: fits, with customer mistakes
        "age" (line 2) is out of range: "16.5"

    3 submissions: 1 complete, 2 with customer mistakes

    """
  expect_batch("", [on_lines(fields)], bodies, CommandResult { exit_code: 1, stdout })
}

test "a bad postcode is a customer mistake" with scenarios {
  fields = [
    `<input name="postcode" maxlength="8" pattern="\d{5}|[A-Z]\d\s\d[A-Z]{2}"/>`,
    `<input name="ref" readonly="readonly" value="none" pattern="[0-9]+"/>`,
  ]
  bodies = ["123456", "N1\u{a0}9GU", "", "123456789"].map(code => whole("postcode={code} ref=none"))
  stdout = """
    a.txt: customer mistake
      v1.xhtml: fits, with customer mistakes
        "postcode" (line 2) doesn't match its pattern: "123456"

    b.txt: complete
      v1.xhtml: fits

    c.txt: complete
      v1.xhtml: fits

    d.txt: customer mistake
      v1.xhtml: fits, with customer mistakes
        "postcode" (line 2) is longer than 8 characters

    4 submissions: 2 complete, 2 with customer mistakes

    """
  expect_batch("", [on_lines(fields)], bodies, CommandResult { exit_code: 1, stdout })
}

test "a pattern counts when the kindest reading and version are chosen" with scenarios {
  with_tool(() => {
    fields =
      "\n<input type='checkbox' name='ref' value='none'/>\n<input name='ref' pattern='[a-z]+'/>"
    write_file("f", page_with(fields + "\n<input type='checkbox' name='ref' value='7'/>"))
    write_file("g", page_with(fields))
    write_file("s", whole("ref=none ref=7"))
    expect run_command("-f f -f g s") == CommandResult {
      stdout: """
        s: complete
          f: fits
          g: fits, with customer mistakes
            "ref" (line 3) doesn't match its pattern: "7"

        1 submission: 1 complete

        """,
    }
  })
}
