import server/scenarios { CommandResult }
import ./blocks
import ./bodies { body_of, cut_off, entries_of, entry, request_of, whole }
import ./browser { Item, pick_body, words }
import ./commands { expect_batch }
import ./pages { cover, form_with, radios }
import ./parsing
import ./report { Version }
import ./submission { Ending, Entry }

fn verdict_on(fields: Str, names: [Text], short: Str, take ending: Ending = :whole) -> Verdict {
  judge(form_without(form_with(fields), names), Submission { entries: entries_of(short), ending })
}

fn is_complete(verdict: Verdict) -> Bool { verdict is :fits(fit) and fit.mistakes.is_empty() }

test "an ignored control is neither missing nor a mistake" {
  field = each(
    "input",
    "input type='hidden'",
    "input type='file'",
    "input type='checkbox'",
    "input type='radio'",
    "input type='radio' checked=''",
    "button",
  )
  fields = "<{field} name='a' required=''/>".repeat(2)
  expect is_complete(verdict_on(fields, ["a"], ""))
  expect not is_complete(verdict_on(fields, ["A", "aa", ""], ""))
}

test "an ignored button may have been the one that was clicked, unless it's disabled" {
  fields = "<button name='go'/><button name='save'/><button name='off' disabled=''/>"
  expect is_complete(verdict_on(fields, ["save"], each("", "go=")))
  expect verdict_on(fields, ["off"], "") == :ruled_out([:no_button(["go", "save"])])
  expect verdict_on(fields + "<button name='ad'/>", ["ad"], "go= save=")
    == :ruled_out([:two_buttons(["go", "save"])])
}

test "an image button is ignored by the names that it sends" {
  fields = "<button name='go'/><input type='image' name='map'/>"
  expect verdict_on(fields, ["map"], "") == :ruled_out([:no_button(["go", "map.x"])])
  expect is_complete(verdict_on(fields, ["map.x", "map.y"], each("", "go=")))
}

test "if one coordinate is ignored, the other is still a click" {
  fields = "<button name='go'/><input type='image'/>"
  (ignored, kept) = each(("x", "y"), ("y", "x"))
  expect is_complete(verdict_on(fields, [ignored], each("go=", "{kept}=1")))
  expect verdict_on(fields, [ignored], "") == :ruled_out([:no_button(["go", kept])])
  expect verdict_on(fields, [ignored], "go= {kept}=1") == :ruled_out([:two_buttons(["go", kept])])
  expect verdict_on(fields, [ignored], "{kept}=up")
    == :ruled_out([:not_offered(entry("{kept}=up"))])
}

test "a field and its dirname field are ignored separately" {
  fields = "<input name='a' dirname='dir'/>"
  expect verdict_on(fields, ["a"], "") == :ruled_out([:too_few("dir", 0, 1)])
  expect verdict_on(fields, ["dir"], "") == :ruled_out([:too_few("a", 0, 1)])
}

test "an ignored field may come anywhere, any number of times, with anything in it" {
  own = each("", "<input name='g' type='hidden'/>", "<input name='g' disabled=''/>")
  form = form_without(form_with("<input name='a'/>{own}<input name='b'/>"), ["g"])
  entries = entries_of("g=1 a= g@f g@ b= g=1") + [Entry { name: "g", value: :garbled }]
  expect is_complete(judge(form, Submission { entries, ending: :whole }))
}

test "a part that can't be read keeps its place among the fields that remain" {
  form = form_without(form_with("<input name='a'/><input name='b'/><input name='c'/>"), ["g"])
  expect judge(form, parsing.parse(whole(`g= g= a= b"= c=`))) == :possible
  expect judge(form, parsing.parse(whole(`g= a= c= b"= g=`)))
    == :ruled_out([:out_of_order(entry("c="), entry("a="))])
}

test "two answers from an ignored radio group are flagged, and nothing else about it is" {
  fields = "<input type='hidden' name='r'/>" + radios
  short = each("r=1 r=2", "r= r=1 r=1", "r=7 r=8 r@f")
  expect verdict_on(each(fields, copy radios), ["r"], short, each(Ending.whole, :cut_off))
    == :ruled_out([:two_answers("r")])
  expect is_complete(verdict_on(fields, ["r"], each("", "r=9", "r=1 r=", "r=9 r=1")))
  expect is_complete(verdict_on(radios.replace("radio", "checkbox"), ["r"], short))
}

test "they keep their place among the reasons" {
  expect verdict_on(radios + "<input name='t'/>", ["r"], "a= r=1 b= r=2")
    == :ruled_out([:unknown("a"), :two_answers("r"), :unknown("b"), :too_few("t", 0, 1)])
}

type Items = List<Item> where it.size <= 4

// Each is where to add a field to a body, and which of the words it is.
type Additions = List<(u8, u8)> where it.size <= 3

fn with_added(take entries: List<Entry>, additions: Additions, choices: [Str]) -> List<Entry> {
  for (at, pick) in additions {
    entries.insert(Int(at) % (entries.size + 1), entry(choices[Int(pick) % choices.size]))
  }

  entries
}

fn stripped(entries: [Entry], names: [Text]) -> List<Entry> {
  entries.filter(sent => not names.has(sent.name))
}

const name_lists: List<List<Text>> = [["a"], ["a.x"], ["a.y", "b"], ["a.x", "a.y"]]

test "a body fits if the model browser sends one that's the same but for ignored fields" (
  items: Items,
  pick: u16,
  additions: Additions,
  lost_at: u8?,
) {
  var entries = with_added(entries_of(pick_body(items, 1, pick)), additions, words)
  if lost_at is some(at) and not entries.is_empty() { _ = entries.remove(Int(at) % entries.size) }

  form = form_with(browser.markup_of(items))
  most_files = entries.count(sent => sent.value is :file(_, _, _))
  sendable = browser.bodies_of(items, most_files).map(body => entries_of(body))
  submission = Submission { entries, ending: :whole }
  for names in name_lists {
    is_flagged = audit.judge_all_fields(form, submission) is :ruled_out(found)
      and names.any(name => found.has(:two_answers(name)))
    rest = stripped(entries, names)
    rests = sendable.map(body => stripped(body, names))
    reduced = form_without(form, names)
    expect (judge(reduced, submission) is :fits(_)) == (rests.has(rest) and not is_flagged)
    expect (judge(reduced, Submission { entries, ending: :cut_off }) is :possible)
      == (rests.any(other => other.first_items(rest.size) == rest) and not is_flagged)
  }
}

test "ignoring a name rules out no body that fitted, and takes away just that name's mistakes" (
  items: Items,
  pick: u16,
) {
  form = form_with(browser.markup_of(items))
  sent = Submission { entries: entries_of(pick_body(items, 1, pick)), ending: :whole }
  :fits(before) = audit.judge_all_fields(form, sent) else panic("the browser sent it")
  for names in name_lists {
    :fits(after) = judge(form_without(form, names), sent) else panic("{names} ruled it out")
    expect after.mistakes == before.mistakes.filter(mistake => not names.has(mistake.control.name))
  }
}

test "adding an ignored field that no version has never changes a block" (
  items: Items,
  other: Items,
  pick: u16,
  additions: Additions,
  tags: Additions,
) {
  versions =
    [items, other].map(fields => Version { label: "v", form: form_with(browser.markup_of(fields)) })
  ignoring = versions.map(version => Version { ..version, form: form_without(version.form, ["g"]) })
  entries = with_added(entries_of(pick_body(items, 1, pick)), additions, words)
  tagged = with_added(entries, tags, ["g=", "g=1", "g@", "g@f"])
  expect block_on(tagged, ignoring) == block_on(entries, versions)
  expect block_on(entries, ignoring) == block_on(entries, versions)
}

test "a whole body's block only has an ignored name for two answers" (
  items: Items,
  pick: u16,
  additions: Additions,
) {
  form = form_with(browser.markup_of(items))
  entries = with_added(each(entries_of(pick_body(items, 1, pick)), []), additions, words)
  for names in name_lists {
    block = block_on(entries, [Version { label: "v", form: form_without(form, names) }])
    for name in names {
      expect block.count("\"{name}\"") == block.count("\"{name}\" has more than one answer")
    }
  }
}

// Without its headers, a body that has no fields is cut off.
fn block_on(entries: [Entry], versions: [Version]) -> Text {
  saved = request_of(body_of(entries), :absent, has_request_line: false)
  blocks.text_of(report.on_submission("s", parsing.parse(saved), versions), versions)
}

const name_and_reg = "\n<input name='name' required='required'/>\n<input name='reg'/>"
const details = name_and_reg + "\n<input name='dob' type='date'/>"

test "--ignore passes over a field wherever it comes, and takes any name, even twice"
    with scenarios {
  bodies = [
    whole("_ga=GA1.2 name=Ann reg=AB1 dob=1980-01-02"),
    whole("name=Ann _ga@t.gif reg=AB1 dob=1980-01-02"),
    request_of(whole("name=Ann reg=AB1 dob=1980-01-02 _ga=GA1.2")),
    whole("name=Ann reg=AB1 dob=1980-01-02"),
  ]
  stdout = """
    a.txt: complete
      v1.xhtml: fits

    b.txt: complete
      v1.xhtml: fits

    c.txt: complete
      v1.xhtml: fits

    d.txt: complete
      v1.xhtml: fits

    4 submissions: 4 complete

    """
  options = "--ignore _ga --ignore _ga --ignore nothing"
  expect_batch(options, [details], bodies, CommandResult { stdout })
}

test "--ignore uncovers the real faults, and goes by the whole name and its case" with scenarios {
  bodies = [
    whole("name= reg=AB1 dob=1980-01-02 _ga=GA1.2"),
    whole("name=Ann reg=AB1 _ga=GA1.2"),
    whole("name=Ann reg=AB1 dob=1980-01-02 _GA=1 _ga=GA1.2 _ga_X1=1"),
  ]
  stdout = """
    a.txt: customer mistake
      v1.xhtml: fits, with customer mistakes
        "name" (line 2) is required, and was left blank

    b.txt: no version could have sent it
      v1.xhtml: ruled out
        "dob" is missing, but is always sent

    c.txt: no version could have sent it
      v1.xhtml: ruled out
        "_GA" isn't a field that this version sends
        "_ga_X1" isn't a field that this version sends

    3 submissions: 1 with customer mistakes, 2 that no version could have sent

    """
  expect_batch("--ignore _ga", [details], bodies, CommandResult { exit_code: 1, stdout })
}

test "--ignore passes over a version's own controls, even those that vary" with scenarios {
  marketing = "\n<input name='utm_source' type='hidden' value='site'/>"
    + "\n<input name='promo' required='required' pattern='[A-Z]\{4}'/>"
  bodies = [
    whole("name=Ann reg=AB1 dob=1980-01-02"),
    whole("promo=x name=Ann reg=AB1 dob=1980-01-02 utm_source=mail"),
    whole("utm_source=site promo= name= reg=AB1 dob=1980-01-02"),
  ]
  stdout = """
    a.txt: complete
      v1.xhtml: fits
      v2.xhtml: fits

    b.txt: complete
      v1.xhtml: fits
      v2.xhtml: fits

    c.txt: customer mistake
      v1.xhtml: fits, with customer mistakes
        "name" (line 2) is required, and was left blank
      v2.xhtml: fits, with customer mistakes
        "name" (line 4) is required, and was left blank

    3 submissions: 2 complete, 1 with customer mistakes

    """
  options = "--ignore utm_source --ignore promo --varies utm_source"
  forms: List<Text> = [details, marketing + details]
  expect_batch(options, forms, bodies, CommandResult { exit_code: 1, stdout })
}

test "--ignore leaves the other fields' order to be judged" with scenarios {
  bodies = [
    whole("name=Ann _ga=GA1.2 dob=1980-01-02 reg=AB1"),
    whole("_ga=GA1.2 reg=AB1 name=Ann dob=1980-01-02"),
  ]
  stdout = """
    a.txt: no version could have sent it
      v1.xhtml: ruled out
        "dob" = "1980-01-02" can't come straight after "name" = "Ann"

    b.txt: no version could have sent it
      v1.xhtml: ruled out
        "reg" = "AB1" can't come first

    2 submissions: 2 that no version could have sent

    """
  expect_batch("--ignore _ga", [details], bodies, CommandResult { exit_code: 1, stdout })
}

test "--ignore doesn't change a cut-off or malformed body's headline" with scenarios {
  bodies = [
    cut_off("name=Ann reg=AB1 dob=1980-01-02 _ga=GA1"),
    whole("_ga=GA1.2 name=Ann =1 reg=AB1 dob=1980-01-02").replace(`; name=""`, ""),
  ]
  stdout = """
    a.txt: cut off inside "_ga"
      v1.xhtml: no conflict in the fields that could be read

    b.txt: malformed: part 3 has no form-data name
      v1.xhtml: no conflict in the fields that could be read

    2 submissions: 1 cut off, 1 malformed

    """
  expect_batch("--ignore _ga", [details], bodies, CommandResult { exit_code: 1, stdout })
}

test "--causes follows from what --ignore leaves" with scenarios {
  bodies = [
    whole("name=Ann reg=AB1 _ga=GA1.2"),
    whole("name=Ann reg=AB1 dob=1980-01-02 _ga=GA1.2"),
    whole("name= reg=AB1 dob=1980-01-02 _ga=GA1.2"),
    whole("name=Ann dob=1980-01-02 _ga=GA1.2"),
  ]
  stdout = """
    Couldn't have been sent:
      "reg" is missing, but is always sent: 1 submission
        v2.xhtml: 1 of 3
        in d.txt

    Customer mistakes:
      "name" is required, and was left blank: 1 submission
        v2.xhtml: 1 of 3
        in c.txt

    4 submissions: 2 complete, 1 with customer mistakes, 1 that no version could have sent

    """
  forms: List<Text> = [name_and_reg, details]
  expect_batch("--causes --ignore _ga", forms, bodies, CommandResult { exit_code: 1, stdout })
}

test "--ignore stops the warning about a pattern, but not the flag on two answers" with scenarios {
  fields = "<input name='promo' pattern='('/>\n<input name='reg' pattern='('/>" + cover
  expected = CommandResult {
    exit_code: 1,
    stdout: """
      a.txt: no version could have sent it
        v1.xhtml: ruled out
          "cover" has more than one answer from its radio group

      1 submission: 1 that no version could have sent

      """,
    stderr: `quote-audit: v1.xhtml: "reg" (line 2): `
      + "its pattern isn't checked, since it's invalid or unsupported\n",
  }

  bodies = [whole("reg=AB1 cover=basic cover=full")]
  expect_batch("--ignore promo --ignore cover", [fields], bodies, expected)
}

test "--ignore lets a hidden default come with one answer, but not with two" with scenarios {
  fields = "<input type='hidden' name='cover'/>{cover}<input name='name'/>"
  bodies = [
    whole("cover= cover=basic name=Ann"),
    whole("cover=basic name=Ann cover=full"),
    whole("name=Ann cover=gold"),
    whole("cover=x cover=y cover=z name=Ann"),
  ]
  stdout = """
    a.txt: complete
      v1.xhtml: fits

    b.txt: no version could have sent it
      v1.xhtml: ruled out
        "cover" has more than one answer from its radio group

    c.txt: complete
      v1.xhtml: fits

    d.txt: no version could have sent it
      v1.xhtml: ruled out
        "cover" has more than one answer from its radio group

    4 submissions: 2 complete, 2 that no version could have sent

    """
  expect_batch("--ignore cover", [fields], bodies, CommandResult { exit_code: 1, stdout })
}
