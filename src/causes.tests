import server/scenarios { CommandResult }
import ./bodies { cut_off, entries_of, whole }
import ./commands { expect_batch }
import ./pages { cover, radios, versions_with }
import ./submission { Ending, Submission }

fn explained(short: Str, forms: [Str], ending: Ending = :whole) -> Explanation {
  explain(report.report_on(short, forms, ending))
}

fn under(heading: Heading, causes: [Str]) -> Set<Cause> {
  Set.of(causes.map(words => Cause { heading, words }))
}

const optional = "<input name='a'/>"
const required = "<input name='a' required=''/>"

const boxes =
  "<input name='r' type='checkbox' value='1'/><input name='r' type='checkbox' value='2'/>"

test "a complete submission has no cause, and every version that it's complete for is nearest" {
  expect explained("a=", [optional, required, "", optional + boxes])
    == Explanation { nearest: [0, 3], causes: Set() }
}

test "a version that fits beats one that's ruled out, however many mistakes it finds" {
  expect explained("a= a=", [required.repeat(2), optional]) == Explanation {
    nearest: [0],
    causes: under(:mistaken, [`"a" is required, and was left blank`]),
  }
}

test "the fewest lines win, even if they're one cause" {
  expect explained("a= a=", [optional + required, required.repeat(2)]).nearest == [0]
  expect explained("a= b=", [optional, ""]).nearest == [0]
}

test "a tie goes to the version given last" {
  expect explained("", [optional, "<input name='b'/>"]) == Explanation {
    nearest: [1],
    causes: under(:impossible, [`"b" is missing, but is always sent`]),
  }
}

test "unless another finds two answers" {
  expect explained("r=1 r=2", [radios, boxes + optional]) == Explanation {
    nearest: [0],
    causes: under(:impossible, [`"r" has more than one answer from its radio group`]),
  }

  expect explained("r=1 r=2", [radios + optional, boxes + optional]).nearest == [1]
}

test "tied versions are named together if they give the same causes, in any order" {
  (b, c) = ("<input name='b'/>", "<input name='c'/>")
  expect explained("", [optional + b, optional + c, b + optional]).nearest == [0, 2]
}

test "a cut-off body has its headline and its reasons, and never a mistake" {
  headline = under(:damaged, [`cut off after "a"`])
  expect explained("a=", [required, ""], :cut_off) == Explanation { nearest: [0], causes: headline }
  expect explained("a=", ["<input name='a' disabled=''/>"], :cut_off).causes
    == headline.union(under(:impossible, [`"a" was sent, but is disabled`]))
  expect explained("a=", [""], :cut_off).causes
    == under(:damaged, ["cut off after (unknown name)"])
      .union(under(:impossible, ["(unknown name) isn't a field that this version sends"]))
}

test "a damaged body's name is shown just if a control is sent by it, enabled or not" {
  (field, sent_by) = each(
    ("input name='a'", "a"),
    ("input name='a' dirname='b'", "a b"),
    (`input name='a"'`, "a%22"),
    ("input name='a' type='image'", "a.x a.y"),
    ("input name='a' type='reset'", ""),
    ("button name='a' formmethod='get'", "a"),
  )
  fields = "<{field} {each("", "disabled=''")}/><button/>"
  ending = each(Ending.cut_off, :malformed(:data_after_end))
  for name in ["a", "A", "b", "a%22", "a.x", "a.y"] {
    found = explained("{name}= {name}=", [fields, ""], ending).causes
    is_known = sent_by.words().has(name)
    expect found.any(cause => cause.words.contains("\"{name}\"")) == is_known
    expect found.any(cause => cause.words.contains("(unknown name)")) != is_known
  }
}

test "unknown names are one cause, but each is a line when the nearest version is chosen" {
  found = explained("b= c= a=", [optional, ""], :malformed(:data_after_end))
  expect found.nearest == [0]
  expect found.causes.count(cause => cause.heading is :impossible) == 1
}

test "a name that says \"can't be read\" is kept whole" {
  var entries = entries_of("a=1")
  entries[0].name = "can't be read: a"
  versions = versions_with([`<input name="can't be read: a"/>`])
  expect explain(
    report.on_submission("s", Submission { entries, ending: :cut_off }, versions)
  ).causes == under(:damaged, [`cut off after "can't be read: a"`])
}

test "--causes counts each submission against its nearest version only" with scenarios {
  start = "<input name='postcode' pattern='[0-9]\{5}'/><input name='dob'/>"
  forms = [start + "<input name='reg'/>", start + "<input name='registration'/>"]
  bodies = [
    whole("postcode=12345 registration=AB1"),
    whole("postcode=12345 reg=AB1"),
    whole("postcode=12345 dob=1980-01-02 reg=AB1"),
    whole("postcode=12345 registration=AB1"),
    whole("postcode=12345 registration=AB1"),
    whole("postcode=123 dob=1980-01-02 registration=AB1"),
    whole("postcode=12345 dob=1980-01-02 registration=AB1"),
  ]
  stdout = """
    Couldn't have been sent:
      "dob" is missing, but is always sent: 4 submissions
        v2.xhtml: 3 of 5
        v1.xhtml: 1 of 2
        in a.txt, b.txt, d.txt, and 1 more

    Customer mistakes:
      "postcode" doesn't match its pattern: 1 submission
        v2.xhtml: 1 of 5
        in f.txt

    7 submissions: 2 complete, 1 with customer mistakes, 4 that no version could have sent

    """
  expect_batch("--causes", forms, bodies, CommandResult { exit_code: 1, stdout })
}

test "--causes names tied versions together, and counts a repeated cause once" with scenarios {
  drivers = "<input name='driver' required=''/>\n".repeat(2)
  forms = [
    drivers + "<input name='age' type='number' min='17'/>",
    "<p/>\n{drivers}<input name='age' type='number' min='21'/>",
    "<input name='driver'/><input name='age' type='number' min='17'/>",
  ]
  bodies = [
    whole("driver= driver= age=30"),
    whole("driver=Ann driver= age=18"),
    whole("driver=Ann driver=Bo age=16"),
    whole("driver=Ann driver=Bo age=18"),
    whole("driver=Ann driver=Bo age=40"),
    whole("driver= driver=Bo age=9"),
  ]
  stdout = """
    Customer mistakes:
      "driver" is required, and was left blank: 3 submissions
        v1.xhtml or v2.xhtml: 2 of 4
        v1.xhtml: 1 of 2
        in a.txt, b.txt, f.txt
      "age" is out of range: 2 submissions
        v1.xhtml or v2.xhtml: 2 of 4
        in c.txt, f.txt

    6 submissions: 2 complete, 4 with customer mistakes

    """
  expect_batch("--causes", forms, bodies, CommandResult { exit_code: 1, stdout })
}

test "--causes gives a tie to the version that finds two answers" with scenarios {
  forms = [
    cover + "<input name='reg'/>",
    cover.replace("radio", "checkbox") + "<input name='reg'/><input name='dob'/>",
  ]
  bodies = [
    whole("cover=basic cover=full reg=AB1"),
    whole("cover=basic cover=full reg=AB1 dob=1980-01-02"),
    whole("cover=basic cover=full dob=1980-01-02"),
    whole("cover=basic reg=AB1 reg=AB1"),
  ]
  stdout = """
    Couldn't have been sent:
      "cover" has more than one answer from its radio group: 1 submission
        v1.xhtml: 1 of 2
        in a.txt
      "reg" came twice, but is sent at most once: 1 submission
        v1.xhtml: 1 of 2
        in d.txt
      "reg" is missing, but is always sent: 1 submission
        v2.xhtml: 1 of 2
        in c.txt

    4 submissions: 1 complete, 3 that no version could have sent

    """
  expect_batch("--causes", forms, bodies, CommandResult { exit_code: 1, stdout })
}

test "--causes gives a cut-off body's headline and reasons, and blames nobody" with scenarios {
  first =
    cover + "<input name='extra' type='checkbox' value='legal'/><input name='name' required=''/>"
  forms = [first, first + "<input name='licence' type='file'/><input name='notes'/>"]
  bodies = [
    cut_off("cover=basic name= licence@ann.pdf"),
    cut_off("cover=basic cover=full name=Ann licence@ann.pdf"),
    cut_off("cover=basic name=Anna"),
    whole("cover=full name=Bo licence@ann.pdf notes="),
  ]
  stdout = """
    Couldn't have been sent:
      "cover" has more than one answer from its radio group: 1 submission
        v2.xhtml: 1 of 3
        in b.txt

    Cut off or malformed:
      cut off inside "licence": 2 submissions
        v2.xhtml: 2 of 3
        in a.txt, b.txt
      cut off inside "name": 1 submission
        v1.xhtml or v2.xhtml: 1 of 1
        in c.txt

    4 submissions: 1 complete, 3 cut off

    """
  expect_batch("--causes", forms, bodies, CommandResult { exit_code: 1, stdout })
}

test "--causes prints just the summary if all are complete" with scenarios {
  first = "<input name='name'/><input name='extra' type='checkbox' value='legal'/>"
  expect_batch(
    "--causes",
    [first, first + "<input name='dob'/>"],
    [whole("name=Ann"), whole("name=Ann extra=legal dob=1980-01-02")],
    CommandResult { stdout: "2 submissions: 2 complete\n" },
  )
}
