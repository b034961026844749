import ./bodies { entries_of }
import ./pages { form_with, radios }
import ./report { Version }
import ./submission { Ending, Submission }

fn explained(short: Str, forms: [Str], ending: Ending = :complete) -> Explanation {
  versions = forms.map(fields => Version { label: "v", form: form_with(fields) })
  explain(report.on_submission("s", Submission { entries: entries_of(short), ending }, versions))
}

fn under(heading: Heading, causes: [Str]) -> Set<Cause> {
  Set.of(causes.map(words => Cause { heading, words }))
}

const optional = "<input name='a'/>"
const required = "<input name='a' required=''/>"

const boxes =
  "<input name='r' type='checkbox' value='1'/><input name='r' type='checkbox' value='2'/>"

test "a complete submission has no cause, and every version that it's complete for is nearest" {
  expect explained("a=", [optional, required, "", optional + boxes])
    == Explanation { nearest: [0, 3], causes: Set() }
}

test "a version that fits beats one that's ruled out, however many mistakes it finds" {
  expect explained("a= a=", [required.repeat(2), optional]) == Explanation {
    nearest: [0],
    causes: under(:mistaken, [`"a" is required, and was left blank`]),
  }
}

test "the fewest lines win, even if they're one cause" {
  expect explained("a= a=", [optional + required, required.repeat(2)]).nearest == [0]
  expect explained("a= b=", [optional, ""]).nearest == [0]
}

test "a tie goes to the version given last" {
  expect explained("", [optional, "<input name='b'/>"]) == Explanation {
    nearest: [1],
    causes: under(:impossible, [`"b" is missing, but is always sent`]),
  }
}

test "unless another finds two answers" {
  expect explained("r=1 r=2", [radios, boxes + optional]) == Explanation {
    nearest: [0],
    causes: under(:impossible, [`"r" has more than one answer from its radio group`]),
  }

  expect explained("r=1 r=2", [radios + optional, boxes + optional]).nearest == [1]
}

test "tied versions are named together if they give the same causes, in any order" {
  (b, c) = ("<input name='b'/>", "<input name='c'/>")
  expect explained("", [optional + b, optional + c, b + optional]).nearest == [0, 2]
}

test "a cut-off body has its headline and its reasons, and never a mistake" {
  headline = under(:damaged, [`cut off after "a"`])
  expect explained("a=", [required, ""], :cut_off) == Explanation { nearest: [0], causes: headline }
  expect explained("a=", ["<input name='a' disabled=''/>"], :cut_off).causes
    == headline.union(under(:impossible, [`"a" was sent, but is disabled`]))
  expect explained("a=", [""], :cut_off).causes
    == under(:damaged, ["cut off after (unknown name)"])
      .union(under(:impossible, ["(unknown name) isn't a field that this version sends"]))
}

test "a damaged body's name is shown just if a control is sent by it, enabled or not" {
  (field, sent_by) = each(
    ("input name='a'", "a"),
    ("input name='a' dirname='b'", "a b"),
    (`input name='a"'`, "a%22"),
    ("input name='a' type='image'", "a.x a.y"),
    ("input name='a' type='reset'", ""),
    ("button name='a' formmethod='get'", "a"),
  )
  fields = "<{field} {each("", "disabled=''")}/><button/>"
  ending = each(Ending.cut_off, :malformed(:data_after_end))
  for name in ["a", "A", "b", "a%22", "a.x", "a.y"] {
    found = explained("{name}= {name}=", [fields, ""], ending).causes
    is_known = sent_by.words().has(name)
    expect found.any(cause => cause.words.contains("\"{name}\"")) == is_known
    expect found.any(cause => cause.words.contains("(unknown name)")) != is_known
  }
}

test "unknown names are one cause, but each is a line when the nearest version is chosen" {
  found = explained("b= c= a=", [optional, ""], :malformed(:data_after_end))
  expect found.nearest == [0]
  expect found.causes.count(cause => cause.heading is :impossible) == 1
}

test "a name that says \"can't be read\" is kept whole" {
  var entries = entries_of("a=1")
  entries[0].name = "can't be read: a"
  versions = [Version { label: "v", form: form_with(`<input name="can't be read: a"/>`) }]
  expect explain(
    report.on_submission("s", Submission { entries, ending: :cut_off }, versions)
  ).causes == under(:damaged, [`cut off after "can't be read: a"`])
}
