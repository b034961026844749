import ./batches
import ./blocks
import ./bodies { body_of, entries_of }
import ./browser { Item, pick_body }
import ./form { Form }
import ./pages { form_with }
import ./parsing

fn versions_named(labels: [Str]) -> List<Version> {
  labels.map(label => Version { label, form: Form { controls: [] } })
}

fn Tally.add_many(edit self, times: Int, take nearest: Nearest, found: [Cause]) {
  for at in 0..times {
    @add("s{at + 1}", Explanation { nearest, causes: Set.of(found) })
  }
}

fn reason(words: Str) -> Cause { Cause { heading: :impossible, words } }

test "complete submissions give no section" {
  var tally = Tally(3)
  tally.add_many(2, [0], [])
  expect tally.text(versions_named(["v"])) == ""
}

test "headings keep their order, and causes go by most submissions and then by bytes" {
  var tally = Tally(3)
  tally.add_many(3, [0], [Cause { heading: :mistaken, words: "blank" }])
  tally.add_many(1, [0], [Cause { heading: :damaged, words: "cut" }, reason("é"), reason("a")])
  tally.add_many(1, [0], [reason("Z")])
  tally.add_many(2, [0], [reason("z")])
  expect tally.text(versions_named(["v"])).lines().filter(line => not line.starts_with("    ")) == [
    "Couldn't have been sent:",
    "  z: 2 submissions",
    "  Z: 1 submission",
    "  a: 1 submission",
    "  é: 1 submission",
    "",
    "Cut off or malformed:",
    "  cut: 1 submission",
    "",
    "Customer mistakes:",
    "  blank: 3 submissions",
    "",
  ]
}

test "so do the versions under a cause, whose numbers have commas" {
  var tally = Tally(3)
  tally.add_many(1, [0], [reason("lost")])
  tally.add_many(1, [1, 2], [reason("lost")])
  tally.add_many(1, [1], [reason("lost")])
  tally.add_many(1200, [2], [reason("lost")])
  tally.add_many(300, [2], [])
  tally.add_many(5, [0, 1], [])
  expect tally.text(versions_named(["v2", "v10", "v3"])) == """
    Couldn't have been sent:
      lost: 1,203 submissions
        v3: 1,200 of 1,500
        v10: 1 of 1
        v10 or v3: 1 of 1
        v2: 1 of 1
        in s1, s1, s1, and 1,200 more


    """
}

test "a version that's named like a list of two is counted apart from them" {
  var tally = Tally(3)
  tally.add_many(2, [0, 1], [reason("lost")])
  tally.add_many(1, [2], [reason("lost")])
  expect tally.text(versions_named(["a", "b", "a or b"])).lines()[2..5]
    == ["    a or b: 2 of 2", "    a or b: 1 of 1", "    in s1, s2, s1"]
}

type Items = List<Item> where it.size <= 3

// The versions share their first items, as real ones do, so that ties are common.
type Edits = List<Items> where 1 <= it.size <= 4

type Harm = nothing | cut(at: u16) | swap_ends | add_two_answers | spoil_header | cut_in_extras

// A customer's visit to one of the versions, and what became of the body.
type Sent { version: u8, visit: u16, harm: Harm }

type Batch = List<Sent> where it.size <= 12

fn Sent.saved(self, forms: [List<Item>]) -> List<u8> {
  var entries = entries_of(pick_body(forms[Int(@version) % forms.size], 1, @visit))
  if @harm is :swap_ends and entries.size > 1 { entries.swap(0, entries.size - 1) }
  if @harm is :add_two_answers { entries.append(entries_of("a=1 a=2")) }
  if @harm is :cut_in_extras { entries.append(entries_of("b=1 y=1 z=1")) }
  body = body_of(entries)
  match @harm {
    :cut(at) => copy body.bytes[..Int(at) % body.size]
    :cut_in_extras => copy body.trim_suffix("\r\n--frontier--\r\n").bytes
    :spoil_header => body.replace(`Content-Disposition: form-data; name="b"`, "b").into_bytes()
    :nothing | :swap_ends | :add_two_answers => body.into_bytes()
  }
}

test "the causes are what a model makes of the blocks" (start: Items, edits: Edits, batch: Batch) {
  forms = edits.map(items => start + items)
  versions = List.filled_by(forms.size, at => Version {
    label: "v{9 - at}",
    form: form_with(browser.markup_of(forms[at])),
  })

  var tally = Tally(2), printed = List<Text>()
  for at, sent in batch {
    found = report.on_submission("s{at}", parsing.parse(sent.saved(forms)), versions)
    tally.add(found.label, causes.explain(found))
    printed.push(blocks.text_of(found, versions))
  }

  known = forms.flat_map(items => items.flat_map(item => item.names()))
  expect tally.text(versions) == batches.sections_from(printed, known, 2)
}
