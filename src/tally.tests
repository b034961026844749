import ./form { Form }

fn versions_named(labels: [Str]) -> List<Version> {
  labels.map(label => Version { label, form: Form { controls: [] } })
}

fn Tally.add_many(edit self, times: Int, take nearest: Nearest, found: [Cause]) {
  for at in 0..times {
    @add("s{at + 1}", Explanation { nearest, causes: Set.of(found) })
  }
}

fn reason(words: Str) -> Cause { Cause { heading: :impossible, words } }

test "complete submissions give no section" {
  var tally = Tally(3)
  tally.add_many(2, [0], [])
  expect tally.text(versions_named(["v"])) == ""
}

test "headings keep their order, and causes go by most submissions and then by bytes" {
  var tally = Tally(3)
  tally.add_many(3, [0], [Cause { heading: :mistaken, words: "blank" }])
  tally.add_many(1, [0], [Cause { heading: :damaged, words: "cut" }, reason("é"), reason("a")])
  tally.add_many(1, [0], [reason("Z")])
  tally.add_many(2, [0], [reason("z")])
  expect tally.text(versions_named(["v"])).lines().filter(line => not line.starts_with("    ")) == [
    "Couldn't have been sent:",
    "  z: 2 submissions",
    "  Z: 1 submission",
    "  a: 1 submission",
    "  é: 1 submission",
    "",
    "Cut off or malformed:",
    "  cut: 1 submission",
    "",
    "Customer mistakes:",
    "  blank: 3 submissions",
    "",
  ]
}

test "so do the versions under a cause, whose numbers have commas" {
  var tally = Tally(3)
  tally.add_many(1, [0], [reason("lost")])
  tally.add_many(1, [1, 2], [reason("lost")])
  tally.add_many(1, [1], [reason("lost")])
  tally.add_many(1200, [2], [reason("lost")])
  tally.add_many(300, [2], [])
  tally.add_many(5, [0, 1], [])
  expect tally.text(versions_named(["v2", "v10", "v3"])) == """
    Couldn't have been sent:
      lost: 1,203 submissions
        v3: 1,200 of 1,500
        v10: 1 of 1
        v10 or v3: 1 of 1
        v2: 1 of 1
        in s1, s1, s1, and 1,200 more


    """
}

test "a version that's named like a list of two is counted apart from them" {
  var tally = Tally(3)
  tally.add_many(2, [0, 1], [reason("lost")])
  tally.add_many(1, [2], [reason("lost")])
  expect tally.text(versions_named(["a", "b", "a or b"])).lines()[2..5]
    == ["    a or b: 2 of 2", "    a or b: 1 of 1", "    in s1, s2, s1"]
}
