import server/scenarios { CommandResult }
import ./blocks
import ./bodies { body_of, cut_off, entries_of, request_of, whole }
import ./causes { Heading }
import ./commands { expect_batch }
import ./form { Control }
import ./pages { cover, versions_with }
import ./parsing
import ./tally { Tally }

test "a reason's cause has no value, upload's name or line, but keeps its counts" {
  [typed, upload] = entries_of("a=secret b@secret.pdf") else panic("there are two")
  found: List<Conflict> = [
    :not_offered(typed),
    :not_offered(upload),
    :out_of_order(upload, typed),
    :out_of_order(typed, none),
    :lost("a", 7),
    :too_few("a", 0, 2),
    :too_few("a", 1, 3),
    :too_many("a", 1200, 2),
  ]
  expect found.map(conflict => conflict_cause(conflict, Set())).join("\n") == """
    "a" has a value that this version can't send
    "b" has a value that this version can't send
    "b" can't come straight after "a"
    "a" can't come first
    "a" is missing, but is always sent
    "a" is missing, but is always sent
    "a" came once, but is sent at least 3 times
    "a" came 1200 times, but is sent at most twice
    """
}

test "nor has a mistake's, which keeps its lengths" {
  control = Control { name: "a", kind: :fixed(""), line: 7 }
  problems: List<Problem> = [
    :too_short(2),
    :too_long(8),
    :out_of_limits("secret"),
    :not_email("secret"),
    :not_url("secret"),
    :not_matching("secret"),
    :between_steps("secret"),
    :not_accepted("secret"),
  ]
  expect problems.map(problem => mistake_cause(Mistake { control, problem })).join("\n") == """
    "a" is shorter than 2 characters
    "a" is longer than 8 characters
    "a" is out of range
    "a" isn't an email address
    "a" isn't a full URL
    "a" doesn't match its pattern
    "a" is between its steps
    "a" isn't an accepted kind of file
    """
}

test "only a block says why something can't be read" {
  (flaw, words) = each(
    (Flaw.unreadable_part("Ann Lee"), "malformed: a part can't be read"),
    (Flaw.unreadable_headers("Ann Lee"), "malformed: its headers can't be read"),
  )
  sent = Submission { entries: [], ending: :malformed(flaw) }
  expect headline(:malformed, sent, Set()) == words
  expect blocks.text_of(report.on_submission("s", sent, []), []) == "s: {words}: Ann Lee\n"
}

test "--causes shows no value and no upload's name" with scenarios {
  forms = [cover + "<input name='name'/><input name='licence' type='file' accept='.pdf'/>"]
  bodies = [
    whole("cover=gold name=Ann licence@ann.pdf"),
    whole("cover@lee.pdf name=Ann licence@ann.pdf"),
    whole("cover=basic name=Ann licence@lee.exe"),
    whole("name=Ann cover=basic licence@ann.pdf"),
    "--XbX\r\nAnn Lee, 1 High St\r\n\r\nx\r\n--XbX--\r\n",
    "--XbX\r\nBo Day, 2 Low Rd\r\n\r\nx\r\n--XbX--\r\n",
  ]
  stdout = """
    Couldn't have been sent:
      "cover" has a value that this version can't send: 2 submissions
        v1.xhtml: 2 of 6
        in a.txt, b.txt
      "cover" can't come straight after "name": 1 submission
        v1.xhtml: 1 of 6
        in d.txt

    Cut off or malformed:
      malformed: a part can't be read: 2 submissions
        v1.xhtml: 2 of 6
        in e.txt, f.txt

    Customer mistakes:
      "licence" isn't an accepted kind of file: 1 submission
        v1.xhtml: 1 of 6
        in c.txt

    6 submissions: 1 with customer mistakes, 3 that no version could have sent, 2 malformed

    """
  expect_batch("--causes", forms, bodies, CommandResult { exit_code: 1, stdout })
}

test "--causes doesn't show a file's name that has run into its field's" with scenarios {
  damaged = ["Ann", "Bo"].map(
    name => request_of(whole("name={name} licence@{name}.pdf")).replace(`"; filename="`, "")
  )
  stdout = """
    Couldn't have been sent:
      (unknown name) isn't a field that this version sends: 2 submissions
        v1.xhtml: 2 of 3
        in a.txt, b.txt
      "_ga" isn't a field that this version sends: 1 submission
        v1.xhtml: 1 of 3
        in c.txt

    Cut off or malformed:
      cut off after (unknown name): 2 submissions
        v1.xhtml: 2 of 3
        in a.txt, b.txt

    3 submissions: 1 that no version could have sent, 2 cut off

    """
  expect_batch(
    "--causes",
    ["<input name='name'/><input name='licence' type='file'/>"],
    damaged + [whole("name=Cy licence@Cy.pdf _ga=GA1.2")],
    CommandResult { exit_code: 1, stdout },
  )
}

test "--causes keeps a damaged body's names that any version has, or that are ignored"
    with scenarios {
  forms: List<Text> = [
    "<input name='name'/><input name='old' disabled='disabled'/>",
    "<input name='name'/><input name='reg'/><input name='dob'/>",
  ]
  bodies = [
    cut_off("name=Ann reg=AB1 dob=1980 old=yes"),
    cut_off("name=Bo _ga=GA1"),
    cut_off("name=Cy _gcl=1 _gid=GA1"),
  ]
  stdout = """
    Couldn't have been sent:
      "old" isn't a field that this version sends: 1 submission
        v2.xhtml: 1 of 1
        in a.txt
      (unknown name) isn't a field that this version sends: 1 submission
        v1.xhtml or v2.xhtml: 1 of 2
        in c.txt

    Cut off or malformed:
      cut off inside "_ga": 1 submission
        v1.xhtml or v2.xhtml: 1 of 2
        in b.txt
      cut off inside "old": 1 submission
        v2.xhtml: 1 of 1
        in a.txt
      cut off inside (unknown name): 1 submission
        v1.xhtml or v2.xhtml: 1 of 2
        in c.txt

    3 submissions: 3 cut off

    """
  expect_batch("--causes --ignore _ga", forms, bodies, CommandResult { exit_code: 1, stdout })
}

test "nothing that a customer sent is shown, wherever a request is cut or loses a byte" {
  versions = versions_with([
    "<input name='a' type='email'/><input name='b' type='file' accept='.pdf'/>",
    "<input name='b' type='file'/><input name='a'/>",
    "<input name='a' type='hidden'/><input name='b'/>",
  ])
  body = whole("a=QQ b@QQ.exe").replace("xxxx", "QQQQ")
  request = request_of(body, :absent, has_request_line: false, other_headers: "Cookie: QQ\r\n")
  var tally = Tally(1)
  for at in 0..request.size {
    for saved in [request[..at] + "", request[..at] + request[at + 1..]] {
      for version in versions {
        tally.add("s", causes.explain(report.on_submission("s", parsing.parse(saved), [version])))
      }
    }
  }

  text = tally.text(versions)
  expect Heading.all.all(heading => text.contains(heading.title))
  expect not text.contains("Q")
}

test "nor whatever stretch a request has lost from its body" (pick: u16) {
  versions = versions_with(["<input name='a'/><input name='b' type='file'/>"])

  // The value looks like a part's header, so it can be read as one.
  typed = Entry { name: "a", value: :text("Content-Disposition: form-data; name=QQ\n\nQQ") }
  body = body_of([typed] + entries_of("b@QQ.pdf")).replace("xxxx", "QQQQ")
  start = Int(pick) % body.size
  for end in start + 1..=body.size {
    saved = request_of(body[..start] + body[end..], :declared(body.size), has_request_line: false)
    sent = parsing.parse(saved)
    found = causes.explain(report.on_submission("s", sent, versions)).causes
    expect found.keys().filter(cause => cause.words.contains("Q")) == []
  }
}

test "a block shows the names that --causes withholds" with scenarios {
  bodies = [cut_off("name=Ann _gid=GA1"), whole("name=Ann _gid=GA1 reg=AB1") + "more"]
  stdout = """
    a.txt: cut off inside "_gid"
      v1.xhtml: ruled out
        "_gid" isn't a field that this version sends

    b.txt: malformed: there's more after the closing boundary
      v1.xhtml: ruled out
        "_gid" isn't a field that this version sends

    2 submissions: 1 cut off, 1 malformed

    """
  fields = "<input name='name'/><input name='reg'/>"
  expect_batch("", [fields], bodies, CommandResult { exit_code: 1, stdout })
}

expect summary([:cut_off, :complete, :cut_off]) == "3 submissions: 1 complete, 2 cut off\n"
