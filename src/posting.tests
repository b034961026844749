// Tests of how a form is posted, and of the urlencoded requests that one without its enctype sends.
import server/scenarios { CommandResult, run_command, write_file }
import ./audit { Verdict }
import ./blocks
import ./bodies { request_of, whole }
import ./commands { expect_batch, with_tool }
import ./ignoring
import ./markup
import ./page
import ./pages { form_with, page_with }
import ./parsing
import ./report { Version }

const urlencoded = "application/x-www-form-urlencoded"

// How the HTML standard reads each spelling. One that it doesn't know is the default.
table Method | text: Str | is_post: Bool {
  post       | "post"    | true
  capitals   | "POST"    | true
  get        | "get"     | false
  dialog     | "dialog"  | false
  empty      | ""        | false
}

table Enctype | text: Str                           | is_urlencoded: Bool {
  urlencoded  | "application/x-www-form-urlencoded" | true
  multipart   | "Multipart/Form-Data"               | false
  plain       | "TEXT/plain"                        | false
  misspelled  | "multipart/formdata"                | true
  empty       | ""                                  | true
}

type Posting { method: Method?, enctype: Enctype? }
type Button { posting: Posting, is_disabled: Bool }
type Buttons = List<Button> where it.size <= 3

fn Posting.attributes(self, prefix: Str) -> Text {
  (@method.map(method => " {prefix}method='{method.text}'") else "")
    + (@enctype.map(enctype => " {prefix}enctype='{enctype.text}'") else "")
}

fn can_post_urlencoded(own: Posting, buttons: [Button]) -> Bool {
  clicks = buttons.filter(button => not button.is_disabled).map(button => button.posting)
  (if clicks.is_empty() { [own] } else { clicks }).any(click => {
    (click.method else own.method else Method.get).is_post
      and (click.enctype else own.enctype else Enctype.urlencoded).is_urlencoded
  })
}

fn version_of(source: Str, ignored: [Text] = []) -> Version {
  form = markup.form_of(page.find_form(source, none))
  Version { label: "v", form: ignoring.form_without(form, ignored) }
}

fn verdict_on(saved: Str, source: Str) -> Verdict {
  report.on_submission("s", parsing.parse(saved), [version_of(source)]).verdicts[0]
}

test "a button can change whether the form sends multipart" {
  expect not version_of("<form method='post'/>").form.sends_multipart
  expect not form_with("<button formmethod='get'/>").sends_multipart
  expect form_with("<button name='a' formmethod='get'/><button name='b'/>").controls
      .flat_map(control => control.names())
    == ["b"]

  button = "<button formmethod='post' formenctype='multipart/form-data'/>"
  expect version_of("<form>{button}</form>").form.sends_multipart
}

test "a multipart body has one click, from a button that posts multipart" with scenarios {
  fields = """

    <input name='name'/>
    <button name='go' value='1'/>
    <input type='image' name='map'/>
    <button name='back' formmethod='get'/>
    """
  bodies = [
    whole("name=Ann map.x=3 map.y=4"),
    whole("name=Ann go=1 map.x=3 map.y=4"),
    whole("name=Ann map.x=3"),
    whole("name=Ann back="),
  ]
  stdout = """
    a.txt: complete
      v1.xhtml: fits

    b.txt: no version could have sent it
      v1.xhtml: ruled out
        "go" and "map.x" are submit buttons, and only one is sent

    c.txt: no version could have sent it
      v1.xhtml: ruled out
        "map.y" (line 4) is missing, but is always sent

    d.txt: no version could have sent it
      v1.xhtml: ruled out
        "back" isn't a field that this version sends
        the submit button is missing: "go" or "map.x"

    4 submissions: 1 complete, 3 that no version could have sent

    """
  expect_batch("", [fields], bodies, CommandResult { exit_code: 1, stdout })
}

test "if no button posts multipart, that's the only reason given against a click" {
  form = form_with("<button name='a' formmethod='get'/>")
  sent = parsing.parse(request_of(whole(each("", "a="))))
  expect ignoring.judge(form, sent) == :ruled_out([:never_posts_multipart])
}

test "a urlencoded request rules out just the versions that can't post one" (
  own: Posting,
  buttons: Buttons,
  ignores_buttons: Bool,
) {
  fields = buttons.map(button => {
    disabled = if button.is_disabled { " disabled=''" } else { "" }
    "<button name='go'{button.posting.attributes("form")}{disabled}/>"
  })

  version = version_of(
    "<form{own.attributes("")}><input name='a'/>{fields.join("")}</form>",
    if ignores_buttons { ["go"] } else { [] },
  )
  sent = parsing.parse(request_of("stranger=1", :absent, urlencoded, has_request_line: false))
  found = report.on_submission("s", sent, [version])
  if can_post_urlencoded(own, buttons) {
    expect found.verdicts == [:possible]
  } else {
    expect blocks.text_of(found, [version]).lines()[1..]
      == ["  v: ruled out", "    the form isn't posted as application/x-www-form-urlencoded"]
  }
}

test "so it does however its type is spelled, and whatever else is wrong with it" {
  start = "POST /q HTTP/1.1\r\n{each("", "Content-Length: many\r\n", "no colon\r\n")}" + each(
    "Content-Type: application/x-www-form-urlencoded",
    "content-type:APPLICATION/X-WWW-FORM-URLENCODED ",
    "Content-Type:\r\n\tapplication/x-www-form-urlencoded",
  )
  request = start + each("", " ; charset=UTF-8", "; a=1; a=2; b", "; boundary=b") + "\r\n\r\na=1"
  for size in start.size..=request.size {
    expect verdict_on(request[..size], "<form method='post'/>") == :possible
    expect verdict_on(request[..size], page_with("")) is :ruled_out(_)
  }
}

test "no other request is taken for a urlencoded one" {
  saved = each(
    "a=1&b=2",
    "Content-Type: text/plain\r\n\r\n",
    "Content-Type: application/x-www-form-urlencoded-2\r\n\r\n",
    "Content-Type: text/plain; a=\"application/x-www-form-urlencoded\"\r\n\r\n",
    "X-Content-Type: application/x-www-form-urlencoded\r\n\r\n",
    "Host: h\r\n\r\nContent-Type: application/x-www-form-urlencoded\r\n\r\n",
  )
  expect verdict_on(saved, page_with("")) == :possible
  expect verdict_on(saved, "<form method='post'/>") == :ruled_out([:never_posts_multipart])
}

// v2 has lost its enctype, v3 can be posted either way, and v4 isn't posted at all.
fn with_encodings(scene: fn()) {
  with_tool(() => {
    fields = "<input name='name'/><input name='licence' type='file'/>"
    write_file("v1", page_with(fields))
    write_file("v2", "<form method='post'>{fields}</form>")
    write_file("v3", page_with(fields + "<button/><button formenctype='{urlencoded}'/>"))
    write_file("v4", "<form method='get'>{fields}</form>")
    write_file("a", request_of("name=Ann&licence=l.pdf", content_type: urlencoded))
    write_file(
      "b",
      request_of(
        "name=Bo&licence=m.pdf",
        content_type: "Application/X-WWW-Form-Urlencoded; charset=UTF-8",
      ),
    )
    write_file("c", request_of(whole("name=Cy licence@l.pdf")))
    scene()
  })
}

test "a block says which encoding a version isn't posted in" with scenarios {
  with_encodings(() => {
    expect run_command("-f v1 -f v2 -f v3 -f v4 a c") == CommandResult {
      exit_code: 1,
      stdout: """
        a: malformed: it isn't multipart/form-data with a boundary
          v1: ruled out
            the form isn't posted as application/x-www-form-urlencoded
          v2: no conflict in the fields that could be read
          v3: no conflict in the fields that could be read
          v4: ruled out
            the form isn't posted as application/x-www-form-urlencoded

        c: complete
          v1: fits
          v2: ruled out
            the form isn't posted as multipart/form-data
          v3: fits
          v4: ruled out
            the form isn't posted as multipart/form-data

        2 submissions: 1 complete, 1 malformed

        """,
    }
  })
}

test "a request that's cut off in its headers may be urlencoded, and plain text isn't"
    with scenarios {
  with_encodings(() => {
    write_file("a", request_of("", content_type: urlencoded).cut_text("ngth").0)
    write_file("b", request_of("name=Ann\r\nreg=AB1\r\n", :absent, "text/plain"))
    expect run_command("-f v1 -f v2 a b") == CommandResult {
      exit_code: 1,
      stdout: """
        a: cut off before its first field
          v1: ruled out
            the form isn't posted as application/x-www-form-urlencoded
          v2: no conflict in the fields that could be read

        b: malformed: it isn't multipart/form-data with a boundary
          v1: no conflict in the fields that could be read
          v2: ruled out
            the form isn't posted as multipart/form-data

        2 submissions: 1 cut off, 1 malformed

        """,
    }
  })
}

test "--causes counts a urlencoded request under the version that lost its enctype" with scenarios {
  with_encodings(() => {
    expect run_command("--causes -f v1 -f v2 a b c") == CommandResult {
      exit_code: 1,
      stdout: """
        Cut off or malformed:
          malformed: it isn't multipart/form-data with a boundary: 2 submissions
            v2: 2 of 2
            in a, b

        3 submissions: 1 complete, 2 malformed

        """,
    }
  })
}
