// Tests of the command's options, files and exit codes. They run the real main on a simulated
// machine, as do some tests of each other subject.
import server/scenarios { CommandResult, run_command, write_file }
import ./bodies { whole }
import ./commands { with_tool }
import ./pages { page_with }

fn refusal(message: Str) -> CommandResult {
  CommandResult { exit_code: 2, stderr: "quote-audit: {message}\n" }
}

test "it reports the version that fits, and the field that rules out the other" with scenarios {
  with_tool(() => {
    expect run_command("--form v1 --form v2 good") == CommandResult {
      stdout: """
        good: complete
          v1: fits
          v2: ruled out
            "photo" is missing, but is always sent

        1 submission: 1 complete

        """,
    }
  })
}

test "customer mistakes are kept apart from bodies that the form can't have sent" with scenarios {
  with_tool(() => {
    write_file("blank", whole("name="))
    write_file("extra", whole("name=Ann age=4"))
    write_file("short", whole("name=Ann").trim_suffix("n\r\n--frontier--\r\n"))
    write_file("plain", "name=Ann")
    expect run_command("-f v1 blank extra short plain") == CommandResult {
      exit_code: 1,
      stdout: """
        blank: customer mistake
          v1: fits, with customer mistakes
            "name" (line 1) is required, and was left blank

        extra: no version could have sent it
          v1: ruled out
            "age" isn't a field that this version sends

        short: cut off inside "name"
          v1: no conflict in the fields that could be read

        plain: malformed: it isn't multipart/form-data with a boundary
          v1: no conflict in the fields that could be read

        4 submissions: 1 with customer mistakes, 1 that no version could have sent, 1 cut off, 1 malformed

        """,
    }

    for name in ["blank", "extra", "short", "plain"] {
      expect run_command("-f v1 {name} good").exit_code == 1
    }
  })
}

test "--varies and --form-id" with scenarios {
  with_tool(() => {
    quote = page_with("<input type='hidden' name='token' value='1'/>")
    write_file("two", "<p>{quote.replace("<form", "<form id='q'")}{page_with("")}</p>")
    write_file("sent", whole("token=2"))
    expect run_command("-f two sent")
      == refusal("two: has several forms. Choose one with --form-id")
    expect run_command("-f two --form-id q sent").exit_code == 1
    expect run_command("-f two --form-id q --varies token sent").exit_code == 0
  })
}

test "a field that varies still has to be sent, and other hidden fields don't vary" with scenarios {
  with_tool(() => {
    claim_form = page_with("<input name='claim'/>")
    quote_form = page_with(
      "<input type='hidden' name='csrf' value='1'/><input type='hidden' name='product' value='car'/>"
    )
    write_file("f", "<body>{claim_form}{quote_form.replace("<form", "<form id='quote'")}</body>")
    write_file("a", whole("csrf=9f product=car"))
    write_file("b", whole("csrf=9f product=van"))
    write_file("c", whole("product=car"))
    expect run_command("--form-id quote --varies csrf --form f a b c") == CommandResult {
      exit_code: 1,
      stdout: """
        a: complete
          f: fits

        b: no version could have sent it
          f: ruled out
            "product" = "van" isn't a value that this version can send

        c: no version could have sent it
          f: ruled out
            "csrf" is missing, but is always sent

        3 submissions: 1 complete, 2 that no version could have sent

        """,
    }
  })
}

test "a form that can't be read stops the audit" with scenarios {
  with_tool(() => {
    write_file("broken", "<form>\n<input></form>")
    expect run_command("-f v1 -f absent good") == refusal("absent: no such file or folder")
    expect run_command("-f broken good") == refusal(
      "broken: can't be read as XHTML: XML syntax error on line 2: element <input> closed by </form>"
    )
    expect run_command(each("good", "-f v1")).exit_code == 2
  })
}

test "a submission that can't be read doesn't" with scenarios {
  with_tool(() => {
    write_file("zipped", "Content-Encoding: gzip\n\n")
    expect run_command("-f v1 absent zipped good") == CommandResult {
      exit_code: 2,
      stdout: "good: complete\n  v1: fits\n\n1 submission: 1 complete\n",
      stderr: "quote-audit: absent: no such file or folder\n"
        + "quote-audit: zipped: the body is chunked or compressed. Save it decoded\n",
    }
  })
}

table Saved | exit_code: u8 | headline: Str {
  good      | 0             | "complete"
  blank     | 1             | "customer mistake"
  extra     | 1             | "no version could have sent it"
  short     | 1             | "cut off after \"name\""
  long      | 1             | "malformed: there's more after the closing boundary"
  absent    | 2             | ""
}

test "the exit code is the worst submission's, whatever order they're in" with scenarios {
  saved = [each(Saved.all), each(Saved.all)]
  with_tool(() => {
    good = whole("name=Ann")
    write_file("blank", whole("name="))
    write_file("extra", whole("name=Ann age=4"))
    write_file("short", good.trim_suffix("--\r\n"))
    write_file("long", good + "more")

    run = run_command("-f v2 -f v1 {saved[0]} {saved[1]}")
    expect run.exit_code == max(saved[0].exit_code, saved[1].exit_code)
    for file in saved {
      expect file == :absent or run.stdout.lines().has("{file}: {file.headline}")
    }
  })
}

test "an invalid pattern blames nobody, and is warned about once for each control" with scenarios {
  with_tool(() => {
    write_file("f", page_with("\n<input name='surname' pattern='[a-z-]+'/>"))
    write_file("g", page_with("<input name='surname' pattern='[a-z-]+'/>\n".repeat(2)))
    write_file("s", whole("surname=O'Neill"))
    warnings = [("f", 2), ("g", 1), ("g", 2)].map(((form, line)) => {
      "quote-audit: {form}: \"surname\" (line {line}): "
        + "its pattern isn't checked, since it's invalid or unsupported\n"
    })

    expect run_command("-f f s") == CommandResult {
      stdout: "s: complete\n  f: fits\n\n1 submission: 1 complete\n",
      stderr: warnings[0],
    }

    expect run_command("-f f -f g -f f s s").stderr == warnings.join("")
  })
}

test "--causes changes neither standard error nor the exit code" with scenarios {
  saved = "{each("absent", "zipped", "good", "blank")} {each("absent", "good")}"
  with_tool(() => {
    write_file("f", page_with("<input name='name' required='' pattern='('/>"))
    write_file("zipped", "Content-Encoding: gzip\n\n")
    write_file("blank", whole("name="))
    plain = run_command("-f f {saved}")
    counted = run_command("--causes -f f {saved}")
    expect (counted.exit_code, counted.stderr) == (plain.exit_code, plain.stderr)
    expect counted.stdout.lines().last() == plain.stdout.lines().last()
  })
}

test "--examples names the first submissions, and none that can't be read" with scenarios {
  (number, named) = each(
    ("1", "c.txt, and 3 more"),
    ("03", "c.txt, a.txt, b.txt, and 1 more"),
    ("4", "c.txt, a.txt, b.txt, d.txt"),
    ("99999999999999999999", "c.txt, a.txt, b.txt, d.txt"),
  )
  with_tool(() => {
    write_file("v2.xhtml", page_with("<input name='name'/><input name='registration'/>"))
    write_file("v1.xhtml", page_with("<input name='name'/><input name='reg'/>"))
    for name in ["a.txt", "b.txt", "c.txt", "d.txt"] { write_file(name, whole("name=Ann")) }
    files = "--form v2.xhtml --form v1.xhtml c.txt a.txt b.txt gone.txt d.txt"
    expect run_command("--causes --examples {number} {files}") == CommandResult {
      exit_code: 2,
      stdout: """
        Couldn't have been sent:
          "reg" is missing, but is always sent: 4 submissions
            v1.xhtml: 4 of 4
            in {named}

        4 submissions: 4 that no version could have sent

        """,
      stderr: "quote-audit: gone.txt: no such file or folder\n",
    }
  })
}

test "--examples needs --causes, and a whole number from 1 up" with scenarios {
  options = each(
    "--examples 3",
    "--causes --examples 0",
    "--causes --examples 00",
    "--causes --examples -1",
    "--causes --examples 1.5",
    "--causes --examples 1e3",
    "--causes --examples all",
    "--causes --examples=",
  )
  with_tool(() => {
    run = run_command("{options} -f v1 good")
    expect run.exit_code == 2 and run.stdout == "" and run.stderr.contains("--examples")
  })
}
