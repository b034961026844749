# Quote form submission audit

This command helps an insurer's developers learn why some online quote requests arrive with fields missing. You give it each version of the quote form, and some submissions that you've saved. For each submission, it says which versions could have sent it, and which fields rule out the others. It keeps a customer's mistake, such as a required field left blank, apart from a body that the form couldn't have sent.

It's written in Stet. Go's `encoding/xml` and `mime/multipart` read the files, in a sandbox.

## Auditing submissions
Building needs Stet, Go and a C compiler. From the top of this project, build the command, and audit one of the demo's submissions against two versions of its form:

    stet build
    tmp/main --form demo/v1.xhtml --form demo/v2.xhtml demo/no-cover.txt

```
demo/no-cover.txt: customer mistake
  demo/v1.xhtml: fits, with customer mistakes
    "cover" (line 11) is required, and wasn't answered
  demo/v2.xhtml: ruled out
    "driver" came once, but is sent at least twice
    "licence" is missing, but is always sent

1 submission: 1 with customer mistakes
```

Each submission gets a *block* like this one. Here the customer had the first version, and chose no cover. The second version always sends two drivers and a licence, so it can't have sent this body. Pass `demo/*.txt` to see other outcomes.

A form is an XHTML page in UTF-8. A submission is a file with either a bare multipart body or an HTTP request, headers and all. A body is *whole* if it's all there and well-formed, whatever its fields are. A block's headline gives one of five outcomes:

| Outcome | What it means |
|-|-|
| complete | The body is whole, and fits some version with no mistakes. |
| customer mistake | The body is whole and fits some version, but each version that fits finds a mistake. |
| no version could have sent it | The body is whole, but every version is ruled out. |
| cut off | The submission stops before its end. |
| malformed | The submission is damaged in another way, or isn't multipart. |

The command exits with 0 if every submission is complete, 1 if any isn't, 2 for a file that can't be read or a wrong option, and 3 if the report can't be written.

## Counting causes across a batch
With many submissions, add `--causes` to count what went wrong, in place of printing each block:

    tmp/main --causes --form demo/v1.xhtml --form demo/v2.xhtml demo/*.txt

```
Couldn't have been sent:
  "cover" has more than one answer from its radio group: 1 submission
    demo/v1.xhtml: 1 of 2
    in demo/two-covers.txt

Cut off or malformed:
  cut off inside "licence": 1 submission
    demo/v2.xhtml: 1 of 2
    in demo/cut-off.txt

Customer mistakes:
  "cover" is required, and wasn't answered: 1 submission
    demo/v1.xhtml: 1 of 2
    in demo/no-cover.txt

4 submissions: 1 complete, 1 with customer mistakes, 1 that no version could have sent, 1 cut off
```

Each submission is counted under the version that came nearest to sending it. `demo/v1.xhtml: 1 of 2` says that two submissions, complete ones included, have just that version as their nearest, and that one of them has this cause. Standard error and the exit code are as without `--causes`.

The list leaves out what customers typed and uploaded, so that you can share it. Before you do, read [what it can still show](#how-causes-are-chosen-and-what-they-show).

## Other options
- `--varies NAME` lets a hidden or read-only field, such as a CSRF token, have any value that its type can hold. Otherwise it has to match the page.
- `--ignore NAME` passes over the fields of that name, in the submissions and in the forms. It can be repeated.
- `--form-id ID` chooses the form, if a page has several multipart ones.
- `--examples N`, with `--causes`, names N submissions under each cause in place of three.

## What counts as what
- **A version is ruled out** by a field that's unknown, disabled, missing, out of order or sent too often, by two answers from a radio group, by two submit buttons or a missing one, or by a value that its control can't hold, such as an option that isn't offered, a date that doesn't exist or a slider between its steps. Fields have to come in the form's order, across names as well as within one.
- **A customer mistake** breaks `required`, `minlength`, `maxlength`, `min`, `max`, `pattern`, `accept` or the `step` of a typed number, date or time, or is a bad email address or a URL with no scheme. The version still fits.
- **A cut-off or malformed body** fits no version. The fields that could be read may still rule some out.
- **A urlencoded request** is one whose Content-Type is `application/x-www-form-urlencoded`, as a form that has lost its `enctype` sends. It's malformed, unless it's cut off in its headers, and its fields aren't read. It rules out just the versions that can't post that way, going by the form's method and encoding as its enabled submit buttons override them. A request that stops before its Content-Type can't be recognized as one.

## Ignoring fields
If a script adds fields that aren't in the form, such as an analytics id, tell the audit to ignore them:

    tmp/main --ignore _ga --ignore promo --form demo/v2.xhtml demo/*.txt

An ignored field may come anywhere, any number of times or not at all, and may hold anything. A version's own controls of that name aren't missing, aren't customer mistakes and bring no warning about a pattern, whether or not the name is also given to `--varies`. The fields that remain are judged as usual, so two that "can't come straight after" each other may have had an ignored one between them. The report doesn't say what was ignored.

NAME is a field's whole name as it's sent, and letter case counts: `_ga` covers neither `_GA` nor `_ga_X1`. An image button `go` is sent as `go.x` and `go.y`. Once a submit button is ignored, a body needn't have any other, since that one may have been clicked.

An ignored name can still show in two places:
- **Two answers from one radio group are still flagged,** and rule out a version that has the group.
- A cut-off or malformed body keeps its headline, such as `cut off inside "_ga"`.

## How causes are chosen, and what they show
Each submission is explained by its *nearest version*. **That's a best guess,** since a body doesn't say which version the customer saw. A version that isn't ruled out beats any that is, and then the one with the fewest mistakes or reasons wins, counting the lines of its block. A tie goes to a version that finds two answers from a radio group, and then to the one given last, so give the newest last. Tied versions that give exactly the winner's causes are named with it, as in `v1.xhtml or v2.xhtml`.

The causes are that version's reasons or mistakes, and the headline of a body that's cut off or malformed.

The list shows no value, and no upload's name or content. For a cut-off or malformed submission, it only shows a field's name if some version has a control that's sent by that name, enabled or not, or if it was given to `--ignore`. Any other is `(unknown name)`.

A body that looks whole keeps its fields' names as they were sent. **Lost bytes in such a body can still show a file's name,** or some of a value, as part of a field's. The names of the saved files are shown too, so check both before you share the list.

## Limits
- **A customer can be blamed unfairly** for a `min` that the server moves each day, a required field that they can't see, a required menu with no options, or a file's type that their system chose.
- **A block can show a password.** It prints one that fails its pattern.
- **A few values are misjudged.** Free text in a month field, which some browsers allow, can rule a version out, and so can a slider's `max="500 "`, whose space makes the audit drop the limit. `http://` passes as a URL.
- **`--varies _charset_` does nothing,** though `--ignore _charset_` works.
- **A page's encoding can be missed.** An XML declaration with spaces around its encoding's `=` is taken for UTF-8.
- **A decoded request is refused if it kept its Transfer-Encoding or Content-Encoding header.**
- **Each `--form` takes one file.** In `--form demo/*.xhtml`, all pages but the first are taken for submissions.
- **A retry in the same file can hide a cut.** In a bare body, if a line of a value or an upload ends with `--` and the boundary, after other text, the body was cut off there, and nothing from there on is read. So a value that really ends that way is taken for a cut. A cut just after a line break can't be seen, and the body and its retry are read as one. They're also read as one after a cut in a part's header, though that usually makes the body malformed, and can rule a version out for repeated fields. A request with headers isn't searched for a retry.
- **Some damage stops the reading.** A part that has no name or can't be read is skipped, and so are a BOM and blank lines before a bare body. The fields that follow are judged, apart from their order. But nothing is read, and so no second answer from a radio group is found:
  - after a cut, or a line that starts with the closing boundary
  - after the line breaks around the boundaries change between CR LF and LF
  - in a bare body whose first boundary is damaged, or has anything else before it
  - in a request whose headers can't be read, give no boundary, or follow a BOM or a blank line
  - in a request's first part, if its boundary's line is damaged, even by a BOM
- **A `pattern`** means what it does with JavaScript's `v` flag. The audit checks literals, escaped punctuation, `.`, `^`, `$`, `\d`, `\w`, `\s` and their capitals, `\t`, `\n`, `\v`, `\f`, `\r`, `\x` and `\u`, plain and negated classes with ranges, groups, alternatives and repeats. It doesn't check a pattern with anything else, such as a lookahead, a backreference, `\b`, `\p`, a nested class or groups 1,000 deep, or one that browsers ignore as invalid, such as `[a-z-]+`. Those blame nobody. Each such control is named once on standard error, which doesn't change the exit code.
- **`accept`** goes by a file's name and its part's Content-Type, and never by its content. A part with no type, or with application/octet-stream, matches every item that's a type, since the audit can't tell. So an .exe that's sent that way passes `image/*`.
- **Scripts aren't run.** If a script enables a section or adds rows, save each state as a version of its own.
- **The search has no limit.** It's slow on a form that gives many radio groups a box with the same name and value, and also interleaves those groups. The time doubles with each, and 22 take 6 to 8 seconds.
- **Matching a pattern has no limit either.** Most take about a second for a million characters. Some repeats inside repeats take far longer on a long value: `(a|a*b)*` takes 7 seconds for 10,000.
- **Uploads that share a name can be slow.** That happens with several `multiple` uploads of one name that have `accept`, on hundreds of files.

## What's proved
Stet's compiler proves the rules below for every input, when you run `stet prove`. They hold for the controls and fields that were read from the files, and that remain after `--ignore`.

A *reading* is one way that the form could have sent a body. It gives each field to a control, in order, so that each control has what it could send. It has at most one submit button and one answer from each radio group, and lacks none of those that the form always sends.
- **Fitting.** A whole body fits a version exactly if the form is posted as multipart and the body has a reading. Otherwise the version is ruled out. So repeated fields keep their order and count.
- **Mistakes.** A fit has as many mistakes as its reading does, and no other reading has fewer. Leaving an optional control empty is never one.
- **`pattern`, `accept` and a typed value's `step`.** Two forms that differ only in these fit the same bodies. They never displace another mistake of the same control, and an unchecked pattern adds none. Of the files that match no item of `accept`, the first is named. What matches, and what's on a step, is only tested.
- **Boxes.** A name that only checkboxes have is never called missing, and a box is only a customer mistake if it's required.
- **Radios.** A version is ruled out for two answers, even by a cut-off body, if a name has two values that only its radios offer. It also is if two fields of that name are left over once any other controls that share it, such as a hidden default, have sent all that they can. Any other whole body that needs two answers is ruled out for another reason, such as its order.
- **Reasons.** A version is never ruled out without a reason, and each reason's names, values and counts are true of the form and the body. Less is proved of a reason that depends on the order: fields that "can't come" first or one after the other did come that way, with no unreadable part before or between them, and what's missing at the end is something that the form can't leave out.
- **Cut-off bodies.** A saved submission only counts as whole if its last line is its closing boundary, and its body is at least as long as its Content-Length. Any other never fits, has nothing called missing, and has the outcome "cut off" or "malformed".
- **Urlencoded requests.** One rules out exactly the versions that can't post that way, each with that one reason. Recognizing such a request, and working out how a form can be posted, are only tested.
- **Ignoring.** Just the fields with an ignored name are passed over, and the rest are judged in the order that they came. The one exception is two answers, as under Radios, which still rule the version out. But two answers that only show in the fields' order are passed over. Adding an ignored field that a version never had to a whole body doesn't change its verdict. With no names, the form and the body are unchanged.
- **The form after ignoring.** No control keeps an ignored name, and a control without one is still there. That the rest of the form stays the same is only tested: its controls' order, how often one repeats, and which groups have to be answered.
- **Outcomes.** The outcome is "complete" exactly if a version fits with no mistakes, and "customer mistake" exactly if one fits and all that fit have mistakes.
- **Causes.** A submission has no cause exactly if it's complete, and has one under "Customer mistakes" exactly if that's its outcome. Its causes are its nearest version's, and its headline if it's cut off or malformed. That version, and those named with it, are chosen as described above.
- **Counts.** The counts behind `--causes` are exact, for each cause, each nearest version and each pair of those. That each readable submission is counted once is only tested.
- **Sharing.** A cause's words don't depend on a value, an upload, a line number or Go's message, and `--causes` prints no submission's block. A name is withheld exactly if a cut-off or malformed body has it, and no version has or ignores it. A headline, or a reason that a field isn't sent, is the same whichever withheld name it's about. That no other reason shows one, and which names a version has, are only tested. **This doesn't cover the names in a body that looks whole,** which are shown as they were read.
- **Exit codes.** Once the options are accepted, the code is 2 if a form can't be read, and 3 if the report can't be written. Otherwise no form or submission is skipped, and it's 2 if a submission can't be read, or else 1 if any outcome isn't "complete", or else 0.

**Checked on every call:** that the reading which the search returns is one, and has the number of mistakes that the search counted. If it weren't, the audit would panic, and the rules on fitting and mistakes rely on that. That the search misses no reading, and no kinder one, is proved.

## What's only tested
`stet test --scripts` runs the tests. These jobs have tests, but no proof:
- reading the options, and applying `--ignore`, `--varies` and `--form-id` to each form
- reading the XHTML and a submission's fields, finding where a request's headers end and which parts can't be read, reading on past those, and reading its boundary and Content-Length
- deriving the controls, which values each can send, and which values are mistakes. The proofs use the program's own definitions of those
- that a whole body is recognized as whole, that a cut with a retry after it is found, and that a cut-off body never rules out a version that could have sent it
- that a reason which depends on the order names the first place where the body goes wrong
- that the printed report follows from the verdicts and counts, its words, the order of causes and which submissions they name, the warnings about patterns, and that the audit doesn't panic

The verdicts, the reasons and the mistakes about `required` are compared with a model browser, written from the HTML standard. That's done on generated forms, and on about 2,000 in which three controls compete for one name. Which bodies fit under `--ignore` is compared with it too. Lengths, steps and patterns have small models of their own, and `--causes` has one that works from the printed blocks. None of them has been compared with a real browser or JavaScript engine.

## Finding your way in src/
- page.stet and markup.stet read a page into a `Form`, and parsing.stet and boundaries.stet read a saved file into a `Submission`.
- `ignoring.judge` gives one version's verdict, by way of audit.stet, and report.stet decides the outcome from all the verdicts.
- shareable.stet has the words that a cause may use, and blocks.stet adds those that only a block may show. causes.stet and tally.stet count the causes.
- Tests sit beside their module, apart from two subjects that span several: damaged_bodies.tests and posting.tests. Their shared helpers are in bodies.tests, pages.tests, browser.tests and commands.tests.
