# Quote form submission audit

Checks saved multipart submissions against each version of the form that may have sent them. It says which versions fit, which fields rule out the others, and whether a gap is the customer's mistake or something that the form couldn't have sent. Go's `encoding/xml` and `mime/multipart` read the files, in a sandbox.

Build it with `stet build`, which needs Go and a C compiler, and then try the demo:

    tmp/main --form demo/v1.xhtml --form demo/v2.xhtml demo/no-cover.txt

```
demo/no-cover.txt: customer mistake
  demo/v1.xhtml: fits, with customer mistakes
    "cover" (line 11) is required, and wasn't answered
  demo/v2.xhtml: ruled out
    "driver" came once, but is sent at least twice
    "licence" is missing, but is always sent

1 submission: 1 with customer mistakes
```

Pass `demo/*.txt` to see the other outcomes. A submission is a file with either a bare body or an HTTP request, headers and all. Forms are XHTML in UTF-8.

- `--varies NAME` lets a hidden or read-only field, such as a CSRF token, have any value. Otherwise it has to match the page.
- `--form-id ID` chooses the form, if a page has several multipart ones.

It exits with 0 if every submission is complete and fits a version with no mistakes, 1 if any doesn't, 2 for a file that can't be read or a wrong option, and 3 if the report can't be written.

## What counts as what
- **A version is ruled out** by a field that's unknown, disabled, missing, out of order or sent too often, by two answers from a radio group, by two submit buttons or a missing one, or by a value that its control can't hold, such as an option that isn't offered or a date that doesn't exist.
- **A customer mistake** breaks `required`, `minlength`, `maxlength`, `min` or `max`, or is a bad email address or a URL with no scheme. The version still fits. `pattern`, `step` and `accept` aren't checked.
- **A cut-off or malformed body** fits no version. The fields that could be read may still rule some out.

## What's proved
These hold for the controls and fields that were read from the files:
- A name that only checkboxes have is never called missing, and a box is only a customer mistake if it's required.
- If a name that only radios have comes twice, the version is ruled out for two answers, even if the body is cut off.
- A body only counts as complete if it ends with its closing boundary and is at least as long as its Content-Length. One that isn't complete never fits, and its outcome is never "complete" or "customer mistake".
- A version is never ruled out with an empty list of reasons.

**Checked on every call:** a version fits only if all the fields, in the order they came, can be shared out among its controls in the form's order, with the right count for each. So repeated fields keep their order and count.

**Only tested:** reading the XHTML and the submissions, including finding the boundary and the Content-Length; deriving the controls; the values that each can hold; finding mistakes; radios and boxes that share a name with other controls; the report's words; and that a version which could have sent a body is never ruled out. The verdicts are compared with a model browser, written from the HTML standard, on generated forms. They haven't been compared with a real one.
