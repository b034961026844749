# Reviews

## 2027-01-08, at 4a61f0c
Two small bugs were found.

### Bugs
**1. `--causes` can show an upload's name, if bytes were lost from its part's header.**

    sed 's/"; filename="//' demo/complete.txt > gap.txt
    tmp/main --causes --form demo/v2.xhtml gap.txt

- Right answer: a list without `licence.txt`. Rule 12 in NOTES.md and README.md both say that it never shows an upload's name or content, and the list is meant to be shared. This request is shorter than its Content-Length, so the audit knows that it's damaged.
- What it did: it printed `"licencelicence.txt" isn't a field that this version sends` and `cut off after "licencelicence.txt"`. A real file's name often has the customer's in it.
- It's rare. Of 6,000 random gaps in one bare body, three showed all or part of a file's name, and two showed text from inside a value that looked like a part's header. A bare body with such a gap can't be told from one with an odd name, so the owner may have to choose between rule 12 and showing names that no version has.

**2. `--varies` does nothing for a hidden field named `_charset_`.**

    echo '<form method="post" enctype="multipart/form-data"><input type="hidden" name="_charset_"/></form>' > f.xhtml
    printf -- '--b\r\nContent-Disposition: form-data; name="_charset_"\r\n\r\nutf-8\r\n--b--\r\n' > a.txt
    tmp/main --varies _charset_ --form f.xhtml a.txt

- Right answer: "complete". README.md and `--help` say that `--varies` lets a hidden field have any value, and give no exception. A test tool may well send `utf-8`, where a browser sends `UTF-8`.
- What it did: "no version could have sent it", with `"_charset_" = "utf-8" isn't a value that this version can send`, and exit code 1. `--ignore _charset_` gets around it.

### For the owner to decide
Each was tried, and follows README.md, NOTES.md or the HTML standard, but could mislead. What's said of real browsers is from memory, since none was run.
- **A form of only optional boxes, with none checked,** gives a body that's just `--b--`. Saved bare, it's "cut off before its first field", which reads as lost data. With its request's headers it's complete.
- **A customer is blamed for a file's type that they didn't choose.** `a.jpg` as image/jpeg fails `accept="image/jpg"`. So do `a.csv` as application/vnd.ms-excel for `text/csv`, and `a.zip` as application/x-zip-compressed for `application/zip`, which is how Windows often sends them. Yet `a.exe` as application/octet-stream passes `image/*`.
- **A "save for later" button with `formnovalidate`** makes each required blank a customer mistake.
- **`a@müller.de` is a customer mistake,** though Firefox accepts it.
- **`March 2020` in a `type="month"` field rules the version out,** though desktop Firefox and Safari show a plain text box there.
- **A whole request whose CR LFs were changed to LF** is "cut off after" its last field, since its Content-Length counts the CRs.
- **`--ignore` can hide two answers from a radio group.** With a hidden default `c=x` before radios `x` and `y`, the body `c=y, c=x` is ruled out for its order, but is complete with `--ignore c`. So are two answers from a disabled group.
- **`http://` passes as a URL,** and any value passes a pattern with a lookahead, though that brings a warning.

### What else was tried, and was right
- Odd values and limits of each type of input, options with odd spaces, odd file names, names that controls share, and pages with a BOM, CDATA, SVG, nested forms or 50,000 nested elements.
- A body cut at every byte, bare and as a request, with a line break or NULs added or not. None was complete without its closing boundary, or ruled out its own form. It had another multipart body as an upload.
- 30,000 random bodies on 1,500 random forms, with `--ignore`, against the same with those fields and controls taken out by hand. Only two answers from a radio group differed, and nothing panicked.
- A body twice in one file, an empty file, a folder, a link, a file's name that isn't UTF-8, and a full disk.
- Size: an upload of 2.2 GB takes 9 s, and 300,000 ignored fields 1.4 s. 20,000 requests against three versions of 100 fields take 43 s, or 87 s with four more menus of 3,000 options. Only unlikely forms were far slower: one body takes 13 s against 2,000 boxes of one name and value, and 56 s if 2,000 text fields share that name too.
