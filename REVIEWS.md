# Reviews

## 2027-01-08, at 4a61f0c
Two small bugs were found.

### Bugs
**1. `--causes` can show an upload's name, if bytes were lost from its part's header.**

    sed 's/"; filename="//' demo/complete.txt > gap.txt
    tmp/main --causes --form demo/v2.xhtml gap.txt

- Right answer: a list without `licence.txt`. Rule 12 in NOTES.md and README.md both say that it never shows an upload's name or content, and the list is meant to be shared. This request is shorter than its Content-Length, so the audit knows that it's damaged.
- What it did: it printed `"licencelicence.txt" isn't a field that this version sends` and `cut off after "licencelicence.txt"`. A real file's name often has the customer's in it.
- It's rare. Of 6,000 random gaps in one bare body, three showed all or part of a file's name, and two showed text from inside a value that looked like a part's header. A bare body with such a gap can't be told from one with an odd name, so the owner may have to choose between rule 12 and showing names that no version has.

**2. `--varies` does nothing for a hidden field named `_charset_`.**

    echo '<form method="post" enctype="multipart/form-data"><input type="hidden" name="_charset_"/></form>' > f.xhtml
    printf -- '--b\r\nContent-Disposition: form-data; name="_charset_"\r\n\r\nutf-8\r\n--b--\r\n' > a.txt
    tmp/main --varies _charset_ --form f.xhtml a.txt

- Right answer: "complete". README.md and `--help` say that `--varies` lets a hidden field have any value, and give no exception. A test tool may well send `utf-8`, where a browser sends `UTF-8`.
- What it did: "no version could have sent it", with `"_charset_" = "utf-8" isn't a value that this version can send`, and exit code 1. `--ignore _charset_` gets around it.

### For the owner to decide
Each was tried, and follows README.md, NOTES.md or the HTML standard, but could mislead. What's said of real browsers is from memory, since none was run.
- **A form of only optional boxes, with none checked,** gives a body that's just `--b--`. Saved bare, it's "cut off before its first field", which reads as lost data. With its request's headers it's complete.
- **A customer is blamed for a file's type that they didn't choose.** `a.jpg` as image/jpeg fails `accept="image/jpg"`. So do `a.csv` as application/vnd.ms-excel for `text/csv`, and `a.zip` as application/x-zip-compressed for `application/zip`, which is how Windows often sends them. Yet `a.exe` as application/octet-stream passes `image/*`.
- **A "save for later" button with `formnovalidate`** makes each required blank a customer mistake.
- **`a@müller.de` is a customer mistake,** though Firefox accepts it.
- **`March 2020` in a `type="month"` field rules the version out,** though desktop Firefox and Safari show a plain text box there.
- **A whole request whose CR LFs were changed to LF** is "cut off after" its last field, since its Content-Length counts the CRs.
- **`--ignore` can hide two answers from a radio group.** With a hidden default `c=x` before radios `x` and `y`, the body `c=y, c=x` is ruled out for its order, but is complete with `--ignore c`. So are two answers from a disabled group.
- **`http://` passes as a URL,** and any value passes a pattern with a lookahead, though that brings a warning.

### What else was tried, and was right
- Odd values and limits of each type of input, options with odd spaces, odd file names, names that controls share, and pages with a BOM, CDATA, SVG, nested forms or 50,000 nested elements.
- A body cut at every byte, bare and as a request, with a line break or NULs added or not. None was complete without its closing boundary, or ruled out its own form. It had another multipart body as an upload.
- 30,000 random bodies on 1,500 random forms, with `--ignore`, against the same with those fields and controls taken out by hand. Only two answers from a radio group differed, and nothing panicked.
- A body twice in one file, an empty file, a folder, a link, a file's name that isn't UTF-8, and a full disk.
- Size: an upload of 2.2 GB takes 9 s, and 300,000 ignored fields 1.4 s. 20,000 requests against three versions of 100 fields take 43 s, or 87 s with four more menus of 3,000 options. Only unlikely forms were far slower: one body takes 13 s against 2,000 boxes of one name and value, and 56 s if 2,000 text fields share that name too.

## 2027-01-08, second review, at b261018
Two more small bugs were found, both in reading the form. The code hasn't changed since the review above. No browser was run, so what's said of them is from memory.

### Bugs
**1. A form that uploads a folder is ruled out if the folder has more than one file.**

    echo '<form method="post" enctype="multipart/form-data"><input type="file" name="docs" webkitdirectory=""/></form>' > f.xhtml
    { printf -- '--b\r\nContent-Disposition: form-data; name="docs"; filename="%s"\r\n\r\nx\r\n' car/a.pdf car/b.pdf; printf -- '--b--\r\n'; } > a.txt
    tmp/main --form f.xhtml a.txt

- Right answer: "complete". With `webkitdirectory`, Chrome, Firefox and Safari send every file in the folder, with no script and no need for `multiple`. Rule 5 in NOTES.md says that a version that could have sent a body is never ruled out. The attribute is from the File and Directory Entries API and not the HTML standard, but README.md's limits don't exclude it.
- What it did: "no version could have sent it", with `"docs" came twice, but is sent at most once`, no warning and exit code 1. Adding `multiple` to the saved page gets around it.

**2. A page that declares another encoding is taken for UTF-8, if the declaration has spaces around its `=`.**

    echo '<?xml version="1.0" encoding = "ISO-8859-1"?><form method="post" enctype="multipart/form-data"><input name="n"/></form>' > f.xhtml
    printf -- '--b\r\nContent-Disposition: form-data; name="n"\r\n\r\nM\374ller\r\n--b--\r\n' > a.txt
    tmp/main --form f.xhtml a.txt

- Right answer: "only UTF-8 is supported" and exit code 2, as it gives without the spaces. NOTES.md says that such a declaration stops the audit. XML allows the spaces, and Python's expat reads this one as ISO-8859-1. Few pages are written that way.
- What it did: it ruled out the form that sent the body, with `"n" = (not UTF-8, or a file with no name) isn't a value that this version can send`, and exit code 1.

### For the owner to decide
Each was tried, and could mislead.
- **`--causes` names the wrong version if one has lost its `enctype`.** That version sends a urlencoded request, and is ruled out for it. So the request is counted under a multipart version, which can't have sent it. And if its page has another form that's multipart, that one is audited without a word.
- **A customer is blamed for a date limit that moves.** If the server writes today's date into `min`, a start date from before the page was saved is "out of range". `--varies` doesn't cover limits.
- **A customer is blamed for what they couldn't fill in:** a required field inside `<div hidden="">`, or a required menu with no options.
- **Two answers from a radio group aren't flagged past damage,** though SPEC.md says "always". That's so after an upload with a control character in its name, and in a bare body that starts with a BOM or a blank line. Each is called malformed.
- **"Cut off" can point to the wrong place.** A request that was saved without its upload's content is "cut off after" its last field, and the upload isn't named. A file with just the line `Request Entity Too Large` is "cut off before its first field".
- **A bare body that's cut off inside a textarea or an upload can be "complete",** if it's the first field and a retry with the same boundary follows in the same file. The two are read as one body.
- **`--form demo/*.xhtml` audits against the first version alone,** and calls the other pages malformed submissions.
- **A request that was saved decoded is still told "Save it decoded",** if it kept its Transfer-Encoding header. So is one with `Content-Encoding: identity`. One with HTTP/2's `:authority:` among its headers is malformed.
- **A slider with `max="500 "` rules out 300,** since the space makes the audit drop the limit. The HTML standard reads it as 500, and browsers may differ.
- **A block prints a password** that fails its pattern.
- **Uploads that share a name can be slow,** which README.md's limits don't say. Against three `multiple` uploads of one name with `accept`, 300 files take 0.4 s, 1,000 take 10 s, 2,000 take 67 s and 3,000 over 200 s. Without `accept`, 3,000 take 0.7 s.

### What else was tried, and was right
- 60,000 values against 6,000 random patterns, compared with Python's `re`, and 60,000 numbers, sliders, dates and times on and off their steps, built with exact arithmetic.
- 45,000 whole and altered requests on 1,500 small forms whose controls share two names, compared with a list of all that each form can send.
- 1,500 inputs with extreme or invalid attributes, each against 65 odd values, and a page cut at every byte. Nothing panicked, and no page was read without its last end tag.
- Real requests from curl, with quotation marks, backslashes and accents in names, an empty file and a 3 MB one.
- A pipe that stalls for 70 s, the report piped back in, closed streams, an empty environment, the program run through a link, and 3,000 submissions with 64 file descriptors.
- A fleet form of 500 repeated rows takes 0.7 s, and everyday patterns with nested repeats take under 0.1 s on 2,000 characters or more.
