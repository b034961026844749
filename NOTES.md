# Notes

## Rules that must always hold
1. An unchecked optional box is never reported as lost data.
2. Repeated fields keep their order and count, unless their name is ignored.
3. Two answers from one radio group are always flagged, even if its name is ignored or other parts can't be read. Where a text field could have sent the second, ruling the version out for order is enough. Under an ignored name, where order doesn't count, a second that another control of that name could have sent is taken for that control's. `--causes` only speaks for the nearest version, so there they're flagged if that one finds them.
4. A cut-off body is never treated as a complete submission. README.md's limits say when a retry in the same file can hide the cut.
5. A version that could have sent a submission, multipart or urlencoded, is never ruled out. One that couldn't never fits, unless all that's wrong is in ignored fields.
6. A version is never ruled out without a reason that names the field at fault, unless the form can't be posted in the submission's encoding.
7. If versions that fit disagree, or repeated names can be read in several ways, the reading with the fewest customer mistakes is preferred.
8. `pattern`, `accept` and a typed value's `step` never change which versions fit, and a customer is never blamed for a pattern or a step that today's browsers would let through.
9. Under `--causes`, a submission that isn't complete is counted under at least one cause, and a complete one under none. Each count is the number of submissions that have that cause. A customer is only blamed for a submission whose outcome is "customer mistake".
10. `--causes` never shows a field's value, or an upload's name or content, unless it was read as a field's name in a body that looks whole. It never shows a name that only a cut-off or malformed submission has.
11. An ignored name is in no reason, mistake or warning, apart from rule 3. Adding an ignored field that no version has to a whole body never changes what's reported about it.

## Other rules

### Reading a page
- With no `--form-id`, a page's form is its only one, or else its only multipart one.
- A page is read as XML, not as text/html. One that isn't well-formed, or whose bytes or XML declaration aren't UTF-8, stops the audit. So does an entity that's neither XML's nor HTML 4's. A fragment with several top-level elements is let through.
- A form is sent in the first encoding of its `accept-charset`, or else in the one that a `meta` element declares, or else in UTF-8. Any other than UTF-8 stops the audit.
- A script inside an option is no part of its text.

### What a form can send
- A form that isn't posted as multipart/form-data is ruled out for every submission but a urlencoded request. An `enctype` or a `formenctype` that's empty or unknown means urlencoded.
- A submit button has to be sent if all of the form's enabled ones have names. Its `dirname` field is optional, whether or not it was clicked.
- An upload with `webkitdirectory` may send any number of files, as with `multiple`.
- An email field can't send ASCII white space around any of its addresses.
- A list box, which is a menu with a `size` above 1, may send nothing even if it starts with an option selected.

### Customer mistakes
- What a browser only checks by validation is a customer mistake even with `novalidate`, or from a `formnovalidate` button. A hidden or read-only field never has one.
- A control has one mistake at most, and any other comes before one about `pattern`, `step` or `accept`.
- A required radio group that isn't answered is one mistake, and a hidden default of the same name doesn't answer it.
- A required menu is left blank if it sends nothing, or its placeholder. Any other option with an empty value is an answer.
- A text that's as the page gave it is never too short or too long. With `wrap="hard"`, line breaks don't count toward `maxlength`.
- An email address follows the HTML standard, so a domain that isn't ASCII is a mistake.
- A `pattern` applies to a text, search, tel, url, email or password input: to its whole value, or to each address with `multiple`, and never to a blank. One that can't be checked is only warned about where it would apply, so not on a disabled, hidden or read-only field.
- Steps count from `min`, or else from `value`, or else from the HTML standard's base. A step that's empty, zero or negative is the default, and "any" or other words check nothing. Rounding is never a mistake, nor is a value that either browsers or the standard pass. So a number may miss by 2^-24 of a step, a fractional step of a date or a time also counts rounded, and a number's steps from a `min` such as "5px" count both with it and without.
- `accept` disregards letter case, and any item that's neither an extension nor a type, such as `pdf`, `.*` or `.jpg;.png`. `*/*` matches every file. With no item left, every file passes.

### Reading a submission
- A submission that can't be read, or has a Transfer-Encoding or a Content-Encoding, is reported on standard error, and the rest are still audited.
- A request is urlencoded if its first Content-Type says so, even if its headers are cut off after that or can't be read. It then keeps that headline. A body with no headers is never taken for a urlencoded one.
- CR LF, LF and CR in a value are all the same line break. But in looking for a retry only CR LF and LF end a line, so a cut between a CR and its LF is found.
- A saved body may have LF alone throughout, or lack the line break after its closing boundary. If its Content-Length counts the bytes that it has lost, it's cut off.
- A bare body with no fields is cut off, though with its request's headers it's whole.
- A body is malformed if it has anything before its first boundary, anything but white space after its last, or both CR LF and LF around its boundaries. So it is if a line of a value starts with the boundary, unless that's taken for a cut, or if a name or a file's name has a control character other than a tab.
- Past a line of a value that passes for a damaged boundary, or a damaged start, the fields are judged but their order isn't. If several parts can't be read, the headline gives the first one's reason.
- Before a bare body, a line of only white space is blank, and BOMs and blank lines may come in any order. Such a body is malformed even if it's also cut off.

### Ignoring
- `--ignore` goes by the name that's sent, so a quotation mark in it is `%22`, and a `dirname` field is only ignored by its own name. If only one of an image button's coordinates is ignored, the other is still a click, and still has to be a whole number.
- An ignored name rules a version out just where it would otherwise be said to have "more than one answer from its radio group", and gets that one line, in the same place.

### What's printed
- A block shows at most the first 80 bytes of a value.
- A cause is worded as in a submission's block, without line numbers, values, uploads' names or the explanation after "can't be read". Counts, lengths, a part's number and fields' names stay, but for rule 10. A value that can't be sent is `"cover" has a value that this version can't send`.
- A damaged body's causes may show the name of a `dirname` field, of an image button's coordinate, or of a submit button that doesn't post multipart. A reset button is never sent, so its name is unknown.
- Causes with the same words are one cause, and a submission counts once for each. So tied versions give the same causes even if they give them in another order.
- Causes under a heading, and versions under a cause, go by most submissions first, and then by the bytes of their words as printed. A heading with no causes is left out, and so is a version with no submission that has the cause.
- Under `--causes`, a form that's given twice is named twice, and a submission that's given twice counts twice. One that can't be read is counted nowhere.
- `--examples` is a wrong option without `--causes`, or unless it's given a whole number from 1 up, in digits. There's no upper limit.
