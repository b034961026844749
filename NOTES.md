# Notes

## Open questions
None.

## Rules that must always hold
1. An unchecked optional box is never reported as lost data.
2. Repeated fields keep their order and count, unless their name is ignored.
3. Two answers from one radio group are always flagged, even if its name is ignored. Where a text field could have sent the second, ruling the version out for order is enough. Under an ignored name, where order doesn't count, a second that another control of that name could have sent is taken for that control's. `--causes` only speaks for the nearest version, so there they're flagged if that one finds them. An unreadable part never hides two answers in the other parts.
4. A cut-off body is never treated as a complete submission. README.md's limits say when a retry in the same file can hide the cut.
5. A version that could have sent a body is never ruled out, and one that couldn't never fits, unless all that's wrong is in ignored fields.
6. A version is never ruled out without a reason that names the field at fault, unless the form can't be posted in the submission's encoding.
7. If versions that fit disagree, or repeated names can be read in several ways, the reading with the fewest customer mistakes is preferred.
8. `pattern`, `accept` and a typed value's `step` never change which versions fit.
9. A customer is never blamed for a pattern or a step that today's browsers would let through.
10. Under `--causes`, a submission that isn't complete is counted under at least one cause, and a complete one under none. Each count is the number of submissions that have that cause.
11. A customer is only blamed under `--causes` for a submission whose outcome is "customer mistake".
12. `--causes` never shows a field's value, or an upload's name or content, unless it was read as a field's name in a body that looks whole. It never shows a name that only a cut-off or malformed submission has.
13. Adding an ignored field that no version has to a whole, well-formed body never changes what's reported about it.
14. An ignored name is in no reason, mistake or warning, apart from rule 3. A cut-off or malformed body's headline still goes by all of its parts.
15. A urlencoded request never rules out a version that could have sent it.

## Other rules
- What a browser only checks by validation, such as a required blank, is a customer mistake, and the version still fits. That's so even with `novalidate`, or from a `formnovalidate` button.
- A control has one mistake at most, and any other comes before one about `pattern`, `step` or `accept`.
- A `pattern` applies to a text, search, tel, url, email or password input: to its whole value, or to each address with `multiple`, and never to a blank. One that can't be checked is only warned about where it would apply, so not on a disabled, hidden or read-only field.
- Steps count from `min`, or else from `value`, or else from the HTML standard's base. A step that's empty, zero or negative is the default, and "any" or other words check nothing. Rounding is never a mistake.
- Where browsers and the standard differ on a step, a value that either passes is no mistake. So a number may miss by 2^-24 of a step, a fractional step of a date or a time also counts rounded, and a number's steps from a `min` such as "5px" count both with it and without.
- `accept` ignores letter case, and any item that's neither an extension nor a type, such as `pdf`, `.*` or `.jpg;.png`. `*/*` matches every file. With no item left, every file passes. Of several files, the first that fails is named.
- An upload with `webkitdirectory` may send any number of files, as with `multiple`.
- Scripts aren't run, and one inside an option is no part of its text. If a script enables a group or adds rows, save each state as a version of its own.
- An email field can't send ASCII white space around any of its addresses.
- Both bare bodies and whole HTTP requests are read.
- A request that has lost the CRs that its Content-Length counts is cut off. So is a bare body with no fields, though with its request's headers it's complete.
- The search has no limit, so every body gets a verdict.
- Fields have to come in the form's order, across names as well as within one.
- A required radio group that isn't answered is one mistake, and a hidden default of the same name doesn't answer it.
- A hidden or read-only field is never a customer mistake.
- A text that's as the page gave it is never too short or too long. With `wrap="hard"`, line breaks don't count toward `maxlength`.
- A submit button has to be sent if all of the form's enabled ones have names, and none of those buttons is ignored.
- A required menu is left blank if it sends nothing, or its placeholder. Any other option with an empty value is an answer.
- A list box, which is a menu with a `size` above 1, may send nothing even if it starts with an option selected.
- An email address follows the HTML standard, so a domain that isn't ASCII is a mistake.
- A submit button's `dirname` field is optional, whether or not that button was clicked.
- With no `--form-id`, a page's form is its only one, or else its only multipart one.
- A form that isn't posted as multipart/form-data is ruled out for every submission but a urlencoded request.
- A request is urlencoded if its first Content-Type says so, even if its headers are cut off after that or can't be read. It then keeps that headline. A body with no headers is never taken for a urlencoded one.
- An `enctype` or a `formenctype` that's empty or unknown means urlencoded.
- A page is read as XML, not as text/html. One that isn't well-formed, or whose bytes or XML declaration aren't UTF-8, stops the audit. So does an entity that's neither XML's nor HTML 4's. A fragment with several top-level elements is let through.
- A form is sent in the first encoding of its `accept-charset`, or else in the one that a `meta` element declares, or else in UTF-8. Any other than UTF-8 stops the audit.
- A submission that can't be read, or has a Transfer-Encoding or a Content-Encoding, is reported on standard error, and the rest are still audited.
- CR LF, LF and CR in a value are all the same line break, and a saved body may have LF alone throughout, unless Content-Length counts its CRs.
- In looking for a retry, only CR LF and LF end a line. So a cut between a CR and its LF is found.
- A body with both CR LF and LF around its boundaries is malformed, and is only read as far as the change.
- The line break after the closing boundary may be missing, unless Content-Length counts it.
- Anything before the first boundary, or other than white space after the last, makes a body malformed. So does a line of a value that starts with the boundary, unless it's taken for a cut, or a control character other than a tab in a name or a file's name.
- Past a part that can't be read, a line of a value that passes for a damaged boundary, or a damaged start, the fields are judged but their order isn't. The headline gives the first reason that a part can't be read.
- Before a bare body, a line of only white space is blank, and BOMs and blank lines may come in any order. Such a body is malformed even if it's also cut off.
- The report shows at most the first 80 bytes of a value.
- A cause is worded as in a submission's block, without line numbers, values, uploads' names or the explanation after "can't be read". Counts, lengths, a part's number and fields' names stay, but for rule 12. A value that can't be sent is `"cover" has a value that this version can't send`.
- A damaged body's causes may show the name of a `dirname` field, of an image button's coordinate, or of a submit button that doesn't post multipart. A reset button is never sent, so its name is unknown.
- Causes with the same words are one cause, and a submission counts once for each. So tied versions give the same causes even if they give them in another order.
- Causes under a heading, and versions under a cause, go by most submissions first, and then by the bytes of their words as printed. A heading with no causes is left out, and so is a version with no submission that has the cause.
- Under `--causes`, a form that's given twice is named twice, and a submission that's given twice counts twice. One that can't be read is counted nowhere.
- `--examples` is a wrong option without `--causes`, or unless it's given a whole number from 1 up, in digits. There's no upper limit.
- An ignored name rules a version out just where it would otherwise be said to have "more than one answer from its radio group", and gets that one line, in the same place.
- `--ignore` goes by the name that's sent, so a quotation mark in it is `%22`, and a `dirname` field is only ignored by its own name. An image button `go` is ignored as `go.x` and `go.y`. If only one of those is, the other is still a click, and still has to be a whole number.
