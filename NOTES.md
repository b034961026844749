# Notes

## Open questions
- **Does a required field left blank rule a version out?** A browser normally refuses to send it, but `novalidate` and old browsers let it through. Here the version still fits, and the blank is a customer mistake. The same goes for all that a browser only checks by validation.
- **Do the forms have scripts?** The audit assumes that none changes the form. If a script enables a group or adds rows, save each state as a version of its own.
- **How are submissions saved?** The spec doesn't say, so both a bare body and a whole HTTP request are read.

## Rules that must always hold
1. An unchecked optional box is never reported as lost data.
2. Repeated fields keep their order and count.
3. Two answers from one radio group are always flagged.
4. A cut-off body is never treated as a complete submission.
5. A version that could have sent a body is never ruled out, and one that couldn't never fits.
6. A version is never ruled out without a reason that names the field at fault, unless the form can't send multipart at all.
