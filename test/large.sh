#!/bin/sh
# Runs the built program, $PROGRAM, on inputs far larger than a real quote form's.
set -eu

start='<form method="post" enctype="multipart/form-data">'
disposition='--b\r\nContent-Disposition: form-data; name='

# Prints the format once for each line of input, which fills its %s.
repeat() { awk -v format="$1" '{ printf format, $0 }'; }

close_body() { printf -- '--b--\r\n'; }

expect_report() {
  expected_code=$1
  expected_text=$2
  shift 2
  code=0
  "$PROGRAM" "$@" > out || code=$?
  if [ "$code" != "$expected_code" ] || ! grep -qF -- "$expected_text" out; then
    echo "expected $expected_code and '$expected_text', but got $code: $(head -n 5 out)"
    exit 1
  fi
}

# An upload of 100 MB, whole and cut off, and then 20,000 small ones.
echo "$start"'<input type="file" name="f" multiple=""/></form>' > uploads
{
  printf -- "$disposition"'"f"; filename="video"\r\n\r\n'
  head -c 100000000 /dev/zero
  printf '\r\n'
  close_body
} > video
expect_report 0 'uploads: fits' -f uploads video
head -c 99000000 video > short
expect_report 1 'cut off inside "f"' -f uploads short
{ seq 20000 | repeat "$disposition"'"f"; filename="%s"\r\n\r\nx\r\n'; close_body; } > photos
expect_report 0 'uploads: fits' -f uploads photos

# 3,000 boxes of one name, with every other one checked, and then with the last out of order.
{ echo "$start"; seq 3000 | repeat '<input type="checkbox" name="c" value="%s"/>\n'; echo '</form>'; } > boxes
{ seq 2 2 3000 | repeat "$disposition"'"c"\r\n\r\n%s\r\n'; close_body; } > ordered
expect_report 0 'boxes: fits' -f boxes ordered
{ { seq 2 2 3000; echo 1; } | repeat "$disposition"'"c"\r\n\r\n%s\r\n'; close_body; } > shuffled
expect_report 1 '"c" = "1" can'"'"'t come straight after "c" = "3000"' -f boxes shuffled

# 1,000 radio groups, and a body of 20,000 fields that the form doesn't have.
{
  echo "$start"
  seq 1000 | repeat '<input type="radio" name="r%s" value="yes"/>\n'
  seq 1000 | repeat '<input type="radio" name="r%s" value="no"/>\n'
  echo '</form>'
} > radios
{ seq 1000 | repeat "$disposition"'"r%s"\r\n\r\nyes\r\n'; close_body; } > answers
expect_report 0 'radios: fits' -f radios answers
{ seq 20000 | repeat "$disposition"'"u%s"\r\n\r\n\r\n'; close_body; } > strangers
expect_report 1 '"u20000" isn'"'"'t a field' -f radios strangers

# 2,000 submissions in one run.
printf -- "$disposition"'"f"; filename=""\r\n\r\n\r\n--b--\r\n' > none
expect_report 0 '2,000 submissions: 2,000 complete' -f uploads $(seq 2000 | repeat 'none\n')

# A value of a million characters, against a pattern that would make a browser backtrack.
echo "$start"'<input name="t" pattern="(\w+\s?)*!"/></form>' > patterned
{
  printf -- "$disposition"'"t"\r\n\r\n'
  head -c 1000000 /dev/zero | tr '\0' a
  printf '\r\n'
  close_body
} > essay
expect_report 1 'match its pattern' -f patterned essay

# 20,000 uploads, of which only the last isn't accepted.
echo "$start"'<input type="file" name="f" multiple="" accept=".png,.jpg"/></form>' > picky
{
  { seq 19999 | repeat '%s.jpg\n'; echo setup.exe; } |
    repeat "$disposition"'"f"; filename="%s"\r\n\r\nx\r\n'
  close_body
} > mixed
expect_report 1 'kind of file: "setup.exe"' -f picky mixed

# 20,000 submissions that each have a cause of their own, and one that they share.
echo "$start"'<input name="t"/></form>' > plain
mkdir batch
seq 20000 | awk -v format="$disposition"'"u%s"\r\n\r\n\r\n--b--\r\n' \
  '{ file = "batch/" $0; printf format, $0 > file; close(file) }'
expect_report 1 'plain or patterned: 20,000 of 20,000' --causes -f plain -f patterned batch/*
[ "$(grep -c "isn't a field that this version sends: 1 submission" out)" = 20000 ]

# One submission with 20,000 causes, for which two versions tie.
expect_report 1 'plain or patterned: 1 of 1' --causes -f plain -f patterned strangers

# 20,000 ignored uploads, an ignored one of 100 MB, and 20,000 ignored names.
expect_report 0 'boxes: fits' --ignore f -f boxes photos video
expect_report 0 'radios: fits' $(seq 20000 | repeat '--ignore u%s\n') -f radios strangers

# Two answers with 20,000 unreadable parts between them, and a retry after 99 MB of an upload.
echo "$start"'<input type="radio" name="r" value="1"/><input type="radio" name="r" value="2"/></form>' > choice
{
  printf -- "$disposition"'"r"\r\n\r\n1\r\n'
  seq 20000 | repeat '--b\r\nno colon %s\r\n\r\nx\r\n'
  printf -- "$disposition"'"r"\r\n\r\n2\r\n'
  close_body
} > rubble
expect_report 1 '"r" has more than one answer' -f choice rubble
cat short video > retried
expect_report 1 'cut off inside "f"' -f uploads retried
