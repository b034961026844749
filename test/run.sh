#!/bin/sh
# Runs the built program, $PROGRAM, on real files in an empty folder.
set -eu

expect_exit() {
  expected_code=$1
  shift
  code=0
  "$@" > out 2> err || code=$?
  if [ "$code" != "$expected_code" ]; then
    echo "$*: expected exit code $expected_code, but got $code: $(cat err)"
    exit 1
  fi
}

expect_text() {
  grep -qF -- "$2" "$1" || { echo "expected '$2' in $1, but got: $(head -n 20 "$1")"; exit 1; }
}

start='<form method="post" enctype="multipart/form-data">'
field='--b\r\nContent-Disposition: form-data; name="%s"\r\n\r\n%s\r\n'

echo "$start"'<input name="driver"/></form>' > form
printf -- "$field--b--\r\n" driver Ann > whole
head -c 60 whole > short

expect_exit 0 "$PROGRAM" --form form whole
expect_text out 'form: fits'
expect_exit 1 "$PROGRAM" --form form short
expect_text out 'short: cut off inside "driver"'
expect_exit 2 "$PROGRAM" --form form absent
expect_text err 'no such file or folder'
expect_exit 0 "$PROGRAM" --help
expect_text out usage
expect_text out '--ignore NAME'

# A report that can't be written is never a success.
if [ -w /dev/full ]; then
  expect_exit 3 sh -c '"$PROGRAM" --form form whole > /dev/full'
  expect_text err 'the output is incomplete'
  expect_exit 3 sh -c '"$PROGRAM" --causes --form form short > /dev/full'
  expect_text err 'the output is incomplete'
fi
