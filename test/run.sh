#!/bin/sh
# Tries the built program, $PROGRAM, on real files, pipes and links. It runs in an empty folder.
set -eu

expect_exit() {
  expected_code=$1
  shift
  code=0
  "$@" > out 2> err || code=$?
  if [ "$code" != "$expected_code" ]; then
    echo "$*: expected exit code $expected_code, but got $code: $(cat err)"
    exit 1
  fi
}

expect_line() {
  grep -qxF -- "$2" "$1" || { echo "expected '$2' in $1, but got: $(cat "$1")"; exit 1; }
}

# This is how a spreadsheet saves a file: with a byte-order mark, CR LF and padded rows.
printf '\357\273\277' > sul.pb
printf '%s\r\n' 'META;;' 'key;value;' 'subunit;São José;' 'budget;30,50;' \
  'PROJECTS;;' 'project_id;name;cost' '1;Praça;10,25' '2;Creche;20,25' \
  'VOTES;;' 'voter_id;vote;' 'ana;1,2;' >> sul.pb
printf 'action;project;into;cost\nmerged;Creche;Praça\n' > changes.csv

expect_exit 0 "$PROGRAM" sul.pb --changes changes.csv --out merged.csv
expect_line merged.csv '2;Praça;30.50;1;1;São José:1'
expect_line merged.csv 'São José;11;ana;2'

# It reads from a pipe, and prints the same file.
expect_exit 0 sh -c 'cat sul.pb | "$PROGRAM" /dev/stdin --changes changes.csv'
diff merged.csv out

# It won't overwrite an input through a link.
ln -s sul.pb link
expect_exit 2 "$PROGRAM" sul.pb --out link
expect_line err 'ballot-merge: --out would overwrite the input sul.pb'

"$PROGRAM" sul.pb --listings > catalog.csv
ln -s catalog.csv catalog_link
expect_exit 2 "$PROGRAM" sul.pb --catalog catalog.csv --out catalog_link
expect_line err 'ballot-merge: --out would overwrite the input catalog.csv'

# Nor will it overwrite a place's file that isn't an input.
cp sul.pb other.pb
ln -s other.pb other_link
expect_exit 2 "$PROGRAM" sul.pb --out other_link
cmp sul.pb other.pb

# Devices, pipes and the standard streams are written to, even when a stream goes to a log.
expect_exit 0 "$PROGRAM" sul.pb --out /dev/null
mkfifo pipe
timeout 60 cat pipe > piped &
expect_exit 0 "$PROGRAM" sul.pb --changes changes.csv --out pipe
wait
diff merged.csv piped
for stream in /dev/stdout /dev/stderr /dev/fd/1 /dev/fd/2; do
  echo earlier > log
  "$PROGRAM" sul.pb --out $stream >> log 2>&1
  expect_line log earlier
  expect_line log REFUSED
done

# It fails if it can't write its output.
expect_exit 3 "$PROGRAM" sul.pb --out missing/merged.csv
[ ! -c /dev/full ] || expect_exit 3 sh -c '"$PROGRAM" sul.pb > /dev/full'
[ ! -c /dev/full ] || expect_exit 3 sh -c '"$PROGRAM" sul.pb --listings > /dev/full'
