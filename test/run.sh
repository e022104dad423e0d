#!/bin/sh
# Tests the output and exit codes of the built program, $PROGRAM. It runs in an empty folder.
set -eu

# Runs a command, saves what it prints in the files out and err, and checks its exit code.
expect_exit() {
  expected_code=$1
  shift
  code=0
  "$@" > out 2> err || code=$?
  if [ "$code" != "$expected_code" ]; then
    echo "$*: expected exit code $expected_code, but got $code: $(cat err)"
    exit 1
  fi
}

expect_text() {
  grep -qF -- "$2" "$1" || { echo "expected '$2' in $1, but got: $(cat "$1")"; exit 1; }
}

printf 'lemma identity: p -> p\n1. assume p\n2. p -> p by discharge 1, 1\n' > in
expect_exit 0 "$PROGRAM" in
expect_text out '5. Cpp                MP 4, 2'

printf 'lemma wrong: p\n1. assume p\n' > wrong
expect_exit 1 "$PROGRAM" wrong
expect_text err 'wrong:2: step 1: the assumption is never discharged'
test ! -s out

expect_exit 2 "$PROGRAM" missing
expect_text err 'no such file or folder'

expect_exit 2 "$PROGRAM" --unknown in
test ! -s out

# A terminal that isn't set to UTF-8 sends ¬ as the byte AC, which is 254 in octal. The others are
# an earlier mistake, a character that's cut short, and a surrogate.
for list in 'p/\254a' '?\254' 'p/a\302' 'p/\355\240\200'; do
  expect_exit 2 "$PROGRAM" --subst "$(printf "$list")" missing
  expect_text err "unassume: --subst: it isn't UTF-8 text"
  test ! -s out
done

# The lists are taken in order.
expect_exit 2 "$PROGRAM" --subst p/a --subst "$(printf 'p/\254a')" in
expect_text err "--subst: it isn't UTF-8 text"
expect_exit 2 "$PROGRAM" --subst p/ --subst "$(printf 'q/\254a')" in
expect_text err '--subst: column 3: expected a formula'

# U+10FEAC is named if it really was typed.
expect_exit 2 "$PROGRAM" --subst "$(printf 'p/\364\217\272\254a')" in
expect_text err '--subst: column 3: expected a formula (found U+10FEAC)'

# Not every system has a device that's always full.
if [ -w /dev/full ]; then
  expect_exit 3 sh -c '"$PROGRAM" in > /dev/full'
  expect_text err 'the output is incomplete'
  expect_exit 3 sh -c '"$PROGRAM" --stages in > /dev/full'
  expect_text err 'the output is incomplete'
fi

expect_exit 0 "$PROGRAM" --help
expect_text out usage
