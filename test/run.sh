#!/bin/sh
# Tests the output and exit codes of the built program, $PROGRAM. It runs in an empty folder.
set -eu

# Runs a command, saves what it prints in the files out and err, and checks its exit code.
expect_exit() {
  expected_code=$1
  shift
  code=0
  "$@" > out 2> err || code=$?
  if [ "$code" != "$expected_code" ]; then
    echo "$*: expected exit code $expected_code, but got $code: $(cat err)"
    exit 1
  fi
}

expect_text() {
  grep -qF -- "$2" "$1" || { echo "expected '$2' in $1, but got: $(cat "$1")"; exit 1; }
}

cat > game <<'END'
seats ann bob
zone deck
zone hand seen by ann
cards deck Ace King Queen
shuffle deck to King Ace Queen
draw from deck to hand
END

expect_exit 0 "$PROGRAM" table game
expect_text out 'deck  2  Ace, Queen'

expect_exit 0 "$PROGRAM" encode game streams
expect_exit 0 "$PROGRAM" decode streams/ann.jsonl
expect_text out 'hand  1  #4 King'
if grep -E 'Ace|King|Queen' streams/bob.jsonl; then echo 'bob was sent a face'; exit 1; fi

# Ann sees neither the Ace nor the Queen.
sed 's/Ace/Spare/; s/Queen/Ace/; s/Spare/Queen/' game > swapped
expect_exit 0 "$PROGRAM" encode swapped others
cmp streams/ann.jsonl others/ann.jsonl

mkdir kept
cp game kept/bob.jsonl
expect_exit 2 "$PROGRAM" encode - kept < kept/bob.jsonl
expect_text err "bob's stream would replace the record"
cmp game kept/bob.jsonl

expect_exit 1 "$PROGRAM" decode game
expect_text err "game:1: this isn't a stream's header"

expect_exit 2 "$PROGRAM" table missing
expect_text err 'no such file or folder'

expect_exit 0 "$PROGRAM" --help
expect_text out usage
