#!/bin/sh
# Runs a session far longer than a real one through each command of the built program, $PROGRAM:
# 6 seats, 1,000 cards and 100,000 moves.
set -eu

awk 'BEGIN {
  print "seats s0 s1 s2 s3 s4 s5"
  print "seed 0"
  print "zone deck"
  print "zone discard seen by all"
  for (seat = 0; seat < 6; seat++) print "zone hand" seat " seen by s" seat
  for (card = 0; card < 1000; card++) print "cards deck card" card
  for (turn = 0; turn < 20000; turn++) {
    hand = "hand" turn % 6
    print "draw 3 from deck to " hand
    print "reveal top in " hand " to s" (turn + 1) % 6
    print "shuffle " (turn % 20 == 0 ? "deck" : hand)
    print "move bottom " (turn < 60 ? 2 : 3) " from " hand " to discard"
    print "move " (turn % 100 == 50 ? "all" : "top") " from discard to deck at bottom"
  }
}' > game

"$PROGRAM" encode game streams

# Prints each zone's name and count.
counts() {
  "$PROGRAM" "$@" > shown
  awk 'NR > 1 { print $1, $2 }' shown
}

for move in 54321 100000; do
  counts table game --after $move > expected
  test "$(awk '{ total += $2 } END { print total }' expected)" = 1000
  for seat in s0 s5; do
    counts decode streams/$seat.jsonl --after $move > decoded
    diff expected decoded
  done
done

"$PROGRAM" log streams/s3.jsonl > story
tail -n 1 story | grep -q '^100000: '

# The same session with a note after every line, and then 100,000 more on its last move.
awk '{ print; print "note \"after line " NR "\"" } END { while (n++ < 100000) print "note more" }' \
  game > noted
"$PROGRAM" encode noted noted-streams
"$PROGRAM" log noted-streams/s3.jsonl > noted-story
test "$(grep -c '^[0-9]*: note: ' noted-story)" = 201010
grep -qx '54321: note: after line 55331' noted-story
grep -v '^[0-9]*: note: ' noted-story | cmp - story

# The same again with notes that name faces. Seat s3 is never shown the Joker, and card0 is drawn by s0
# and reaches the discard pile in move 4.
awk 'NR == 3 { print "zone box\ncards box Joker" }
  { print }
  NR > 1010 { print "note \"card0 at line " NR "\"\nnote \"no Joker at line " NR "\"" }' game > gossip
"$PROGRAM" encode gossip gossip-streams
if grep -q Joker gossip-streams/s3.jsonl; then echo 's3 was told of the Joker'; exit 1; fi
"$PROGRAM" log gossip-streams/s3.jsonl > gossip-story
test "$(grep -c '^[0-9]*: note: (withheld)$' gossip-story)" = 100003
test "$(grep -c '^[0-9]*: note: card0 ' gossip-story)" = 99997

# A session as long with no seed, in which nearly every card is open all the time.
awk 'BEGIN {
  print "seats s0 s1"
  print "zone deck"
  print "zone hand seen by s0"
  for (card = 0; card < 1000; card++) print "cards deck card" card
  for (turn = 0; turn < 20000; turn++) {
    print "shuffle " (turn % 20 == 0 ? "deck" : "hand")
    print "move card" turn % 999 " card999 from deck to hand"
    print "shuffle hand"
    print "reveal all in hand to s1"
    print "move all from hand to deck"
  }
}' > unseeded

"$PROGRAM" encode unseeded named
echo 'draw from deck to hand' >> unseeded
code=0
"$PROGRAM" table unseeded > shown 2> refusal || code=$?
test $code = 1
test ! -s shown
grep -qF 'unseeded:101004: the shuffle on line 101001 ' refusal

# Another, in which each line has to be checked against a whole deck of open cards.
awk 'BEGIN {
  print "seats s0 s1\nzone deck\nzone hand seen by s0\ncards hand Bomb"
  for (card = 0; card < 1000; card++) print "cards deck card" card
  print "shuffle deck"
  for (turn = 0; turn < 25000; turn++) {
    print "move Bomb from hand to deck at @999"
    print "draw from deck to deck at @2"
    print "reveal Bomb in deck to s1"
    print "move Bomb from deck to hand"
  }
}' > buried

"$PROGRAM" encode buried buried-streams
printf 'move Bomb from hand to deck at @999\nmove card7 from deck to hand\n' >> buried
code=0
"$PROGRAM" table buried > shown 2> refusal || code=$?
test $code = 1
grep -qF 'buried:101007: the shuffle on line 1005 left card7 open' refusal
