#!/bin/sh
# Runs five sessions, each far longer than a real one, through the built program, $PROGRAM.
set -eu

cards=1000
moves=100000
middle_move=54321

# Writes the record `game`, which has six seats and a seed, for the first three sessions. Its setup has
# four fixed lines, and then one for each hand and each card.
game_setup_lines=$((4 + 6 + cards))
write_game() {
  awk -v cards=$cards -v moves=$moves 'BEGIN {
    print "seats s0 s1 s2 s3 s4 s5"
    print "seed 0"
    print "zone deck"
    print "zone discard seen by all"
    for (seat = 0; seat < 6; seat++) print "zone hand" seat " seen by s" seat
    for (card = 0; card < cards; card++) print "cards deck card" card
    for (turn = 0; turn < moves / 5; turn++) {
      hand = "hand" turn % 6
      print "draw 3 from deck to " hand
      print "reveal top in " hand " to s" (turn + 1) % 6
      print "shuffle " (turn % 20 == 0 ? "deck" : hand)
      print "move bottom " (turn < 60 ? 2 : 3) " from " hand " to discard"
      print "move " (turn % 100 == 50 ? "all" : "top") " from discard to deck at bottom"
    }
  }' > game
}

# Runs a command, and prints each zone's name and count.
counts() {
  "$PROGRAM" "$@" > shown
  awk 'NR > 1 { print $1, $2 }' shown
}

# Expects `table` to refuse a record, with a message that has this text.
expect_refusal() {
  code=0
  "$PROGRAM" table "$1" > shown 2> refusal || code=$?
  test $code = 1
  test ! -s shown
  grep -qF "$2" refusal
}

# The game as it is. Views have the true counts, and s3's log, `story`, reaches the last move.
check_plain_game() {
  "$PROGRAM" encode game streams
  for move in $middle_move $moves; do
    counts table game --after $move > expected
    test "$(awk '{ total += $2 } END { print total }' expected)" = $cards
    for seat in s0 s5; do
      counts decode streams/$seat.jsonl --after $move > decoded
      diff expected decoded
    done
  done

  "$PROGRAM" log streams/s3.jsonl > story
  tail -n 1 story | grep -q "^$moves: "
}

# The game with a note after every line, and many more on its last move. Apart from those, the log is
# the plain game's `story`.
check_many_notes() {
  extra_notes=100000
  awk -v extra=$extra_notes '
    { print; print "note \"after line " NR "\"" }
    END { while (n++ < extra) print "note more" }' game > noted
  "$PROGRAM" encode noted noted-streams
  "$PROGRAM" log noted-streams/s3.jsonl > noted-story
  test "$(grep -c '^[0-9]*: note: ' noted-story)" = $((game_setup_lines + moves + extra_notes))
  grep -qx "$middle_move: note: after line $((game_setup_lines + middle_move))" noted-story
  grep -v '^[0-9]*: note: ' noted-story | cmp - story
}

# The game with two notes on each move. One names the Joker, which s3 is never shown. The other names
# card0, which s0 draws, and s3 first sees when move 4 discards it.
check_withheld_notes() {
  moves_before_card0=3
  awk -v setup_lines=$game_setup_lines '
    NR == 3 { print "zone box\ncards box Joker" }
    { print }
    NR > setup_lines { print "note \"card0 at line " NR "\"\nnote \"no Joker at line " NR "\"" }
  ' game > gossip
  "$PROGRAM" encode gossip gossip-streams
  if grep -q Joker gossip-streams/s3.jsonl; then echo 's3 was told of the Joker'; exit 1; fi
  "$PROGRAM" log gossip-streams/s3.jsonl > gossip-story
  test "$(grep -c '^[0-9]*: note: (withheld)$' gossip-story)" = $((moves + moves_before_card0))
  test "$(grep -c '^[0-9]*: note: card0 ' gossip-story)" = $((moves - moves_before_card0))
}

# A session with no seed, in which nearly every card is open all the time. One more draw is refused,
# and blames the last shuffle, which two moves follow.
check_open_cards() {
  awk -v cards=$cards -v moves=$moves 'BEGIN {
    print "seats s0 s1"
    print "zone deck"
    print "zone hand seen by s0"
    for (card = 0; card < cards; card++) print "cards deck card" card
    last = cards - 1
    for (turn = 0; turn < moves / 5; turn++) {
      print "shuffle " (turn % 20 == 0 ? "deck" : "hand")
      print "move card" turn % last " card" last " from deck to hand"
      print "shuffle hand"
      print "reveal all in hand to s1"
      print "move all from hand to deck"
    }
  }' > unseeded
  setup_lines=$((3 + cards))
  last_line=$((setup_lines + moves))

  "$PROGRAM" encode unseeded named
  echo 'draw from deck to hand' >> unseeded
  expect_refusal unseeded "unseeded:$((last_line + 1)): the shuffle on line $((last_line - 2)) "
}

# Another, in which each line has to be checked against a whole deck of open cards, since the Bomb goes
# above the last two. Burying it once more and then naming an open card is refused.
check_buried_card() {
  bury="move Bomb from hand to deck at @$((cards - 1))"
  awk -v cards=$cards -v moves=$moves -v bury="$bury" 'BEGIN {
    print "seats s0 s1\nzone deck\nzone hand seen by s0\ncards hand Bomb"
    for (card = 0; card < cards; card++) print "cards deck card" card
    print "shuffle deck"
    for (turn = 0; turn < moves / 4; turn++) {
      print bury
      print "draw from deck to deck at @2"
      print "reveal Bomb in deck to s1"
      print "move Bomb from deck to hand"
    }
  }' > buried
  setup_lines=$((4 + cards))
  shuffle_line=$((setup_lines + 1))
  last_line=$((shuffle_line + moves))

  "$PROGRAM" encode buried buried-streams
  printf '%s\n' "$bury" 'move card7 from deck to hand' >> buried
  expect_refusal buried "buried:$((last_line + 2)): the shuffle on line $shuffle_line left card7 open"
}

write_game
check_plain_game
check_many_notes
check_withheld_notes
check_open_cards
check_buried_card
