#!/bin/sh
# Runs deduce in the built program, $PROGRAM, on six seats and 100 cards, with a hand shuffled before
# every play. Each answer has to come in a few seconds, and to hold the true table.
set -eu

# Writes a game with that many moves and different faces, and its list. Some cards are passed on or
# burned face down, and the deck is made again whenever it runs out.
write_game() {
  awk -v moves="$1" -v faces="$2" 'BEGIN {
    print "seats s0 s1 s2 s3 s4 s5\nseed 1\nzone deck\nzone burn\nzone discard seen by all"
    for (seat = 0; seat < 6; seat++) print "zone hand" seat " seen by s" seat
    for (card = 0; card < 100; card++) {
      print "cards deck card" card % faces
      print "card" card % faces " in deck" > "list"
    }
    play("shuffle deck")
    for (seat = 0; seat < 6; seat++) play("draw 7 from deck to hand" seat)
    deck = 58
    for (turn = 0; moves > 0; turn++) {
      hand = "hand" turn % 6
      if (deck == 0) {
        play("move all from discard to deck")
        play("move all from burn to deck")
        play("shuffle deck")
        deck = 58
      }
      play("shuffle " hand)
      if (turn % 7 < 2) {
        other = "hand" (turn + 1) % 6
        play("draw from " hand " to " other)
        play("move bottom from " other " to " hand)
      } else {
        play("draw from " hand " to " (turn % 7 == 2 ? "burn" : "discard"))
        play("draw from deck to " hand)
        deck--
      }
    }
  }
  function play(line) { if (moves-- > 0) print line }' > game
}

# Checks seat s0's deductions after a move, which may take that many seconds.
check() {
  timeout "$2" "$PROGRAM" deduce streams/s0.jsonl list --after "$1" > deduced
  "$PROGRAM" table game --after "$1" > table
  awk -F '[ ,]+' '
    FNR == 1 { next }
    FILENAME == "table" { for (i = 3; i <= NF; i++) count[$i, $1]++; next }
    {
      for (i = 2; i < NF; i += 2) {
        ends = split($(i + 1), range, "-")
        truth = count[$1, $i] + 0
        if (truth < range[1] + 0 || truth > range[ends] + 0) print $1 " has " truth " in " $i
        covered += truth
      }
    }
    END { if (covered != 100) print "the answer covers " covered " cards" }
  ' table deduced > wrong
  if [ -s wrong ]; then cat wrong; exit 1; fi
}

for faces in 100 13; do
  write_game 2000 $faces
  "$PROGRAM" encode game streams
  for move in 0 777 2000; do check $move 5; done
done

write_game 100000 100
"$PROGRAM" encode game streams
check 100000 60
