# Reviews

## 2027-01-07, at 7ccb63c

**No bug found.** I read the code, and tried these on the built program:
- About 12,000 generated sessions with notes and repeated faces, against a separate model written from
  README.md. `log`, `decode` and `table` agreed with it. So did about 22,000 runs of `deduce`, with true
  and false lists, where the model listed every marking.
- Those streams with a line dropped, repeated or edited, and the example's stream cut at every byte.
  Nothing panicked, the three commands refused alike, and a cut was accepted only right after a move.
- Odd notes and seat names: keywords, quotes, `#`, backslashes, control characters, emoji, other scripts,
  a 249-byte seat, a 30 MB note and two million notes on one move.
- Pipes, links, a file given twice over, a record in its own output folder, and output that can't be
  written.
- `deduce` on five styles of play with six seats and 100 cards. 100,000 moves took under a second.

### For the owner to decide
README.md or NOTES.md names each of these gaps, and you've settled some before. I tried them, and they
could still mislead someone. The records have no `seed` line, nobody sees `deck` or `burn`, each hand is
seen by its player, and `/` separates lines.

1. **Should a made-up burn be allowed to change what a seat knows, with no warning?**
   `cards deck Guard King / cards ann-hand Guard / shuffle deck / draw from deck to burn /
   move Guard from ann-hand to deck at bottom / move Guard from deck to bob-hand`.
   Say that the King was burned, and Bob drew the top card. The tool burns the Guard, and gives Bob
   Ann's copy from the bottom. Her log says `#3 Guard goes from deck to bob-hand`, and `deduce` is sure
   that he has it. With `cards deck King Guard`, she doesn't know his card. With no second copy, a true
   record can be refused instead, as in `there's no Ace in deck`.
2. **Should a view mark an order that was made up?**
   `cards ann-hand Ace King / shuffle ann-hand / move all from ann-hand to deck / draw from deck to burn`.
   Ann's log and `deduce` say that the King was burned. With `cards ann-hand King Ace`, it's the Ace.
3. **May a note give away a hidden card?** After Bob's hidden draw, `note "Bob drew the King"` is in
   Ann's stream and log, though `deduce` still gives her `bob-hand 0-1`. This is NOTES.md's open question.
4. **Should `shuffle deck to all` leave the cards open?** It names no face, but keeps the old order, and
   a plain `draw` into a hand is then accepted.
5. **Does it matter that seed 0 can be replayed?** Ann sees Bob's Ace and King, and then comes
   `shuffle bob-hand`. Her stream has `#3` if he burns the Ace, and `#4` if he burns the King. A player
   who's given that stream and has the tool could tell which.
6. **Should a stream show that it's whole, and which record it's from?** One that's cut right after a move
   reads as a shorter session, one with a face renamed throughout is accepted, and an `encode` that fails
   partway exits with 3 and leaves only some seats' streams new.

## 2027-01-07, at 5f70dac

**No bug found.** I read the code, and tried what the review above didn't:
- About 11,000 runs of `deduce` on games of up to 300 moves and ten hands, with true and false lists,
  against a separate model that follows each handle. Every answer and refusal agreed.
- `deduce` on 16 more styles of play, such as drafting, deck building, secret votes and 100 face-down
  zones. 32,000 moves took a second at most, and none of 2,200 random games of 100 cards and 2,000 moves
  took over 0.05 s. Every answer held the true table.
- 400 records without notes, on the builds from before each of the last three tickets. The streams were
  byte for byte the same as today's.
- Two `encode`s into one folder at once, some killed partway, and `decode` meanwhile. No stream was ever
  half written, and the next `encode` left no stray file.
- Every Unicode character in a face, through `encode`, `decode`, `log` and `deduce`, and the names that
  `deduce` printed read back as a list.
- Odd command lines, values of `--after`, and folders: nested, linked, and with names that aren't UTF-8.
- One shuffle of four cards under 4,800 seeds, which gave the 24 orders evenly.

### For the owner to decide
The six questions above still stand. These records are written in the same way.

7. **Should a named draw be allowed to shift a card whose place is known?** This is like question 1, but
   needs no second copy, and the card that goes astray isn't open.
   `cards deck Ace King / cards ann-hand Bomb / shuffle deck / move Bomb from ann-hand to deck at @2 /
   move Ace from deck to bob-hand / draw from deck to burn`.
   Say that Bob drew the top card, so the Bomb was burned. Ann's `deduce` says `Bomb burn 1`. With
   `cards deck King Ace`, the Ace is taken from under the Bomb, and it says `Bomb deck 1`, with no warning.
8. **Should a `cards` line be refused if it looks miswritten?** Both of these follow the rules, and
   change the number of cards with no warning. `cards ann-hand Agent #1 Agent #2 King` is one card and a
   comment. `cards ann-hand 'Red Ten'` is two cards, and so are `‘Red Ten’` and `«Red Ten»`, though curly
   double quotes are refused.
9. **Should two `encode`s into one folder take turns?** With two different records for the same seats,
   both exit with 0, and in 140 of 200 tries the folder was left with some streams from each. As in
   question 6, nothing in the streams shows that.

## What the owner has since decided
Questions 1, 2, 3, 7 and 8 are settled: those records are refused, and that note is withheld, as
README.md says. Questions 4, 5, 6 and 9 stay as they are.
