# Notes

## Rules that must always hold
1. My stream never contains a face that I wasn't shown, even in a note.
2. Swapping two cards that I never see leaves my stream byte for byte the same. That covers their names
   in a note only while I've seen no copy of either face.
3. After every move, each zone in my view has as many cards as it has on the true table.
4. I can't follow a card through a shuffle of a zone that I can't see.
5. My view never shows a wrong face, and never forgets one that I could have followed.
6. A record with a mistake in it changes none of my streams.
7. Without a `seed` line, no open card leaves a zone that nobody sees for one that a seat sees, or is
   revealed there, unless that line names its face.
8. `decode`, `log` and `deduce` accept the same streams, and none whose faces or shuffles contradict what
   its first line says the seat sees.
9. `deduce` never refuses a true list, and every face's true count in every zone lies within its
   answer, where an omitted zone means 0.
10. Later moves never change what a seat could work out after move N.
11. Adding or removing notes changes nothing that `decode`, `deduce` or `table` prints, and no other
    line of a log.

## Other rules
- To swap just one of several copies of a face, a move may have to choose that card by its position.
- A face in a note doesn't end a card's being open. A note may be nothing but spaces.
- A note can name several faces that overlap, so an unseen `Red` withholds "Red Ten" from a seat that has
  seen the Red Ten. A withheld note isn't sent later, and reads just like one whose text is `(withheld)`.
- Everyone watches which position a card leaves, where it goes and who is shown it. So a player who
  wants to hide which card they chose has to shuffle their hand first, and a card can't go into a deck
  at a secret depth.
- A seat's name may only have letters, digits, `-`, `_` and characters outside ASCII, up to 249
  bytes, and two seats can't differ only in case, since each names a file.
- No name can be empty, or hold a double quote or a control character. Commas separate words as spaces
  do, and `#` starts a comment only at the start of a word. A quoted name needs a space or a comma
  between it and anything else.
- What a word processor puts in is refused where it could be misread. Outside quotes and comments,
  that's a curly double quote, an unusual space such as a no-break one, or an invisible character that
  starts a word. Only LF or CR LF ends a line, and any other line break in a line is a mistake.
- The rule on a `cards` line's words covers its zone's name too, and only the digits 0 to 9.
- The names of all zones, and who sees each, are in every stream. The seed is in none.
- A record always gives the same streams. If there are several `seed` lines, the last counts.
- A face names one card. In `move Ace @2`, the card at @2 is chosen by position, even if it's an Ace.
- A mistake about open cards gives the first such card that the line chooses, and the last shuffle in
  which that card was one of two or more unnamed. An open card that's the only one that a later shuffle
  leaves unnamed stays open, and the earlier shuffle is still the one that's given. A mistake about
  copies gives the shuffle of the open copy that the setup lists first. If a line breaks several rules on
  open cards, its message is for the first that README.md lists.
- A line that finds no cards, such as `move all` from an empty zone, still counts as a move.
- Adding moves to a record only adds lines to its streams.
- `encode` refuses to replace the file that it was given as RECORD, or one with the same contents. It
  can't tell where a record came from if a pipeline changed it on the way.
- `deduce` looks for trouble in this order: the stream, the list's lines, the list's counts, a move that
  isn't there, and then the faces. Damage anywhere in the stream is refused, even after move N, but a
  face that's only seen after move N isn't held against the list.
- Of several faces that no marking fits, `deduce` names one that was seen but isn't listed, or else the
  first listed one that fails on what was seen alone, or else the first that fails as it reasons.
- A list with no lines is true of a table with no cards, and the answer is then just its title.
- A reader that closes the output pipe ends the command with 141.
