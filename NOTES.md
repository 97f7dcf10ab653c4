# Notes

## Open questions about the spec
- **What does it mean to swap two cards?** Here the two cards trade faces, and every movement stays
  as it was. In a record, that's exchanging their names on every line. Exchanging them in the setup
  alone, while a later move still asks for one by its face, makes that move take a card from another
  position. The other players can watch that, so it's a different session.
- **When should a shuffle break the trail?** Here it does for each seat that can't see the zone, if
  the zone holds two cards or more. A seat that sees the zone keeps its handles.
- **Can a move be secret?** Not here. Everyone watches every move, including which position a card
  leaves and who is shown it. Only faces and the outcomes of shuffles are hidden. A player who wants
  to hide which card they chose has to shuffle their hand first.
- **Is a deduced face known?** Not here. A view holds what the seat saw and could follow by eye, even
  where counting cards would tell it more.

## Rules that must always hold
1. My stream never contains a face that I wasn't shown.
2. Swapping two cards that I never see leaves my stream byte for byte the same.
3. After every move, each zone in my view has as many cards as it has on the true table.
4. I can't follow a card through a shuffle of a zone that I can't see.
5. My view never shows a wrong face, and never forgets one that I could have followed.
6. A record with a mistake in it changes none of my streams.
