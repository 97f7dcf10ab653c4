import ./record

const game = """
  seats ann bob
  zone deck
  zone hand seen by ann
  cards deck Ace King  # Comments stay out of the streams.
  shuffle deck to King Ace
  draw from deck to hand
  shuffle hand
  reveal top in deck to bob
  """

test "the stream of a seat that draws a card" {
  expect split(record.parse(game), "ann").text().lines() == [
    `{"seat":"ann","zones":[{"name":"deck","seen_by":[]},{"name":"hand","seen_by":["ann"]}]}`,
    `{"event":{"type":"add","card":1,"zone":0}}`,
    `{"event":{"type":"add","card":2,"zone":0}}`,
    `{"event":{"type":"end","move":0}}`,
    `{"event":{"type":"shuffle","zone":0,"first":3}}`,
    `{"event":{"type":"end","move":1}}`,
    `{"event":{"type":"move","card":3,"from":0,"to":1,"depth":0},"face":"King"}`,
    `{"event":{"type":"end","move":2}}`,
    `{"event":{"type":"reorder","zone":1,"cards":[3]}}`,
    `{"event":{"type":"end","move":3}}`,
    `{"event":{"type":"reveal","card":4,"zone":0,"seats":["bob"]}}`,
    `{"event":{"type":"end","move":4}}`,
  ]
}

test "the other seat gets only the face that's revealed to it" {
  expect split(record.parse(game), "bob").messages.filter_map(message => message.face) == ["Ace"]
}
