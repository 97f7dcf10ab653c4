# The first turns of a small bluffing game for three.
seats ann bob cy

zone deck                      # nobody sees these faces
zone ann-hand seen by ann
zone bob-hand seen by bob
zone cy-hand seen by cy
zone discard seen by all
cards deck Guard Guard Guard Priest Baron Maid Prince King Countess "Crown Princess"

shuffle deck to Priest Baron Guard King Maid Guard Prince   # 1: the rest fall at random
draw from deck to ann-hand                                  # 2
draw from deck to bob-hand                                  # 3
draw from deck to cy-hand                                   # 4

draw from deck to ann-hand                                  # 5
move Priest from ann-hand to discard                        # 6
reveal all in bob-hand to ann                               # 7: the Priest looks at a hand

draw from deck to bob-hand                                  # 8
shuffle bob-hand to Baron Maid                              # 9: Bob mixes his two cards
move Maid from bob-hand to deck at bottom                   # 10: which one went back?
