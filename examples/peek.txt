seats ann bob
zone deck
zone ann-hand seen by ann
zone bob-hand seen by bob
cards deck Ace King Queen Jack Ten

shuffle deck to King Ace Ten     # move 1: these end up on top
draw from deck to ann-hand       # 2
draw 2 from deck to bob-hand     # 3
reveal Ace in bob-hand to ann    # 4
shuffle bob-hand                 # 5
