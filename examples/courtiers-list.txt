# What the rulebook of the game in courtiers.txt tells everyone about the setup.
Guard Guard Guard Priest Baron Maid Prince King Countess "Crown Princess" in deck
