# Gold on a Bag of Air

A game for the terminal. You're a salvage diver, floating heavy finds out of a wreck on bags of air
that swell as they rise.
