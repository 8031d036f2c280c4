# The first ball skips over the hole, so the player slows the second one down.
at 4.2s set speed to 32
