# The first ball skips over the hole, so the player slows the second one down.
at 4.2s set speed to 32

# As the patch is written it overloads, so try these with --auto-scale too.
watch sunk: x, vy
watch serve
expect never sunk to 4.2s
expect 1 times sunk
expect 2 times serve
at 8.2s expect sunk
