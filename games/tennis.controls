# Left serves, and there's a rally, until Right aims too low and finds the net.
at 0.3s press left_hit for 40ms
at 1.5s turn right_aim to 85 for 0.4s
at 2.1s press right_hit for 40ms
at 3.2s turn left_aim to 60 for 0.5s
at 4.0s press left_hit for 40ms
at 5.0s turn right_aim to 20 for 0.5s
at 5.8s press right_hit for 40ms

# The ball crosses three times, and the net stops the fourth.
watch is_right: y, vx
watch in_net: x, y
expect 2 times is_right
expect never in_net to 5.8s
expect sometime in_net from 5.8s
at 9s expect x > 0
