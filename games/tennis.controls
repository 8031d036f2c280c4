# Left serves, and there's a rally, until Right aims too low and finds the net.
at 0.3s press left_hit for 40ms
at 1.5s turn right_aim to 85 for 0.4s
at 2.1s press right_hit for 40ms
at 3.2s turn left_aim to 60 for 0.5s
at 4.0s press left_hit for 40ms
at 5.0s turn right_aim to 20 for 0.5s
at 5.8s press right_hit for 40ms
