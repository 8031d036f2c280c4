# Hole in the floor. A ball bounces along, and the player sets its speed so that it drops in.
#
# The numbers are in the screen's units, and some go beyond 100 V. Nothing here has been scaled
# yet, so run it once to see what overloads, and again with --auto-scale.

knob speed = 40
knob gravity = 240

relay vx = 0 if sunk else speed after 2ms
integrator x = vx from -70 reset serve
integrator y = vy from 55 reset serve
integrator vy = 6000 squash - gravity reset serve

# While the ball touches the floor, a relay switches in a stiff spring with a little damping.
comparator is_low = y < -47
relay squash = -47 - y - 0.002 vy if is_low - sunk after 2ms

# The ball is sunk if it's low and falling over the hole. The relay's contact feeds its own coil,
# so it stays pulled until the next serve.
comparator past_near_edge = x > 38
comparator past_far_edge = x > 52
comparator is_falling = vy < 0
comparator drops_in = is_low + is_falling + past_near_edge - past_far_edge > 2.5
relay sunk = 1 if drops_in + sunk - 2 serve after 1ms

# The next ball is served soon after this one has gone.
comparator is_below = y < -100
comparator is_beyond = x > 85
relay serve = 1 if is_below + is_beyond after 250ms

spot x, y
line -85, -50 to 36, -50
line 54, -50 to 85, -50
circle 0, 75 radius 8 if sunk  # the winner's lamp
