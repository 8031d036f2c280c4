# Tennis for two, seen from the side. Each player has a knob to aim with, and a button to hit.

knob left_aim = 70   # how fast a hit sends the ball upward
knob left_hit = 0
knob right_aim = 70
knob right_hit = 0
knob serve = 0       # puts the ball back at the left

integrator x = vx from -70 reset serve
integrator y = vy from -5 reset serve
integrator vx = 300 left_x + 300 right_x + 3000 net_push - 0.25 vx reset serve
integrator vy = 300 left_y + 300 right_y + 3000 ground_push - 0.25 vy - 110 reset serve

# A hit pulls the ball's velocity toward the player's, but only on that player's side of the net.
comparator is_right = x > 0
summer left_swing = left_hit - is_right
summer right_swing = right_hit + is_right - 1
relay left_x = 95 - vx if left_swing
relay left_y = left_aim - vy if left_swing
relay right_x = -95 - vx if right_swing
relay right_y = right_aim - vy if right_swing

# The ground is a stiff spring that's only switched in while the ball touches it.
comparator is_down = y < -37
relay ground_push = -37 - y - 0.003 vy if is_down after 2ms

# So is the net, which is softer, and pushes the ball back to whichever side it's on.
comparator is_low = y < -18
comparator past_left = x > -4
comparator past_right = x > 4
comparator in_net = is_low + past_left - past_right > 1.5
relay net_push = 8 is_right - 4 - x - 0.016 vx if in_net after 2ms

# Turning a fast ball around takes more than 100 V.
scale left_x 1/2
scale left_y 1/4
scale right_x 1/2
scale right_y 1/4
scale vy 1/2

spot x, y
line -88, -40 to 88, -40
line 0, -40 to 0, -20
