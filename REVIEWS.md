# Reviews

## 2027-01-09, at b2fffbb
I found two bugs, both in the advice on scalings, and both need a comparator that's right on its
edge. I found no wrong voltage, overload, watch or trace, and no panic.

### Bugs
**1. A run that one `scale` line cures is called incurable, and gets no scalings.**

    knob lift = 200.1
    scale lift 1/4
    comparator held = lift > 200.1
    integrator vy = 240 held - 240
    integrator y = vy
    knob other = 150

- Input: that patch, with `--for 30s --auto-scale`.
- Right answer: `scale other 1/2`, and exit code 0. Only `other` overloads, and nothing reads it.
  `vy` and `y` stay at 0 throughout. With that line added by hand, the run has no overload.
- What it did: it printed `No scaling can cure this run, since these go beyond ±102400: y, at tick
  239305`, told the student to look for wrong feedback, and exited with 1. Its own meters, just
  above, give `y` a peak of 0.00 V.
- At the default 10 s it suggests `scale vy 1/32` and `scale y 1/256` too, for parts that never
  move. NOTES.md says that a scale that already holds its part is left alone.
- A patch with no scales can get the same message. This one does with `--for 30s`, though adding
  `scale thrust 1/8` cures it:

      knob thrust = 200.1
      comparator fires = thrust > 200.1
      integrator vy = 240 fires
      integrator y = vy

**2. A new scale can leave a peak above 90 V (minor).**
- Input: `knob k = 200.1`, `comparator c = k > 200.1` and `summer s = 380 c`, with `--auto-scale`.
- Right answer: if `s` gets a scale, it's 1/8, for 47.50 V. NOTES.md says that a new scale leaves a
  part's peak at 90 V or less where it can.
- What it did: `scale s 1/4`, with a peak of 95.00 V.

### For the owner to decide
README.md or NOTES.md names each of these gaps. I tried each, and each could hurt a student.
- **Scalings can change the game with no warning, and a serve now makes that easy to meet,** since a
  held ball is exactly level with its paddle. Take `knob paddle = 20.1`, `knob serve = 1`,
  `integrator y = 30 from paddle reset serve` and `comparator above = y > paddle`, with the controls
  `at 1s set serve to 0` and `expect never above to 1s`. That passes as it's written. With
  `--auto-scale`, `above` is on from tick 0 and it fails. With the paddle at 20.3 it passes both
  ways. Should a run warn when scaling changes a switch?
- **A ball can't be served from a paddle that's worked out from the ball.**
  `integrator y = 10 from paddle reset s` with `summer paddle = 0.8 y` is refused as a loop, and so
  is `from -vx` on `vx`. This is the open question in NOTES.md.
- **A written tie isn't always a tie.** With `knob k = 0.3`, `expect never 10 k > 3` fails at tick
  0. With `f` at 1000, `from 0.1 f` overloads.
- **One runaway hides every scaling.** With `knob k = 150` and `integrator y = 20000`, `k` gets none.
- **A part named `tick`** gives a trace the heading `tick,seconds,tick`.

### What I tried
- About 13,500 generated patches with sums in their `from`, mixed scales, extreme numbers, shuffled
  lines and scripted knobs, for up to 56,000 ticks. Overloads, traces, watches and exit codes matched
  my own model exactly, and every suggested scaling cured its run in that model.
- The benchmark, against the build from before the last ticket. Every file was the same, and the
  times were close.
- Empty files, odd blanks and encodings, parts named like keywords, moves that meet, and a run of
  200,001 s.
- Results saved through links, over the inputs, over each other, to pipes and devices, and with
  writes that fail partway. No input or earlier result was lost. An interrupted run leaves a hidden
  draft, which the next save to that name removes.
- Large cases, such as 200 balls served from one paddle, 5,000 turning knobs and 10,000 lines. Each
  took under 5 s, but for one that no student is likely to write. With a chain of summers after `s`
  in a patch like bug 2's, finding scalings took 1 s for 1,600 of them and 13 s for 6,400.
- Tennis's photo and film, read by another GIF decoder and looked at.

## 2027-01-09, a second review, at 1cb08aa
The code is as it was for the review above, so its bugs and questions still stand. I looked at the
pictures, long runs, the number of cores and the command line. I found one new bug, which is minor,
and an ordinary game that meets bug 1.

### Bugs
**Bug 1 again, in a game with no written tie.** The review above and README.md put it down to a
comparator that's right on its edge, but a student can meet it without setting one there. This ball
bounces on a moving paddle, and is out if it goes too high:

    integrator p = 9 q from 10
    integrator q = -9 p - 0.01 q
    integrator y = vy from 53
    integrator vy = 6000 squash - 240
    comparator touches = y < p - 40
    relay squash = p - 40 - y - 0.004 vy if touches - out after 2ms
    comparator is_high = y > 80
    relay out = 1 if is_high + out

- Input: that patch, with `--for 60s --auto-scale`.
- Right answer: a scale for `vy`, which is the only part that overloads. With `scale vy 1/4` or
  `scale vy 1/8` added by hand, the run has no overload and exits with 0. At least, it shouldn't say
  that no scaling can cure it.
- What it did: it printed `No scaling can cure this run, since these go beyond ±102400: y, at tick
  400397`, gave no scalings, and exited with 1. Its meters give `y` a peak of 53.00 V.
- With `--for 120s`, 8 of the 80 whole starts for `y` from -20 to 59 got that message, and
  `scale vy 1/8` cured all 8. So try a fix on this game too.

**3. A large circle isn't drawn round, or where it is (minor).**
- Input: `circle 0, -1050 radius 1000`, as the ground of a moon, with `--photo`. `spot 70, -52.45`
  is a lander that rests on it.
- Right answer: a smooth arc through 0, -50 and 70, -52.45. README.md says that it shows a circle,
  and neither it nor NOTES.md limits the radius.
- What it did: it drew a roof of two straight lines, with a point at 0, -50. At x = 70 that's at
  y = -56.8, ten pixels too low, so the lander floats above the ground. The printed screen has the
  same roof. `circle 100, -1045 radius 1000` is drawn as one straight line.
- A circle that fits on the screen is off by about a pixel at most.

### For the owner to decide
- **A press that's just as long as a relay's delay works only at some times.** Take `knob b = 0` and
  `relay r = 1 if b after 40ms`. `at 1s press b for 40ms` pulls it in, but `at 2.1s press b for 40ms`
  doesn't. That follows from NOTES.md's rounding, which gives the presses 328 and 327 ticks and the
  delay 328. But README.md says that a relay moves once its coil has been on for the whole time.
- **A spring with no friction gains energy, and nothing tells the student.**
  `integrator x = 100 v from 10` with `integrator v = -100 x` would swing between ±10 on a real
  machine. Here it overloads at 3.8 s, and with `--for 20s` the run says to look for feedback with
  the wrong sign. An undamped ball likewise bounces higher and higher. That comes of advancing in
  ticks from one instant, as SPEC.md asks. Should README.md and that advice mention damping?

### What I tried
- About 1,850 generated games of up to 12 s, with up to 130 spots, lines and circles that were fixed,
  moving, gated or far off the screen. Another GIF decoder read each photo and every frame of each
  film. Every pixel was within the bounds that my own model of the beam and its fading gave, taking a
  circle as 32 sides. The printed screen matched the photo.
- 143 generated games of 13 to 50 minutes, 7 of them with a photo and a film.
- All of those ran with `STET_CORES` from 1 to 16, and half with `--auto-scale`. Their traces,
  watches, counts and the overloads of the run that's shown matched a model that takes every tick.
- Both sample games for 100,000 s, with a photo and a trace, which took 5 s and 19 s. README.md's
  first patch and its report of the hole are as it prints them.
- Odd values for `--for` and `--every`, empty, repeated and swapped arguments, a piped patch, and a
  full or closed standard output.
- Six runs that saved one film and one trace at the same time. Both files were whole and right, and
  no draft was left.
