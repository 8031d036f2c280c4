# Reviews

## 2027-01-09, at b2fffbb
I found two bugs, both in the advice on scalings, and both need a comparator that's right on its
edge. I found no wrong voltage, overload, watch or trace, and no panic.

### Bugs
**1. A run that one `scale` line cures is called incurable, and gets no scalings.**

    knob lift = 200.1
    scale lift 1/4
    comparator held = lift > 200.1
    integrator vy = 240 held - 240
    integrator y = vy
    knob other = 150

- Input: that patch, with `--for 30s --auto-scale`.
- Right answer: `scale other 1/2`, and exit code 0. Only `other` overloads, and nothing reads it.
  `vy` and `y` stay at 0 throughout. With that line added by hand, the run has no overload.
- What it did: it printed `No scaling can cure this run, since these go beyond ±102400: y, at tick
  239305`, told the student to look for wrong feedback, and exited with 1. Its own meters, just
  above, give `y` a peak of 0.00 V.
- At the default 10 s it suggests `scale vy 1/32` and `scale y 1/256` too, for parts that never
  move. NOTES.md says that a scale that already holds its part is left alone.
- A patch with no scales can get the same message. This one does with `--for 30s`, though adding
  `scale thrust 1/8` cures it:

      knob thrust = 200.1
      comparator fires = thrust > 200.1
      integrator vy = 240 fires
      integrator y = vy

**2. A new scale can leave a peak above 90 V (minor).**
- Input: `knob k = 200.1`, `comparator c = k > 200.1` and `summer s = 380 c`, with `--auto-scale`.
- Right answer: if `s` gets a scale, it's 1/8, for 47.50 V. NOTES.md says that a new scale leaves a
  part's peak at 90 V or less where it can.
- What it did: `scale s 1/4`, with a peak of 95.00 V.

### For the owner to decide
README.md or NOTES.md names each of these gaps. I tried each, and each could hurt a student.
- **Scalings can change the game with no warning, and a serve now makes that easy to meet,** since a
  held ball is exactly level with its paddle. Take `knob paddle = 20.1`, `knob serve = 1`,
  `integrator y = 30 from paddle reset serve` and `comparator above = y > paddle`, with the controls
  `at 1s set serve to 0` and `expect never above to 1s`. That passes as it's written. With
  `--auto-scale`, `above` is on from tick 0 and it fails. With the paddle at 20.3 it passes both
  ways. Should a run warn when scaling changes a switch?
- **A ball can't be served from a paddle that's worked out from the ball.**
  `integrator y = 10 from paddle reset s` with `summer paddle = 0.8 y` is refused as a loop, and so
  is `from -vx` on `vx`. This is the open question in NOTES.md.
- **A written tie isn't always a tie.** With `knob k = 0.3`, `expect never 10 k > 3` fails at tick
  0. With `f` at 1000, `from 0.1 f` overloads.
- **One runaway hides every scaling.** With `knob k = 150` and `integrator y = 20000`, `k` gets none.
- **A part named `tick`** gives a trace the heading `tick,seconds,tick`.

### What I tried
- About 13,500 generated patches with sums in their `from`, mixed scales, extreme numbers, shuffled
  lines and scripted knobs, for up to 56,000 ticks. Overloads, traces, watches and exit codes matched
  my own model exactly, and every suggested scaling cured its run in that model.
- The benchmark, against the build from before the last ticket. Every file was the same, and the
  times were close.
- Empty files, odd blanks and encodings, parts named like keywords, moves that meet, and a run of
  200,001 s.
- Results saved through links, over the inputs, over each other, to pipes and devices, and with
  writes that fail partway. No input or earlier result was lost. An interrupted run leaves a hidden
  draft, which the next save to that name removes.
- Large cases, such as 200 balls served from one paddle, 5,000 turning knobs and 10,000 lines. Each
  took under 5 s, but for one that no student is likely to write. With a chain of summers after `s`
  in a patch like bug 2's, finding scalings took 1 s for 1,600 of them and 13 s for 6,400.
- Tennis's photo and film, read by another GIF decoder and looked at.
