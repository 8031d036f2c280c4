# Analog Game Patchboard

This is a simulated analog computer, on which students build games the way early laboratories did.
You write a *patch*, which wires integrators to knobs, comparators and slow relays, and you script
the players' hands. A trial run draws the round screen and reports each part that *overloads*, by
going beyond ±100 V. It then suggests scalings that keep every part in range.

Most of this page is for students who are writing games. The last two sections, on how it runs
quickly and on what's proved, are for programmers.

## A first patch
This patch bounces a ball along a floor. Save it in the project's folder as ball.patch.

    knob gravity = 90
    integrator x = 14 from -70
    integrator y = vy from 60
    integrator vy = 3000 squash - gravity

    # While the ball is in the floor, a relay switches in a stiff spring with some damping.
    comparator is_low = y < -40
    relay squash = -40 - y - 0.002 vy if is_low after 2ms

    spot x, y
    line -80, -43 to 80, -43

In that folder, build the tool and run the patch:

    stet build -o tmp/patchboard
    tmp/patchboard run ball.patch

The run prints the ball's path over ten seconds, and then each part's meter:

                      ⣀⣀⡠⠤⠤⠤⠤⠤⠤⢄⣀⣀
                 ⣀⠤⠖⠊⠉            ⠉⠑⠲⠤⣀
              ⣠⠔⠋                      ⠙⠢⣄
           ⢀⡤⠊                            ⠑⢤⡀
          ⡠⠋                                ⠙⢄
        ⢀⠞  ⠰⣦                                ⠳⡀
       ⢠⠋    ⠸⡆                                ⠙⡄
      ⢠⠇      ⢿                                 ⠸⡄
      ⡎       ⠸⡇                                 ⢱
     ⢸         ⣷                                  ⡇
     ⡎         ⢹⡀                                 ⢱
     ⡇         ⢸⡇   ⣀                             ⢸
     ⡇          ⣧ ⢀⡾⠛⣷⡀                           ⢸
     ⢇          ⢿ ⣸⠃ ⠸⣇ ⢠⡾⢷⡄                      ⡸
     ⢸          ⢸⣄⡟   ⢿⣀⡿ ⠈⣿⡀⣼⠟⢷⡀⢀⣤⣄              ⡇
      ⢇         ⠘⣿⠇   ⢸⣿⠇  ⢸⣷⡏ ⠘⣷⣾⠁⢻⣦⡾⢻⣆⣴⣦⣀⣤     ⡸
      ⠘⡆  ⣤⣤⣤⣤⣤⣤⣤⣿⣤⣤⣤⣤⣤⣿⣤⣤⣤⣤⣿⣥⣤⣤⣿⣧⣤⣬⣿⣥⣤⣿⣧⣼⣿⣥⣤⣤  ⢰⠃
       ⠘⣄                                      ⣠⠃
        ⠈⢦                                    ⡴⠁
          ⠑⣄                                ⣠⠊
           ⠈⠓⢄                            ⡠⠚⠁
              ⠙⠢⣄                      ⣠⠔⠋
                 ⠉⠒⠦⢄⣀            ⣀⡠⠴⠒⠉
                      ⠉⠉⠑⠒⠒⠒⠒⠒⠒⠊⠉⠉

    At tick 81920 (10.0000 s):
    part     kind         value  scale      peak
    gravity  knob         90.00          90.00 V
    x        integrator   70.00          70.00 V
    y        integrator  -34.83          60.00 V
    vy       integrator    2.60         100.00 V
    is_low   comparator    0.00           1.00 V
    squash   relay         0.00           1.75 V

    Overload: integrator vy, first at tick 9103 (1.1112 s)

    Put these scalings in the patch, or use --auto-scale:
      scale vy 1/2

The ball falls faster than 100 a second, so `vy` overloads. Add the line `scale vy 1/2` to the
patch, and it runs with no overload.

## Running a game
`run` takes a patch, and then a file of controls if the game has players. There are two sample games
in games/ to try it on:

    tmp/patchboard run games/tennis.patch games/tennis.controls --film tmp/tennis.gif
    tmp/patchboard run games/hole.patch games/hole.controls
    tmp/patchboard run games/hole.patch games/hole.controls --auto-scale --photo tmp/hole.gif

The first run saves a rally as an animation, which a browser can play. The second overloads. The
third cures that, and saves a long exposure of the screen.

A run lasts 10 s, or until 1 s after the controls end if that's later, unless you give it a length
such as `--for 30s`. `--trace FILE` saves the parts' values as CSV, and `run --help` lists every
option. `tmp/patchboard check ball.patch` prints the order in which a patch's parts are evaluated,
without running it.

The exit code is 2 if a file or an option is refused, or if a picture or a trace can't be saved.
Otherwise it's 1 if an overload remains, 3 if an expectation is failed or unchecked, and 0 if all is
well.

## Patches
A patch has one statement on each line, in any order, and `#` begins a comment. A SUM adds up parts
with gains, and constants, as in `2 x - 0.5 vy + 10`. A sum is *on* when it's above 0.5. What's in
brackets can be left out.

| Statement | What it does |
|-|-|
| `knob NAME = NUMBER` | Gives a value that a player can change. |
| `summer NAME = SUM` | Gives the sum. |
| `integrator NAME = SUM [from SUM] [reset SUM]` | Changes by the first sum each second. It starts at the value of its `from`, or 0, and is held at that sum while the reset is on. |
| `comparator NAME = SUM > SUM`, or `<` | Gives 1 while that's true, and otherwise 0. |
| `relay NAME = SUM if COIL [else SUM] [after TIME]` | Gives the first sum while it's pulled in, and otherwise the second, or 0. It starts released, and moves once the sum COIL has been on, or off, for the whole time, which is 8ms if it isn't given. |
| `scale NAME 1/4` | Makes the part use a quarter of the volts. The gains around it make up for that, so no other line changes. Scales are powers of two, down to 1/1024. |
| `spot X, Y [if SUM]` | Shows a dot, while the sum is on. Each coordinate is a sum. |
| `line X, Y to X, Y [if SUM]` | Shows a line. |
| `circle X, Y radius SUM [if SUM]` | Shows a circle. |

The screen has a radius of 100, with 0, 0 in the middle and y going up. Its one beam spends 32 of
each second's 8,192 ticks on an object, and then switches to the next, so a crowded screen flickers.
A circle of any size is drawn within half a unit of its outline, so `circle 0, -1050 radius 1000`
makes a moon's ground. A line's ends stop at ±102,400, so a line to a point beyond that has the
wrong slope.

Every feedback loop has to go through an integrator's input or reset, or a relay's coil. A `from`
is no delay, since it acts at once at tick 0.

## Scalings
Scalings are only suggested, so that you can see what an overload does, unless `--auto-scale` asks
for them. Then the report still lists the overloads of the patch as it's written, but the meters,
the pictures and the trace are of the scaled run.

A run that overloads has up to two searches for scalings:
1. The first plays the game with its own scales, but with room for values up to ±102,400 in the
   game's units, and picks scales for the peaks that it sees. If a part still overloads with those,
   its scale is halved.
2. If that finds nothing, the second starts again from the patch as it's written. It halves the
   scale of every part that overloads and runs again, until nothing overloads. It gives up when a
   part overloads at 1/1024.

Once either has a cure, the newly scaled parts that peak above 90 V are halved again, unless that
passes 1/1024 or brings back an overload.

If both fail, the report lists the parts that went beyond ±102,400 in the first. The searches can
miss a cure, since other scales round differently, and so may play another game.

## Damp your springs
The machine advances in ticks, so a spring or a bounce with no damping gains energy. This one swings
ever wider, though it's wired correctly, and in the end no scale holds it:

    integrator x = 100 v from 10
    integrator v = -100 x

To hold a spring level, multiply its two gains and divide by 8,192, and damp it by that much. Here
that's `integrator v = -100 x - 1.220703 v`. With more it dies away, and with less it still grows.

## Leave a margin
Numbers and times are rounded, and a scale changes how. That can tip a tie either way, with no
warning, so don't let a game depend on one:
- **In a comparison.** With `knob k = 200.1`, `k > 200.1` is on at some scales and off at others.
  Write `k > 200` or `k > 200.2`, whichever you mean.
- **Between a served ball and its paddle.** A ball that starts `from paddle` may be just above it or
  just below. Start it `from paddle + 1`.
- **Between a press and a relay's delay.** A press of 40ms pulls in a relay of 40ms at 1s, but not at
  2.1s. Press for 41ms or more.

## Controls
A second file scripts the players. Its lines can be in any order too. These are for tennis:

    at 0s set left_aim to 75
    at 0.3s press left_hit for 40ms  # sets the knob to 1, and then to 0
    at 1s turn right_aim to 90 for 0.5s
    at 2.1s press right_hit for 40ms

## Serving from the paddle
A `from` can name parts of any kind, so a ball can start wherever the player has put the paddle:

    knob paddle = 20
    knob serve = 0
    integrator y = 10 from paddle + 5 reset serve

At tick 0, `y` has the value that its `from` has then, which is 25. These controls move the paddle,
which doesn't move the ball in flight, and then serve it again from -25:

    at 1s set paddle to -30
    at 2s press serve for 0.5s

A reset acts on the next tick, so while it's held the ball rides on the paddle, one tick behind. A
start that's beyond the rails overloads the integrator, and gets a scaling like any other overload.

## Watches and expectations
The controls can also say what to look out for, and what should happen. A TEST is a sum, which is on
above 0.5, or `SUM > SUM` or `SUM < SUM`, in the game's units. It *comes on* at a tick where it's on
but was off the tick before, and it's off before tick 0.

| Line | What it does |
|-|-|
| `watch TEST [from TIME] [to TIME] [: NAME, NAME ...]` | Lists the first 100 times that the test comes on or goes off, with the named parts' values, and counts every time that it comes on. |
| `expect always TEST [from TIME] [to TIME]` | Wants the test on at every tick. `never` wants it on at none, and `sometime` at one or more. |
| `expect N times TEST [from TIME] [to TIME]` | Wants it to come on exactly N times, for a whole N from 0 to 100,000. |
| `at TIME expect TEST` | Wants it on at that tick. |

`from` and `to` give a window, which includes both ends and is otherwise the whole run. Times round
up to ticks, and by default a run goes on until 1 s after the latest of them.

Both sample scripts have a few. Tennis watches the ball cross the net, and expects that only the
last shot hits it. The hole watches each serve and the ball being sunk, and expects that only the
second ball is. That's only so once it's scaled, so without `--auto-scale` its report ends:

    On: serve, at tick 33793 (4.1251 s)
    Off: serve, at tick 35842 (4.3752 s)
    On: serve, at tick 77571 (9.4691 s)
    Off: serve, at tick 79620 (9.7192 s)
    Count: sunk, 0
    Count: serve, 2
    Passed: expect never sunk to 4.2s
    Failed: expect 1 times sunk, counted 0
    Passed: expect 2 times serve
    Failed: at 8.2s expect sunk, at tick 67175 (8.2001 s)

The changes come first, earliest first, and then a result for each line, in the file's order. A
failed `always`, `never` or `at` gives the first tick that broke it. An expectation that names a
tick beyond the run's last is `Unchecked`. All this is of the run that the meters show.

## How it runs quickly
The machine is defined a whole tick at a time, in src/ticks.stet, and src/machine.stet takes such
ticks. A run gives the same voltages, to the last bit, with much less work:
- A patch is split into *islands* that no cord joins, and they run on separate cores.
- An island takes a whole tick only where something may switch or overload. In between it *coasts*:
  only the voltages that are changing are worked out, and a body in free flight leaps many ticks.
  It doesn't coast while a ball is held on a moving paddle.
- A first run finds the overloads and leaves marks on the way. The pictures and the trace are made
  by *replaying* the stretches between the marks, again on separate cores. Watches and expectations
  are judged from a replay too, so they can't change the game.

| On four cores | As it's written | With `--auto-scale`, a photo, a film and a trace |
|-|-|-|
| Ten minutes of the hole | 0.02 s | 0.08 s |
| Ten minutes of tennis | 0.03 s | 0.09 s |
| Two minutes of twenty balls | 0.04 s | 0.13 s |

Each of those takes 5 to 18 MB, and up to four times as long on one core. A large patch that's all
one island is slower. `bench/time_load.sh tmp/patchboard tmp/load` makes these runs and times
them, and the environment variable `STET_CORES` limits the cores that the tool uses. A dozen
watches and expectations make the written tennis take about twice as long.

## What's proved, and what's tested
The proofs hold for every patch, set of controls and length of run. They begin once the files and
options have been read. They're about runs that finish, so they don't rule out one that stops with
an internal error, such as an overflow.

**Proved of the wiring:**
- The evaluation list has each part once, after every part whose voltage it needs in that tick.
- Making the list fails if, and only if, there's a loop with no delay, and it names such a loop.
- Each part is wired to the sums that were written for it. The gains make up for any scales exactly,
  so a scale changes only how finely its part is rounded, and where its rails are. That rounding can
  still tip a comparator that's on its edge, and so change the game.

**Proved of the plain run,** which works out every part at every tick:
- Every integrator and relay advances from the same instant's voltages. Then each part is asked for
  the voltage that its sums give.
- A part gives the voltage that it's asked for, unless that's beyond a *rail*, the limit of its
  range. Then it stops at the rail, and the first such tick is kept as its overload.
- An integrator starts where its `from` says, at tick 0 and one tick after its reset was on. It's
  rounded to the nearest value that its scale allows, and overloads if that's beyond a rail. The
  `from` reads the other parts as they are, so a paddle that's overloaded serves from its rail.
- A relay moves when, and only when, its coil has asked for that throughout its delay.

**Proved of the run that you get:**
- It ends with exactly the voltages, peaks and overloads of the plain run, despite its shortcuts.
- The printed report has a line for each overload of the patch as it's written.
- If halving the scale of every part that overloads, for any number of rounds, would cure the run,
  then scalings are found, and with `--auto-scale` no overload remains.
- Unless a picture or a trace can't be saved, the exit code is 1 if an overload remains. Otherwise
  it's 3 if an expectation was judged failed or unchecked, and 0 if none was.

**Proved of watches and expectations.** Just the counting and the judging are proved. Finding the
ticks at which a test is on, handing them to the count, and getting each line's count judged and
into the report are only tested.
- The count keeps a test's first 100 changes, in order, with none missed or made up. It includes
  every time that the test came on.
- An expectation is judged from its count as this page says, and a failed `always`, `never` or `at`
  has the first tick that broke it. It's unchecked just when it names a tick beyond the run.

**Proved of the screen:**
- The beam's timetable gives each object the same number of ticks in each round. That the beam keeps
  to it is only tested.
- Nothing glows outside the round screen in a long exposure, or in a film's frames. Turning those
  into the printed picture or a GIF is only tested.

The compiler checks that whole ticks, coasting, working out a test, moving the beam and exposing a
picture to it allocate nothing. Setting up a run or a replay does allocate, and so do recording a
replay's voltages, opening a window, listing a change and saving a film or a trace.

**Checked on every run:**
- Scalings are only suggested once the trial has been run with them and has had no overload. It's
  proved that this check is always made, on a trial that differs in nothing but its scales.
- An island has every part that it reads, in a working order. The tool would stop if it didn't.
- A watch's or an expectation's count covers just the ticks of its window that the run has, with no
  gap.

**Only tested.** Tests cover each of these, but no proof does:
- The files are read as this page says, with their numbers and times rounded, and the players' moves
  are put in order.
- A run has the right length, and `--auto-scale` applies just the scalings that it prints.
- src/ticks.stet means what this page says, with its rails at 100 V. Every voltage, peak and first
  overload is compared with a separate plain model's, for 600 ticks of generated patches and
  controls.
- Shuffling a patch's lines changes no voltage.
- Runs do finish, with no overflow, and games do coast and leap. The tests play generated games for
  ten seconds, and the sample games for ten minutes.
- The searches pick the scalings that this page describes, and name the right parts if they find
  none.
- The damping that's given above holds a spring level.
- A scaled game stays close to the written one. Each part stays within 0.01 V for the first second
  of at least 40 fixed games, and for 400 ticks from a random point of a generated one, unless a
  switch on its edge parts them first. No limit holds for the whole of every game, since a ball that
  bounces off another multiplies any rounding.
- Replays give the pictures and the trace the run's own voltages. Photos, films and traces are
  compared, byte for byte, with those of a plain version that draws and writes a tick at a time.
- The photo, the film and the trace are saved in order. None is saved after a failure, or over
  another of the run's files.
- The report has the right lines for watches and expectations, with the named parts' values. They're
  compared with a plain version's, which takes every tick, for generated games of over six seconds.
  A press of one tick is also found after 99,999 s.
- Watching changes nothing else that a run prints or saves.
- A circle is drawn where it is, and nowhere else. Every pixel of generated circles' photos and
  films is compared with the true outline.
- The beam follows its objects' sums, and the screen's edge is a circle.
- The meters are right, and the report's lines are in order. A loop, an overload or a scaling is put
  into words with the right names, ticks and scales.
