# Notes

## Rules that must always hold
1. All integrators advance from the same instant. Shuffling the lines of my patch never changes a voltage.
2. A feedback loop with nothing to delay it is rejected and named. No other patch is rejected as a loop.
3. Every overload is reported with its part and its first tick, and no voltage ever leaves the range of ±100 V.
4. If I take the suggested scalings, the same run has no overload, and up to rounding it's still the game that I wrote.
5. A relay is slow: it never moves until its coil has asked for its whole delay.
6. There's one beam. It's on one object at a time, each gets an equal turn, and nothing shows outside the round screen.
7. The inner loop allocates nothing.
8. A watch or an expectation misses nothing and makes nothing up. A test that's on for just one tick is seen at that very tick, however long the run.
9. Watching never changes the game. For the same length of run, the meters, overloads, scalings, pictures and trace are the same without the watches and expectations.
10. A served ball starts just where its `from` says, up to rounding, whatever the scales.
11. If halving each overloaded part's scale would cure my run, I'm given scalings that cure it.
12. A circle is drawn where it is, and nowhere else.

## Other rules
These are the ones that neither SPEC.md nor README.md gives.

### Reading the files
- A file is UTF-8, and its lines end with LF, CR LF or CR.
- A number in a file is within ±100,000 and has at most six decimal places. It's rounded to the nearest 1/2²⁴, so the smallest gain, 0.000001, is 1.3% too large. A time is at most 100,000 s or 100,000 ms, and is rounded up to a whole tick.
- A name has ASCII letters, digits and `_`, and doesn't begin with a digit. `after`, `else`, `from`, `if`, `radius`, `reset` and `to` can't be names. `tick` and `seconds` can, and a trace then has two columns with that heading.

### The machine
- A wire counts toward a loop even if its gain is 0, or it goes to a relay's contact that's open at tick 0. If a patch has several loops, one is named at a time.
- Exactly ±100 V is in range. There's no margin for rounding, so `0.1 f` overloads when f is 1000, since 0.1 is held as a little more. The run goes on after an overload, and an integrator loses the excess.
- Only a part's output can overload. A sum is exact and has no rails, whether it feeds a part, a coil, the beam or a test, apart from README.md's limit on a line's ends. A `from` only overloads its integrator when it's used. Every sum reads the parts' outputs, so it sees a scaled part's rounding and an overloaded part's rail.
- Overloads are listed earliest first.

### Scalings
- The first search picks a new scale for a peak of 90 V or less where it can. It leaves alone a scale that already holds its part in that search's game, unless the part overloads once the others are scaled. So a part can get a scaling without having overloaded, or overload without needing one.
- The newly scaled parts that peak above 90 V are halved again all together, apart from any at 1/1024. That's repeated while there are such parts. A round that brings back an overload is undone for all its parts, and is the last.
- A run that neither search cures gets no scalings at all, even for the parts that could be held.

### Controls
- A knob that's set at 0s already has its new value at tick 0, where a `from` sees it.
- Two moves of one knob can't overlap, though one may begin as another ends. Nor can two sets of it fall on one tick. A turn or a press ends at the first tick at or after its written end, but it lasts at least one tick.
- A window's `from` has to come before its `to` on the line. They're compared as they're written, so a later `from` is refused even if both round up to one tick. A watch whose window begins after the run counts 0.
- A test with `>` or `<` is off when its two sides are equal.
- The N of `N times` is written like any number, so `2.0` is whole. It's `1 times`, and never `1 time`.

### Pictures and traces
- The objects take their turns of the beam in the order of their lines. One that's hidden still takes its turn, and one that leaves the screen just isn't drawn.
- The beam traces a 32nd of a circle in each tick, however large it is, so the part of a large one that's on the screen may get only a tick or two of each turn.
- The photo is saved first, then the film, then the trace, and nothing is saved after one that fails. None of them is saved over the patch, the controls or another of the three, so only one can be /dev/null.
