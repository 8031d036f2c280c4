# Notes

## Open questions
- If halving again the parts that peak above 90 V brings back an overload, should the harmless ones among them still be halved? For now none of them is. Trying them one at a time would need an order, and the order of the lines mustn't matter.
- Should a line's ends still stop at ±102,400? A line to a point beyond that is drawn at the wrong slope. Only circles were asked for, so lines are as they were.

## Rules that must always hold
1. All integrators advance from the same instant. Shuffling the lines of my patch never changes a voltage.
2. A feedback loop with nothing to delay it is rejected and named. No other patch is rejected as a loop.
3. Every overload is reported with its part and its first tick, and no voltage ever leaves the range of ±100 V.
4. If I take the suggested scalings, the same run has no overload, and up to rounding it's still the game that I wrote.
5. A relay is slow: it never moves until its coil has asked for its whole delay.
6. There's one beam. It's on one object at a time, each gets an equal turn, and nothing shows outside the round screen.
7. The inner loop allocates nothing.
8. A watch or an expectation misses nothing and makes nothing up. A test that's on for just one tick is seen at that very tick, however long the run.
9. Watching never changes the game. For the same length of run, the meters, overloads, scalings, pictures and trace are the same without the watches and expectations.
10. A served ball starts just where its `from` says, up to rounding, whatever the scales.
11. A patch in which every `from` is a plain number gives the same results as it did before a `from` could be a sum, and as fast. That leaves out the advice on scalings, with the run that it leads to, and circles whose radius is beyond ±100, which the owner has since had changed.
12. If halving each overloaded part's scale would cure my run, I'm given scalings that cure it.
13. A circle is drawn where it is, and nowhere else.

## Other rules
- A file is UTF-8, and its lines end with LF, CR LF or CR.
- A number in a file is within ±100,000 and has at most six decimal places. It's rounded to the nearest 1/2²⁴, so the smallest gain, 0.000001, is 1.3% too large. A time is at most 100,000 s or 100,000 ms, and is rounded up to a whole tick.
- A name has ASCII letters, digits and `_`, and doesn't begin with a digit. `after`, `else`, `from`, `if`, `radius`, `reset` and `to` can't be names. `tick` and `seconds` can, and a trace then has two columns with that heading.
- An integrator's input and reset delay a loop, but its `from` doesn't, since it acts at once at tick 0. So one that leads back to its own integrator is refused as a loop. A relay's coil delays a loop, but its contacts don't, even the one that's open at tick 0. A wire counts toward a loop even if its gain is 0. If a patch has several loops, one is named at a time.
- Exactly ±100 V is in range. An overloaded part stops at the rail and the run goes on, and an integrator loses the excess. There's no margin for rounding, so `0.1 f` overloads when f is 1000, since 0.1 is held as a little more.
- Only a part's output can overload. The sums that feed parts, coils and the beam have no rails, except that a line's ends stop at ±102,400. A ball that leaves the screen just isn't drawn.
- Overloads are listed earliest first. With `--auto-scale`, those of the patch as it's written are still listed, but the meters, pictures and trace are of the scaled run.
- Scalings are only suggested, so that students see what an overload does, unless `--auto-scale` asks for them.
- The first search's scalings come from the game as it would go with no rails, so a part can get one without having overloaded, or overload without needing one. That game rounds as the patch's own scales do, and each part of it stops at ±102,400 in the game's units, whatever its scale.
- The first search picks a new scale for a peak of 90 V or less where it can. A scale that already holds its part in that game is left alone, unless the part overloads once the others are scaled.
- The newly scaled parts that peak above 90 V are halved again all together, apart from any at 1/1024. That's repeated while there are such parts. A round that brings back an overload is undone for all of them, and is the last.
- A run that neither search cures gets no scalings at all, even for the parts that could be held.
- Rounding can tip a tie either way. A scaled part rounds more coarsely, so a comparator that was right on its edge may switch at another tick or stay the other way, and a ball that bounces off another may drift further each time. A run doesn't warn of that.
- At tick 0 an integrator has the value that its `from` has at tick 0, so `check` lists it after the parts that its `from` names. A knob that's set at 0s already has its new value then.
- A reset acts on the next tick. The integrator then has the value that its `from` had at the tick when the reset was on. At other times the `from` has no effect.
- A `from` reads each part's output, so it sees a scaled part's rounding and an overloaded part's rail. One that's beyond the integrator's rails only overloads it when it's used.
- Two moves of one knob can't overlap, though one may begin as another ends. Nor can two sets of it fall on one tick.
- A turn or a press ends at the first tick at or after its written end, but it lasts at least one tick.
- A hidden object still takes its turn of the beam. The objects take turns in the order of their lines.
- The beam traces a 32nd of a circle in each tick, however large it is, so the part of a large one that's on the screen may get only a tick or two of each turn.
- The photo is saved first, then the film, then the trace. If one can't be saved, those after it aren't.
- A picture or a trace is never saved over the patch, the controls or another result of the same run. So only one of them can be /dev/null.
- A watch's or an expectation's test reads each part's output, so it sees a scaled part's rounding and an overloaded part's rail. Its own sums are exact and have no rails, and a tie is off.
- A test that's already on as its window opens hasn't come on there, unless it was off at the tick before. A change at the window's first tick is listed.
- A window's `from` is compared with its `to` as they're written, so it's refused if it's later, even if both round up to one tick. It has to come first on the line.
- A window's `from` with no `to` counts toward the default length too, and leaves an expectation unchecked if it's beyond the run. A watch whose window begins after the run counts 0.
- The N of `N times` is written like any number, so `2.0` is whole. It's `1 times`, and never `1 time`.
- A watch's 100 listed changes include the offs as well as the ons.
