# Notes

## Open questions
- Should scaling be applied without being asked for? SPEC.md speaks both of "automatic scaling" and of "suggested scalings". A run suggests them, so that students see what an overload does to their game, and `--auto-scale` applies them.
- Does a slow relay count as a delay in a feedback loop? Here its coil does. Its contacts don't, since a closed contact is just a wire.
- Is a ball that leaves the screen an overload? Here it isn't, unless the part that holds its position goes out of range. It just isn't drawn.
- Should a run warn when its scalings change how the game goes? Here it doesn't, so rule 4 below holds only up to rounding. With `knob k = 200.1`, the comparator `k > 200.1` is off as it's written, but on for the whole run at the suggested 1/4. Two stacked balls that bounce off each other were 33 units from their written path after 18 s. The alternative is to compare the scaled run with the one that has no rails, and name the first switch that differs.
- Should a part overload when only the rounding of a gain takes it past 100 V? Here it does: `0.1 f` overloads when f is 1000, since 0.1 is held as a little more. The alternative is a small margin beyond the rails.
- If one part runs away, should the others still get their scalings? Here none do, since the run would overload anyway. So a ball that's lost and keeps falling hides the advice for the rest of a long run.
- May a part be named `tick` or `seconds`? Here it may, and a trace then has two columns with that heading, which a reader that goes by headings can mix up. The alternatives are to reserve the two names, or to rename the trace's first two columns.

## Rules that must always hold
1. All integrators advance from the same instant. Shuffling the lines of my patch never changes a voltage.
2. A feedback loop with nothing to delay it is rejected and named. No other patch is rejected as a loop.
3. Every overload is reported with its part and its first tick, and no voltage ever leaves the range of ±100 V.
4. If I take the suggested scalings, the same run has no overload, and it's still the game that I wrote.
5. A relay is slow: it never moves until its coil has asked for its whole delay.
6. There's one beam. It's on one object at a time, each gets an equal turn, and nothing shows outside the round screen.
7. The inner loop allocates nothing.

## Other rules
- A file is UTF-8, and its lines end with LF, CR LF or CR.
- A number in a file is within ±100,000 and has at most six decimal places. It's rounded to the nearest 1/2²⁴, so the smallest gain, 0.000001, is 1.3% too large. A time is at most 100,000 s or 100,000 ms, and is rounded up to a whole tick.
- A name has ASCII letters, digits and `_`, and doesn't begin with a digit. `after`, `else`, `from`, `if`, `radius`, `reset` and `to` can't be names.
- A wire counts toward a loop even if its gain is 0. If a patch has several loops, one is named at a time.
- Exactly ±100 V is in range. An overloaded part stops at the rail and the run goes on, and an integrator loses the excess.
- Only a part's output can overload. The sums that feed parts, coils and the beam have no rails, except that the beam's deflection stops at ±102,400.
- Overloads are listed earliest first. With `--auto-scale`, those of the patch as it's written are still listed, but the meters, pictures and trace are of the scaled run.
- Scalings come from the game as it would go with no rails, so a part can get one without having overloaded, or overload without needing one.
- A new scale leaves a part's peak at 90 V or less where it can. A scale that already holds its part in that game is left alone, unless the part overloads once the others are scaled.
- If a part would go beyond ±102,400, no scale can hold it. It's named, and no scalings are suggested for that run.
- A scaled part rounds more coarsely, so a comparator that was right on its edge may switch at another tick or stay the other way, and a ball that bounces off another may drift further each time.
- A reset acts on the next tick.
- Two moves of one knob can't overlap, though one may begin as another ends. Nor can two sets of it fall on one tick.
- A turn or a press ends at the first tick at or after its written end, but it lasts at least one tick.
- A hidden object still takes its turn of the beam. The objects take turns in the order of their lines.
- The photo is saved first, then the film, then the trace. If one can't be saved, those after it aren't.
- A picture or a trace is never saved over the patch, the controls or another result of the same run. So only one of them can be /dev/null.
