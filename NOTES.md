# Notes

## Open questions
- Should scaling be applied without being asked for? SPEC.md speaks both of "automatic scaling" and of "suggested scalings". A run suggests them, so that students see what an overload does to their game, and `--auto-scale` applies them.
- Does a slow relay count as a delay in a feedback loop? Here its coil does. Its contacts don't, since a closed contact is just a wire.
- Is a ball that leaves the screen an overload? Here it isn't, unless the part that holds its position goes out of range. It just isn't drawn.

## Rules that must always hold
1. All integrators advance from the same instant. Shuffling the lines of my patch never changes a voltage.
2. A feedback loop with nothing to delay it is rejected and named. No other patch is rejected as a loop.
3. Every overload is reported with its part and its first tick, and no voltage ever leaves the range of ±100 V.
4. If I take the suggested scalings, the same run has no overload, and it's still the game that I wrote.
5. A relay is slow: it never moves until its coil has asked for its whole delay.
6. There's one beam. It's on one object at a time, each gets an equal turn, and nothing shows outside the round screen.
7. The inner loop allocates nothing.
