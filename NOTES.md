# Notes

## Open questions
- **Do the real sensors say when their clock is reset?** A small reset looks just like a slow cable, so timestamps alone can't keep rule 2. Here each reading carries a count of its clock's resets, and a number that runs on through them. For a sensor with no such count, only a reset that makes its timestamps stand still or go back is noticed.
- **Is the old module a fair stand-in?** The spec asks for it to be written, and doesn't say how it behaves. It's a conventional design: a running average of the offset, a filter for outliers and a ring buffer. It ignores the count of resets. The rules below bind the replacement, and the old module's breaches of them are counted.

## Rules that must always hold
1. Every frame gets exactly one result, marked as measured, held or missing.
2. Samples from opposite sides of a clock reset are never blended.
3. The chosen sample time never moves backward during a take, so the backdrop never shows an earlier moment than it has already shown.
4. A frame is never called measured if it was made up across a dropout.
5. The comparison is fair: both trackers get the same readings, none before it arrives, and both use the same blending.
6. No frame where the two differ is left off the list.
