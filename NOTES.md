# Notes

## Open questions
- **Do the real sensors say when their clock is reset?** A small reset looks just like a slow cable, so timestamps alone can't keep rule 2. Here each reading carries a count of its clock's resets, and a number that runs on through them. For a sensor with no such count, only a reset that makes its timestamps stand still or go back is noticed. Even a jump forward of hours would be blended across. No take can describe such a sensor.
- **Is the old module a fair stand-in?** The spec asks for it to be written, and doesn't say how it behaves. It's a conventional design: a running average of the offset, a filter for outliers and a ring buffer. It ignores the count of resets. Its buffer has 1024 readings, so if more than that are taken during `delay`, it can't measure, and holds a reading from after the frame. The rules below bind the replacement, and the old module's breaches of them are counted.
- **How long a gap may be bridged?** The spec doesn't say, and rule 4's 250 ms is the limit on a hold. It only matters below 12 readings a second. At the default rates, a take's dropout that loses just one or two readings is still bridged, by a blend over at most 30 ms. The alternative is to bridge nothing, and hold a frame at every lost reading.
- **Should a frame be called measured when its offset is uncertain?** Through a stall, the new tracker lets the offset rise as fast as the worst drift, so a frame that's served from the burst can lag by up to 2 ms for each second of the stall. With perfect clocks, `lens stall at 1s for 10.04s` gives one that lags by 7.3 ms. If a dropout hides the burst's newest readings, a 90 s stall can give 180 ms. Such frames are marked measured, though they aren't counted as in sync. The alternative is to hold until a prompt reading arrives, which makes recovery slower.

## Rules that must always hold
1. Every frame gets exactly one result, marked as measured, held or missing.
2. Samples from opposite sides of a clock reset are never blended.
3. The chosen sample time never moves backward during a take, so the backdrop never shows an earlier moment than it has already shown.
4. A frame is never called measured if it was made up across a dropout. That means three or more lost readings in a row, or any that leave a gap of more than 250 ms.
5. The comparison is fair: both trackers get the same readings, none before it arrives, and both use the same blending.
6. No frame where the two differ is left off the list.

## Other rules
- A frame differs if either sensor has a different mark or different readings, or if the two blends show moments further apart than the tolerance.
- A sensor is in sync on a frame if it's measured, within the tolerance of the true time, and not blended across a reset or a dropout.
- The time to regain sync runs from an incident's end to the first of five frames in a row on which that sensor is in sync. A later incident can lengthen it. "Never" means that the take ended before there were five, as it always does after an incident in the last four frames.
- The new tracker doesn't use a clock, at the start or after a reset, until two neighboring readings have arrived at about the pace that they were taken.
- If a corrected offset would take the new tracker's sample back in time, it repeats its last sample, marked as held.
- The sensors start two seconds before the first frame, and every take has the same camera move.
- Readings arrive in order, with no fixed delay. No tracker could tell such a delay from a clock's offset, so it's taken to have been calibrated out.
- If a take gives a setting twice, the later one counts. An incident has to start before the take ends.
- A take's lines may end in LF, CR LF or CR.
