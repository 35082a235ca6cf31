# Notes

## Open questions
None.

## Rules that must always hold
These hold for simulated takes and for recordings.

1. Every frame gets exactly one result, marked as measured, held or missing.
2. Samples from opposite sides of a clock reset are never blended. In a recording, there's a reset between a sensor's successive readings if RESETS rises or STAMP doesn't.
3. The chosen sample time never moves backward during a take, so the backdrop never shows an earlier moment than it has already shown.
4. A frame is never called measured if it was made up across a dropout. That means three or more lost readings in a row, or any that leave a gap of more than 250 ms.
5. The comparison is fair: both trackers get the same aims and the same readings, none before it arrives, and both use the same blending.
6. No frame where the two differ is left off the list.
7. Hindsight only judges. A frame's marks, readings, weights and values never depend on a reading that arrives after it's drawn.
8. A simulated take's readings, played as a recording, give the same marks, readings and weights.
9. A take whose trims are all 0s answers as it does without them.
10. A trim never changes the other sensor's samples, or any frame exposed before its time.
11. A sensor with a sound clock is used, whether its readings come singly or in packets.
12. Within README.md's limit, no frame is called measured while its own readings are still in a backlog, apart from the allowance for drift that its bound on lag gives.

## Other rules
- A frame differs if either sensor has a different mark or different readings, or if the two blends show moments further apart than the tolerance.
- A sensor is in sync on a frame if it's measured, its true time is within the tolerance of its aim, and it's not blended across a reset or a dropout. For a recording, hindsight stands in for the true time.
- The time to regain sync runs from an incident's end to that sensor's aim in the earliest frame that aims at or after that end, and that begins five in a row on which the sensor is in sync. A later incident or a raised trim can lengthen it. "Never" means that there's no such frame, as after an incident that only the last four frames aim beyond.
- At the default rates, with no stall and up to 2 ms of jitter, a clock locks within 30 ms of its second reading, which is less than a frame. One that's reset again before it locks is never used.
- A burst of readings counts as a first packet. If a dropout comes straight after a clock's first packet, the next packet counts as the first.
- If a corrected offset or a lowered trim would take the new tracker's sample back in time, it repeats its last sample, marked as held. A frame whose aim is over 250 ms into a dropout is still missing.
- A trim that was too large costs the new tracker no readings. Once it's lowered, frames are measured as soon as that wouldn't go back in time.
- A dropout's gap counts in whole milliseconds, so one of 250.999 ms isn't more than 250 ms. A recorded sensor's silence at either end of the take counts to the microsecond.
- Only a reading that isn't late ends a recording's stall. A reset or a dropout doesn't.
- Simulated sensors start two seconds before the first frame, and every simulated take has the same camera move.
- Simulated readings arrive in order, with no fixed delay. No tracker could tell such a delay from a clock's offset, so it's taken to have been calibrated out.
- If a take gives a setting twice, the later one counts. So does the later of two trims for the same sensor and time. An incident or a trim has to start before the take ends.
- The lines of a take or a recording may end in LF, CR LF or CR.
- A recording's numbers may have a sign, and all but NUMBER and RESETS an exponent, as in `1e-05`. Zeros after a time's sixth decimal are allowed.
- A recording's incident may last 0s or over 24h, though a take's can't.
- Only `--readings` is refused if it's repeated, even with the same file. Of two `--tolerance` options, the later counts.
- The take is read before the recording, and only the first mistake is reported. With `--readings`, a mistake in the take's file names that file too.
