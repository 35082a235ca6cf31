# Notes

## Rules that must always hold
These hold for simulated takes and for recordings.

1. Every frame gets exactly one result, marked as measured, held or missing.
2. Samples from opposite sides of a clock reset are never blended. In a recording, there's a reset between a sensor's successive readings if RESETS rises or STAMP doesn't.
3. The chosen sample time never moves backward during a take, so the backdrop never shows an earlier moment than it has already shown.
4. A frame is never called measured if it was made up across a dropout. That means three or more lost readings in a row, or any that leave a gap of more than 250 whole milliseconds.
5. The comparison is fair: both trackers get the same aims and the same readings, and use the same blending. Hindsight only judges, so a frame's marks, readings, weights and values never depend on a reading that arrives after it's drawn.
6. No frame where the two differ is left off the list.
7. A simulated take's readings, played as a recording, give the same marks, readings and weights.
8. A trim never changes the other sensor's samples, or any frame exposed before its time. Trims that are all 0s change nothing.
9. A sensor with a sound clock is used, whether its readings come singly or in packets.
10. Within README.md's limit on the lock, no frame is called measured while its own readings are still in a backlog, apart from the allowance for drift in its bound on lag.

## Other rules
Neither SPEC.md nor README.md gives these.

**How soon a clock locks**
- At the default rates, with no stall and up to 2 ms of jitter, it locks within 30 ms of its second reading, which is less than a frame.
- With regular packets up to 100 ms apart, it locks within half a second of the first. If readings are collected more often than they're taken, it may need eleven collections instead. With packets further apart, it locks by the sixth.
- After a stall or a backlog, it locks within half a second of catching up, if its readings come singly and ten or more a second, or at the default rates in packets up to 100 ms apart. A slower sensor with such packets may need 400 ms plus ten readings, and packets further apart may need ten times the stall's length.
- A burst of readings counts as a first packet. If a dropout comes straight after a clock's first packet, the next packet counts as the first.

**The new tracker**
- A clock that's reset again before it locks is never used.
- While it waits for a corrected offset or a lowered trim to catch up with its last sample, a frame whose aim is over 250 ms into a dropout is missing, and not held. A trim that was too large costs it no readings, so frames are measured as soon as that wouldn't go back in time.

**The report**
- A recorded sensor's silence at either end of the take counts to the microsecond, though a gap between readings counts in whole milliseconds.
- Only a reading that isn't late ends a recording's stall. A reset or a dropout doesn't.
- A recording's incident may last 0s or over 24h, though a take's can't.

**The simulation**
- The sensors start two seconds before the first frame, and always count their resets. Every take has the same camera move.
- Readings arrive in order. Any fixed delay is taken to have been calibrated out, since no tracker could tell it from a clock's offset.

**Input**
- If a setting or `--tolerance` is given twice, the later one counts. Only `--readings` is refused if it's repeated, even with the same file.
- An incident has to start before the take ends.
- Lines may end in LF, CR LF or CR.
- A recording's numbers may have a sign, and all but NUMBER and RESETS an exponent, as in `1e-05`. Zeros after a time's sixth decimal are allowed.
- The take is read before the recording, and only the first mistake is reported. With `--readings`, a mistake in the take's file names that file too.
