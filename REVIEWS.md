# Reviews

## 2027-01-08, at a213aa6

Two bugs, both in the new tracker, on recordings whose readings arrive as the simulation's never do. None was found in trims.

Tried through the built command, with nothing else wrong:
- 2,000 random recordings with trims, against a separate model of the new tracker's choices, hindsight, incidents, the list of frames and the times to regain sync.
- 2,000 random simulated takes, for the two "must hold" rules on trims and for going back in time.
- The edges of ranges, malformed trims and readings, byte-order marks, all three line endings, a recording that's doubled, cut short, linked or piped, the CSV fed back in, and a full disk.
- An hour's recording (2 s), one with a reset at every lens reading (2 s), and a day's take with a trim (27 s).

### Bug 1: a sensor that sends its readings two at a time is missing on every frame

The lens is read 100 times a second, and sends two readings in each packet. None is lost or more than 10 ms late, and its clock is perfect.

```
awk 'BEGIN { for (n = 0; n < 2200; n++) {
  t = n / 100 - 1; late = n % 2 ? 0 : 0.01
  printf "lens,%d,0,%.2f,%.2f,50,3000\n", n, 100 + t, t + late
  printf "position,%d,0,%.2f,%.2f,0,0,0,0,0,0\n", n, 100 + t, t } }' > pairs.csv
echo 'length 20s' | tmp/main --readings pairs.csv --summary
```

- **Right answer:** all 480 frames measured. Each frame's two readings arrive well before it's drawn, and every second reading has no delay at all. README.md said that the new tracker "doesn't give up on a frame that it could serve".
- **What it did:** the old tracker measures 480. The new one measures 0 and misses 480, and the report shows no incident or other reason. The same happens at the default rates if the stage collects its readings every 16 ms, or 60 times a second. If the packets start during a take, the sensor is lost from its next reset to the end.

NOTES.md's rule on when a clock is used permits this, word for word. It's listed as a bug because no owner would want the replacement to lose a healthy sensor for a whole take.

### Bug 2: after a reset in a stall, frames that are two seconds stale are marked measured

The lens's clock is reset at 5s, and counts that. Its cable stalls until 7s, and then delivers the backlog at one reading every 6 ms, until it has caught up at 10s.

```
awk 'BEGIN { for (n = 0; n < 2200; n++) {
  t = n / 100 - 1; reset = (t >= 5); arrival = t >= 5 && t < 10 ? 7 + (t - 5) * 0.6 : t
  printf "lens,%d,%d,%.2f,%.3f,%.2f,3000\n", n, reset, reset ? t - 5 : 100 + t, arrival, 50 + t
  printf "position,%d,0,%.2f,%.2f,0,0,0,0,0,0\n", n, 100 + t, t } }' > backlog.csv
echo 'length 20s' | tmp/main --readings backlog.csv
```

- **Right answer:** held or missing until a frame's own readings have arrived. README.md says that a measured frame can lag "by up to 2 ms for each second of the stall", which is under 10 ms for this stall of 4.839s. Without the reset, the same recording's worst measured error is 4.8ms.
- **What it did:** frame 168, at 7.000s, is `new  measured`, with lens `602+603  -1971.0ms`. Frame 200 is measured too, and still lags by 1085.2ms. In all, 72 frames are measured but out of sync.

### For the owner to decide

README.md or NOTES.md names all but the last of these, so they aren't counted as bugs. Each could hurt a user.

- **An uncounted reset can cost the rest of a take.** A lens with no count drops out from 5s to 7s, and comes back with its clock 1s behind, so its stamps still rise. In ten minutes the new tracker misses 14,274 of 14,400 frames, and the old one 42. The report shows a stall of 595s that never happened. README.md warns only of blending across such a reset.
- **One bad stamp spoils the verdict on all that came before it.** With a single lens stamp 1s too high at 50s, both trackers have 239 of a minute's 1,440 frames in sync, and a worst error of 999ms. The error is hindsight's.
- **A clock that's too slow is lost for good.** The new tracker follows drift of up to 1000 parts per million, but a recording may have more. At 2000 slow, it measures 811 of 14,400 frames and the old one all of them, and the report calls it a stall.
- **A silence with no gap in NUMBER isn't a dropout,** as when a logger numbers only what it receives. With a 2s silence and `delay 200ms`, four frames are blended across it and called measured and in sync, and it gets no row.
- **Correcting a trim freezes the backdrop.** `delay 1s`, `lens trim 900ms` and `lens trim at 5s to 0s` hold 21 frames. That's NOTES.md's open question.
- **A wrong trim looks right.** `lens trim 30ms`, on a sensor with no delay, has all 240 frames in sync.
- **A long stall leaves measured frames late, even with no reset.** I saw 7.3ms after 10s, and 100.1ms after 90s.
- **The old tracker's buffer can decide the comparison.** With `delay 1s` and `position rate 2000`, it measures none of 240 frames.
- **A recording that's cut inside its last field plays without warning.** Cutting recordings/reset.csv after `lens,3,1,7.42,0.25,50,12` pulls the measured focus toward 12 mm, where the reading was 12000.

## 2027-01-08, a second review, at 59daf99

No new bug. The two above are still open, and their commands still show them.

Tried through the built command, looking where the first review didn't:
- 3,000 random recordings with NUMBER, RESETS, stamps, arrivals and values at the ends of their ranges. None panicked. All matched a separate model of the old tracker's choices, the CSV's times and blended values, and the report's counts of marks, sync and broken rules.
- 8,000 simulated takes with overlapping incidents, from 2 to 10,000 readings a second, and up to 300 ms of jitter and 80% loss. The new tracker's measured error never exceeded the jitter, plus 1 ms, plus 2 ms for each second of stall.
- Both sensors stalled for a day (17 s), a day's recording that ends with the take (19 s), and an hour at 10,000 readings a second (31 s).
- Odd spellings of times and numbers, odd characters in comments, UTF-16, gzip, a tail of zero bytes, the two files swapped, and closed input or output.
- Running it through a link, without tmp/main.foreign, on one core, eight at once, and paused while its take was overwritten.

### More for the owner to decide

These follow from the tickets' rules, or an owner could have wanted them, so they aren't counted as bugs. Each could hurt a user.

- **A count of resets that's one reading off erases earlier incidents.** A lens drops out at 10s, and its clock is set an hour ahead at 30s. If RESETS rises one reading after the jump, the dropout gets no row. If it rises one before, neither gets a row. Either way, only half of the minute's frames are in sync. A single stamp of 0 erases the earlier rows too. README.md says that hindsight dates those readings too early, but not that their incidents vanish.
- **A sensor that dies gets no row.** A recorded lens that stops at 5s of 20s leaves 353 frames missing, and no incident is listed. Nor is a dropout from 0s to 5s, since the reading before it is from before zero. A simulated dropout always gets a row.
- **A trim hides the time to regain sync.** With `delay 500ms` and `lens reset at 5s`, the old tracker takes 333.3ms and the new one 41.7ms. Add `lens trim 400ms` and both take 0.0ms, though the old one still has seven frames out of sync.
- **A sensor that's stamped with timecode is never used.** With 100 readings a second, and stamps that advance 25 times a second, each repeated stamp is a reset. In 20s the report lists 1,500, and the new tracker misses all 480 frames. The old one measures them all, to within 15.3ms.
- **A reading taken exactly at the exposure isn't enough to be measured.** Sensors that are read once at each exposure, with no delay, have all 240 frames of the default take held and none in sync, in both trackers. Each frame shows just the right reading, but the next hasn't arrived.
- **At the edge of the allowed drift, hindsight can pick the wrong winner.** An hour with `lens drift -1000` has all 86,400 frames in sync, and the new tracker is the closer. A recording of a clock that slow has 55,410 for the old and 47,135 for the new. At 1020 parts per million fast, ten minutes leave both under a fifth.
- **A second `--readings` replaces the first without a word.** `--readings position.csv --readings lens.csv` exits with 0, and every frame is missing.
- **A long log before the take needs more memory than README.md says.** It gives 3 GB for a day's recording. I saw 2.4 GB with a 10s take at the log's start, and 6.4 GB with it at the end.
- **The largest take stops with an exit code that README.md doesn't list.** `length 24h` with `fps 1000` runs out of memory on 24 GB, as README.md warns, and exits with 102 and a stack trace.
