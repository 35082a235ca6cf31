# camtrack

On a soundstage, a digital backdrop has to follow the camera. A *tracker* works out the camera's position and lens for each frame, from two sensors that have their own clocks. That gets hard when a clock drifts or is reset, or when readings are lost or late.

camtrack compares an old tracker, written in Rust, with its replacement. It plays the same take to both, lists the frames where they differ, and says how long each takes to get back in sync after trouble. The take can be simulated, or recorded on your own stage.

## Comparing the trackers

Run `stet build`, which needs cargo. It writes the command tmp/main, and a folder tmp/main.foreign that has to stay beside it. Then give the command a file that describes a take.

```
$ cat takes/short.take
# A second and a half, in which the lens encoder's clock is reset.
length 1.5s
fps 25
lens rate 200
lens reset at 500ms
$ tmp/main takes/short.take
Frames that differ: 4 of 38

frame    time       result    position   error  lens                     error
   13  0.520s  old  held      629+630   +0.0ms  499 held               -23.6ms
               new  measured  629+630   +0.0ms  503+504                 +0.0ms
   14  0.560s  old  held      639+640   +0.0ms  499 held               -63.6ms
               new  measured  639+640   +0.0ms  511+512                 +0.0ms
   15  0.600s  old  held      649+650   +0.0ms  499 held              -103.6ms
               new  measured  649+650   +0.0ms  519+520                 +0.0ms
   16  0.640s  old  measured  659+660   +0.0ms  499+529 across reset    -0.0ms
               new  measured  659+660   +0.0ms  527+528                 +0.0ms

Time to regain sync, to within 2ms      old     new
lens reset at 500ms                 180.0ms  20.0ms

Frames                      old    new
measured                     35     38
held                          3      0
missing                       0      0
in sync                      34     38
blended across a reset        1      0
blended across a dropout      1      0
moved backward                0      0
worst measured error      0.0ms  0.0ms
```

Here the old tracker needed 180 ms to recover from the reset, and the new one 20 ms.

- A sensor's sample is *measured* if it's blended from a reading on each side of the frame, *held* if it repeats an earlier one, and *missing* if it has no value. A frame has the mark of its worse sensor.
- `503+504` gives the numbers of the two readings that were blended.
- The error is how far the moment that the sample really shows is from the frame's *aim*. That's the moment of its exposure, unless you add a [trim](#trims).
- A sensor is *in sync* if it's measured, its error is within the tolerance, and it isn't blended across a reset or a dropout.

You can [describe your own take](#describing-a-take) or [play a recording](#playing-a-recording). Read the [limits](#limits) before you rely on a result.

## What's proved

The compiler proves these rules for every take that runs to its end, whether it's simulated or recorded.

- **Every frame gets exactly one result** from each tracker, in order, with the mark of its worse sensor.
- **The new tracker never blends across a reset or a dropout.** A sample's two readings have the same count of resets. At most two are lost between them, and if any are, a measured sample's two stamps are less than 251 ms apart.
- **The new tracker never goes back in time,** even across missing frames or when a trim is lowered.
- **The new tracker makes up no values.** A measured value is the Rust code's blend of the two readings that the sample names. A held one is a reading as it came, or the last sample again.
- **The new tracker follows its rules** for [choosing samples](#how-the-trackers-work) and [locking a clock](#when-a-clock-locks), apart from those that are marked as only tested. The rules go by its own estimate of each clock, and it isn't proved that the estimate is close.
- **The comparison is fair.** Each reading goes to just the first frame that's drawn at or after its arrival. Both trackers get the same readings, exposures and aims, and nothing else.
- **The list has just the frames that differ,** once each and in order, and the full report prints two rows for each.
- **Each time to regain sync** is the one that's [defined below](#options-and-output).
- **An aim is the exposure plus the trim that's in force.** So a trim moves no aim of the other sensor, or of an earlier frame.
- **A recording's resets and estimated times** are those that are [defined below](#playing-a-recording). A well-formed reading is refused if it's out of order, and is otherwise kept.

## What's only tested

The rest is only tested, and the proofs rest on the first three of these.

- Tests check how the command line, takes and recordings are read. They also check the exit codes, the CSV, the totals and the rest of the printing.
- Tests check the simulation's clocks, jitter, losses, incidents and counts of resets. They also check the true times: that a simulated reading shows the camera at its true time, and that a recorded sample is dated from the right sensor's readings.
- Tests check how a recording's incidents and gaps are found, and when an incident ends.
- The new tracker's accuracy is tested on generated takes of a few seconds, with up to 300 readings a second, and on examples at the lowest and highest rates. At the default rates, with up to 2 ms of jitter and no trim, it holds or misses a frame only within a reading or two of an incident, or for half a second more if a reset meets a stall.
- How soon a clock locks, and which backlogs are caught, are tested on generated recordings with 10 to 500 readings a second.
- Tests check that a simulated take gives the same samples as its recording, that no frame depends on a reading that arrives later, and that a trim changes no samples but those that it should.
- All of the Rust code is only tested, including the blending. Its results are checked against their types on every call.

Arithmetic and indexes that the compiler can't prove safe are checked as the program runs, and a failure stops it. It isn't proved that none fails, or that a take fits in memory.

## Limits

### The new tracker

- **Resets have to be counted.** A sensor without a count gives 0 throughout, so only a reset that makes its stamps stand still or go back is noticed. Even a jump forward of hours is blended across, and the report dates the readings before it too early by about as much.
- **It can lose a sensor for the rest of the take.** An uncounted step back during a dropout can do that, and so can a clock that's over 1000 parts per million slow. The report shows a stall.
- **Stamps that repeat, as timecode's do, are each a reset,** so the new tracker may never use that sensor.
- **A sensor that's read at each exposure needs a `delay` longer than a frame,** since a frame isn't measured until the next reading has arrived.
- **Short gaps are bridged.** A frame is called measured across one or two lost readings, if the gap is at most 250 whole milliseconds. Readings with successive numbers are blended however far apart they are.

**The lock's limit is a backlog that gains a tenth.** The new tracker doesn't use a clock until it's [locked](#when-a-clock-locks), so as not to trust a backlog of stale readings. A backlog is caught if its delay falls by more than a tenth of the time, over every stretch of 25 ms or longer. For a sensor that's read every 10 ms, that's a cable that passes a reading every 9 ms or quicker. A backlog can pass for a healthy sensor if it drains more slowly, stands still or grows slowly, or does so just for a while: for 25 ms or more from its first packet, or for any 300 ms. A hiccup of a reading or two in its first few readings can be enough. Packets hide some of the gain: in packets 100 ms apart, a reading every 8 ms is caught, and one every 8.5 ms isn't.

**The bound on lag.** Take any reading that has arrived since the clock's last reset. A measured sample lags its aim by no more than the time that reading really took to arrive, plus 2 ms for each second between it and the newest, plus 1 ms. That's to within two parts in a thousand, for a clock whose drift is in range and whose resets are noticed.
- **Within the limit,** a clock locks only on readings that have caught up, so it lags by no more than their jitter or their wait for a packet.
- **Beyond it,** every reading so far may be stale. Frames are then marked measured though they lag by the whole backlog, however many seconds that is, until it drains.
- **A clock that was locked before the backlog** isn't fooled, at any pace. But its offset may rise as fast as the worst drift, so a frame can be measured from readings just short of its own, and lag by up to 2 ms for each second until the backlog has drained. `lens stall at 1s for 10.04s` gives one that lags by 7.3 ms, and a 90 s stall can give 180 ms if a dropout hides the burst's newest readings. Beyond the tolerance, such a frame isn't in sync.

### The report

- **It's blind to any fixed delay.** If every recorded reading takes 20 ms to arrive, both trackers lag by 20 ms, and no error shows.
- **It can't tell whether a trim is right,** because errors are measured from the aim. Simulated sensors have no fixed delay, so there a trim only puts the backdrop ahead of the camera.
- **A recording is judged by an estimate, [hindsight](#hindsight), which can be wrong.** One bad stamp, or a count of resets that's a reading off, can spoil hindsight for all before it, and erase earlier incidents' rows. At the edge of the allowed drift, hindsight can be milliseconds off, and favor the wrong tracker.
- **The old tracker is a stand-in** of a conventional design, whose breaches of the rules are counted and not prevented. Its buffer has 1024 readings. If more than that are taken between a frame's aim and its drawing, it holds a reading from after the frame.

### Files and memory

- **A recording that's cut inside its last field can play without warning.**
- **A joined log is refused at the second file's byte-order mark,** if it has one.
- **Every frame is kept in memory.** At the default rates, an hour's take needs about a second and 40 MB. A day's needs about 20 seconds and 900 MB, or 2.3 GB if every frame is listed, or over 25 GB at 1000 frames a second. A stall also keeps its readings, which can take 300 MB for each million.
- **The whole recording is kept in memory.** An hour's needs about 2 seconds and 130 MB, and a day's about a minute and 3 GB. A short take at the end of a long log needs about 2.6 times the memory of one at its start. Running out of memory exits with 102.

## Reference

NOTES.md has the rules that must always hold, and the finer ones that aren't here.

### Options and output

    tmp/main takes/bad_day.take --summary           # leaves out the list of frames
    tmp/main takes/drift.take --tolerance 1ms       # is stricter than the usual 2ms
    tmp/main takes/bad_day.take --csv               # every frame's position and lens
    echo 'lens stall at 2s for 200ms' | tmp/main    # reads the take from standard input

A frame is listed if the trackers give either sensor different marks or readings, or samples whose times are further apart than the tolerance. A blend across readings that the old tracker threw away counts as one across a dropout, as in frame 16 above.

The time to regain sync runs from an incident's end to that sensor's aim in the earliest frame that aims at or after that end, and that begins five in a row on which the sensor is in sync. A later incident or a raised trim can lengthen it. It's "never" if there's no such frame, as after an incident that only the last four frames aim beyond.

The CSV is in seconds, millimeters and degrees, and an infinite focus is `inf`. The command exits with 0 whether or not the trackers differ, 1 for a mistake in the take or the recording, 2 for a wrong option or a file that can't be read, 3 if output was lost, and 102 if memory ran out. If its reader stops early, as `head` does, it exits quietly with 141.

### Describing a take

Each line has one setting, incident or trim, and `#` begins a comment. Any line that begins with `lens` can begin with `position` instead.

| Line | Meaning | Default | Range |
|-|-|-|-|
| `length 30s` | How long the take lasts | 10s | up to 24h |
| `fps 23.976` | Frames a second | 24 | 1 to 1000 |
| `delay 60ms` | From a frame's exposure until it's drawn | 40ms | 0s to 1s |
| `seed 7` | Chooses the clocks' offsets, the jitter and the losses | 1 | |
| `lens rate 200` | Readings a second | position 250, lens 100 | 1 to 10000 |
| `lens drift -120` | How fast its clock runs, in parts per million | 0 | -1000 to 1000 |
| `lens jitter 1ms` | Each reading is delayed by up to this | 0s | 0s to 1s |
| `lens loss 0.5` | The percentage of readings that are lost | 0 | 0 to 100 |
| `lens dropout at 5s for 1s` | Readings taken in that time are lost | | |
| `lens stall at 5s for 1s` | Readings due in that time arrive together at its end | | |
| `lens reset at 5s` | Its clock starts again from zero | | |
| `lens reset at 5s by -80ms` | Its clock jumps | | -24h to 24h |
| `lens trim 35ms` | It's sampled this long after each exposure | 0s | 0s to 1s |
| `lens trim at 5s to 20ms` | Its trim changes | | 0s to 1s |

### Trims

A real sensor's readings always arrive a little late, and neither tracker can see that. If the positions are 12 ms late, `position trim 12ms` makes both trackers sample them 12 ms after each exposure. That line means `position trim at 0s to 12ms`.

Each trim applies in full from the first frame that's exposed at or after its time, until that sensor's next. Its time has to be before the take's end. The lines may come in any order, and of two for the same sensor and time, the later counts.

A frame is still drawn `delay` after its exposure, so too large a trim leaves it held or missing. Lowering a trim by more than a frame's length moves the aim back. The new tracker then holds its last sample until the aim catches up, while the old one goes back, which is counted under "moved backward".

A frame's printed time is still its exposure, and samples' times, hindsight and incidents aren't shifted. A trim isn't an incident, and gets no row.

### Playing a recording

`--readings FILE` replaces the simulated sensors, and works with every option. The take may then give only `length`, `fps`, `delay` and trims. A second `--readings` is refused, so if each sensor has its own log, join them first, as in `awk 1 position.csv lens.csv > stage.csv`. Unlike `cat`, that works even if a log's last line has no ending.

In this recording, the lens's clock is set 120 ms ahead before its third reading.

```
$ grep ^lens recordings/reset.csv | head -n 3
lens,0,0,7.00,-0.05,50,3000
lens,1,0,7.10,0.05,50,4000
lens,2,1,7.32,0.15,50,6000
$ tmp/main recordings/reset.take --readings recordings/reset.csv --summary | head -n 4
Frames that differ: 9 of 11

Time to regain sync, to within 2ms    old     new
lens reset at 150ms                 never  10.0ms
```

Each line is one reading, and the sensors' lines may be mixed in any way. Comments, blank lines and line endings are as in a take, and spaces around fields are ignored. A sensor with no lines is missing throughout.

    position,NUMBER,RESETS,STAMP,ARRIVAL,X,Y,Z,PAN,TILT,ROLL
    lens,NUMBER,RESETS,STAMP,ARRIVAL,FOCAL_LENGTH,FOCUS

| Field | Meaning | Range |
|-|-|-|
| NUMBER | Counts the sensor's readings, lost ones included. It must rise | 0 to 4294967295 |
| RESETS | Counts its clock's resets. It may not fall | 0 to 4294967295 |
| STAMP | When it was taken, by the sensor's clock | Within 4000000000 s of zero, to six decimals |
| ARRIVAL | When it arrived, by the stage's clock, on which frame 0 is exposed at zero. It may not fall | Within 172800 s of zero, to six decimals |
| X, Y, Z | Millimeters | Within 1000000 of zero |
| PAN, TILT, ROLL | Degrees | Within 180 of zero |
| FOCAL_LENGTH, FOCUS | Millimeters | 1 to 1000000, and FOCUS may be `inf` |

There's a reset between a sensor's successive readings if RESETS rises or STAMP doesn't. The whole recording is checked before anything is printed.

### Hindsight

Nobody knows a recording's true times, so the report and the CSV use an estimate from the whole recording, which is called hindsight. The trackers never see it.

- A reading's time is the least value of `arrival + d + |d|/1000` over its sensor's readings between the same resets, including itself and those after the take's end. `arrival` is the other reading's, and `d` is this stamp minus the other's. Then, working backward, a time that's later than the next reading's is lowered to that.
- A sample's time lies between its two readings' times, by its weight. All times are rounded down to a microsecond.
- For the rule on dropouts, two readings' gap is by their stamps, or by their times across a reset.

These incidents each get a row of times to regain sync, if they start during the take. A dropout or a stall that starts before zero and ends after it is shown as starting at 0s, with the same end. Rows are ordered by the start that's shown, then position before lens, and then as here.

| Row | Found where | It runs |
|-|-|-|
| `lens reset at T` | There's a reset | At the time of the first reading after it |
| `lens dropout at T for D` | Three or more readings in a row are lost, or any in a gap of over 250 ms | From the time of the reading before it to that of the one after |
| | The sensor's first reading is over 250 ms after zero | From zero to that reading's time |
| | Its last is over 250 ms before the take's end | From that reading's time to the take's end |
| | It has no readings | For the whole take |
| `lens stall at T for D` | An unbroken series of readings each arrive over 100 ms after their times | From the first's time to the last's arrival |

### How the trackers work

| | Old: the Rust crate in legacy/ | New: src/timing_buffer.stet, src/clock_offset.stet and src/clock_lock.stet |
|-|-|-|
| Clock offset | A running average, which late readings drag along | The least delayed readings, with an allowance for drift |
| Clock reset | Ignores the count, and drops 29 readings as glitches or drifts to the new offset | Starts a new offset at once, and keeps the old one for earlier frames |
| Dropout | Holds for 500 ms, and blends across the gap when it ends | Holds for 250 ms, and bridges at most two lost readings, in a gap of up to 250 ms |
| Blending | Rust | The same Rust code |

The new tracker chooses each sample by these rules, and uses only a clock that's locked.
- If the readings on each side of the aim have arrived and may be blended, the sample is measured from them. Otherwise the reading before the aim is held until it's 250 ms old, and then the sample is missing.
- If a sample would go back in time, the last one is held instead.
- If no locked clock has a reading as old as the aim, the last sample is held, however old it is. This rule is only tested.
- Whatever the trim, it drops only readings that a frame's exposure has passed, and those of a clock that was reset before it locked.

### When a clock locks

At the start and after a reset, the new tracker can't tell how old a reading is. So it doesn't use a clock until the clock is *locked*, and meanwhile it holds for 250 ms and is then missing, as in any stall. A locked clock stays so until its next reset.

A reading's *delay* is its arrival minus its stamp. A stretch of readings **keeps pace if the delay falls by at most a tenth of the stretch's length from first to last, and varies by at most a quarter of it.** The length goes by arrivals, leaves out dropouts, and has to be at least 25 ms. A clock locks once its readings have kept pace since the end of their first packet, or else for a later 300 ms. That it finds such a later stretch is only tested. Locking usually takes about 30 ms, and longer with packets or after a stall. NOTES.md has the times for each case.
