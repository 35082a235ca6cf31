# camtrack

A digital backdrop has to follow the camera, though the position and lens readings arrive on different clocks. camtrack plays a take to two trackers, from a simulation or from a stage's own recorded readings. It lists the frames where they differ, and how long each takes to regain synchronization.

| | Old: the Rust crate in legacy/ | New: src/timing_buffer.stet, src/clock_offset.stet and src/clock_lock.stet |
|-|-|-|
| Clock offset | A running average, which late readings drag along | The least delayed readings, with an allowance for drift |
| Clock reset | Drops 29 readings as glitches, or drifts to the new offset | Starts a new offset at once, and keeps the old one for earlier frames |
| Dropout | Holds for 500 ms, and blends across the gap when it ends | Holds for 250 ms, and bridges at most two lost readings, in a gap of up to 250 ms |
| Blending | Rust | The same Rust code |

## Running it

Build it with `stet build`, which needs cargo. That writes tmp/main, and the folder tmp/main.foreign that has to stay beside it.

```
$ tmp/main takes/short.take
Frames that differ: 4 of 38

frame    time       result    position   error  lens                     error
   13  0.520s  old  held      629+630   +0.0ms  499 held               -23.6ms
               new  measured  629+630   +0.0ms  503+504                 +0.0ms
   14  0.560s  old  held      639+640   +0.0ms  499 held               -63.6ms
               new  measured  639+640   +0.0ms  511+512                 +0.0ms
   15  0.600s  old  held      649+650   +0.0ms  499 held              -103.6ms
               new  measured  649+650   +0.0ms  519+520                 +0.0ms
   16  0.640s  old  measured  659+660   +0.0ms  499+529 across reset    -0.0ms
               new  measured  659+660   +0.0ms  527+528                 +0.0ms

Time to regain sync, to within 2ms      old     new
lens reset at 500ms                 180.0ms  20.0ms

Frames                      old    new
measured                     35     38
held                          3      0
missing                       0      0
in sync                      34     38
blended across a reset        1      0
blended across a dropout      1      0
moved backward                0      0
worst measured error      0.0ms  0.0ms
```

`503+504` gives the numbers of the two readings that were blended. The error is how far the moment that they really show is from the frame's *aim*, which is its exposure plus any [trim](#trimming-out-a-fixed-delay). A *measured* sample is blended from readings on both sides of the aim, a *held* one repeats an earlier reading, and a *missing* one has no value. A frame has the mark of its worse sensor. A blend across readings that the old tracker threw away counts as one across a dropout, as frame 16's does here.

    tmp/main takes/bad_day.take --summary           # leaves out the list of frames
    tmp/main takes/drift.take --tolerance 1ms       # is stricter than the usual 2ms
    tmp/main takes/bad_day.take --csv               # every frame's position and lens
    echo 'lens stall at 2s for 200ms' | tmp/main    # reads the take from standard input

The CSV is in seconds, millimeters and degrees, and an infinite focus is `inf`. The command exits with 0 whether or not the trackers differ, 1 for a mistake in the take or the recording, 2 for a wrong option or a file that can't be read, and 3 if output was lost. If its reader stops early, as `head` does, it exits quietly with 141.

## Describing a take

Each line has one setting, incident or trim, and `#` begins a comment. Any line that begins with `lens` can begin with `position` instead.

| Line | Meaning | Default | Range |
|-|-|-|-|
| `length 30s` | How long the take lasts | 10s | up to 24h |
| `fps 23.976` | Frames a second | 24 | 1 to 1000 |
| `delay 60ms` | From a frame's exposure until it's drawn | 40ms | 0s to 1s |
| `seed 7` | Chooses the clocks' offsets, the jitter and the losses | 1 | |
| `lens rate 200` | Readings a second | position 250, lens 100 | 1 to 10000 |
| `lens drift -120` | How fast its clock runs, in parts per million | 0 | -1000 to 1000 |
| `lens jitter 1ms` | Each reading is delayed by up to this | 0s | 0s to 1s |
| `lens loss 0.5` | The percentage of readings that are lost | 0 | 0 to 100 |
| `lens dropout at 5s for 1s` | Readings taken in that time are lost | | |
| `lens stall at 5s for 1s` | Readings due in that time arrive together at its end | | |
| `lens reset at 5s` | Its clock starts again from zero | | |
| `lens reset at 5s by -80ms` | Its clock jumps | | -24h to 24h |
| `lens trim 35ms` | It's sampled this long after each exposure | 0s | 0s to 1s |
| `lens trim at 5s to 20ms` | Its trim changes | | 0s to 1s |

Every frame's results are kept in memory. At the default rates, an hour's take needs about a second and 40 MB, and a day's about 20 seconds and 900 MB, or 2.3 GB if every frame is listed. That grows with the frame rate, so a day at 1000 frames a second would need over 25 GB. A stall also keeps all its readings, which can take 300 MB for each million.

### Trimming out a fixed delay

A real sensor's readings always arrive a little late, and neither tracker can see that. If the positions are 12 ms late, `position trim 12ms` makes both trackers sample them 12 ms after each exposure. That line means `position trim at 0s to 12ms`.

Each trim applies in full from the first frame that's exposed at or after its time, until that sensor's next. Its time has to be before the take's end. The lines may come in any order, and of two for the same sensor and time, the later counts.

- **The report can't tell whether a trim is right.** Errors, and so being in sync, are measured from the aim. Simulated sensors have no fixed delay, so there a trim only puts the backdrop ahead of the camera.
- **Leave room in `delay`.** A frame is still drawn `delay` after its exposure, so too large a trim leaves it held or missing.
- **Lowering a trim by more than a frame's length moves the aim back.** The new tracker never goes back, so it holds its last sample until the aim catches up. The old one goes back, and that's counted under "moved backward".

A frame's printed time is still its exposure, but the time to regain sync goes by aims. Samples' times, hindsight and incidents aren't shifted. A trim isn't an incident, and gets no row.

## Playing a recording

`--readings FILE` replaces the simulated sensors, and works with every option. The take may then give only `length`, `fps`, `delay` and trims. A second `--readings` is refused, so if each sensor has its own log, join them first, as in `awk 1 position.csv lens.csv > stage.csv`. Unlike `cat`, that works even if a log's last line has no ending.

```
$ cat recordings/reset.take
length 440ms
fps 25
delay 100ms
$ cat recordings/reset.csv
# Both sensors are read ten times a second. The lens's clock is set 120 ms ahead at 150 ms.
position,0,0,3600.0,-0.02,100,0,1700,10,0,0
position,1,0,3600.1,0.08,110,0,1700,11,0,0
position,2,0,3600.2,0.18,120,0,1700,12,0,0
position,3,0,3600.3,0.28,130,0,1700,13,0,0
position,4,0,3600.4,0.38,140,0,1700,14,0,0
position,5,0,3600.5,0.48,150,0,1700,15,0,0
lens,0,0,7.00,-0.05,50,3000
lens,1,0,7.10,0.05,50,4000
lens,2,1,7.32,0.15,50,6000
lens,3,1,7.42,0.25,50,12000
lens,4,1,7.52,0.35,50,inf
lens,5,1,7.62,0.45,50,inf
$ tmp/main recordings/reset.take --readings recordings/reset.csv --summary
Frames that differ: 9 of 11

Time to regain sync, to within 2ms    old     new
lens reset at 150ms                 never  10.0ms

Frames                        old    new
measured                       11      9
held                            0      2
missing                         0      0
in sync                         2      9
blended across a reset          5      0
blended across a dropout        0      0
moved backward                  0      0
worst measured error      115.7ms  0.0ms
```

Each line is one reading, and the sensors' lines may be mixed in any way. Comments, blank lines and line endings are as in a take, and spaces around fields are ignored. A sensor with no lines is missing throughout.

    position,NUMBER,RESETS,STAMP,ARRIVAL,X,Y,Z,PAN,TILT,ROLL
    lens,NUMBER,RESETS,STAMP,ARRIVAL,FOCAL_LENGTH,FOCUS

| Field | Meaning | Range |
|-|-|-|
| NUMBER | Counts the sensor's readings, lost ones included. It must rise | 0 to 4294967295 |
| RESETS | Counts its clock's resets. It may not fall | 0 to 4294967295 |
| STAMP | When it was taken, by the sensor's clock | Within 4000000000 s of zero, to six decimals |
| ARRIVAL | When it arrived, by the stage's clock, on which frame 0 is exposed at zero. It may not fall | Within 172800 s of zero, to six decimals |
| X, Y, Z | Millimeters | Within 1000000 of zero |
| PAN, TILT, ROLL | Degrees | Within 180 of zero |
| FOCAL_LENGTH, FOCUS | Millimeters | 1 to 1000000, and FOCUS may be `inf` |

There's a reset between a sensor's successive readings if RESETS rises or STAMP doesn't. **A sensor without a count gives 0 throughout, so its clock's forward jumps go unnoticed.** The new tracker blends across them, and hindsight dates the readings before one too early, by about the size of the jump.

The whole recording is checked before anything is printed, and is kept in memory. At the default rates, an hour's needs about 2 seconds and 130 MB, and a day's about a minute and 3 GB.

### Hindsight

Nobody knows a recording's true times, so hindsight replaces them in the report and the CSV. The trackers never see it. **It's an estimate, and is blind to any fixed delay:** if every reading takes 20 ms to arrive, both trackers lag by 20 ms, and no error shows. A trim of 20ms takes that lag out.

- A reading's time is the least value of `arrival + d + |d|/1000` over its sensor's readings between the same resets, including itself and those after the take's end. `arrival` is the other reading's, and `d` is this stamp minus the other's. Then, working backward, a time that's later than the next reading's is lowered to that.
- A sample's time lies between its two readings' times, by its weight. All times are rounded down to a microsecond.
- For the rule on dropouts, two readings' gap is by their stamps, or by their times across a reset.

These incidents each get a row of times to regain sync, if they start during the take. A dropout or a stall that starts before zero and ends after it is shown as starting at 0s, with the same end. Rows are ordered by the start that's shown, then position before lens, and then as here.

| Row | Found where | It runs |
|-|-|-|
| `lens reset at T` | There's a reset | At the time of the first reading after it |
| `lens dropout at T for D` | Three or more readings in a row are lost, or any in a gap of over 250 ms | From the time of the reading before it to that of the one after |
| | The sensor's first reading is over 250 ms after zero | From zero to that reading's time |
| | Its last is over 250 ms before the take's end | From that reading's time to the take's end |
| | It has no readings | For the whole take |
| `lens stall at T for D` | An unbroken series of readings each arrive over 100 ms after their times | From the first's time to the last's arrival |

## When a clock comes into use

At the start and after a reset, the new tracker can't tell how old a reading is. So it doesn't use a clock until the clock is *locked*, and meanwhile it holds for 250 ms and is then missing, as in any stall. A locked clock stays so until its next reset.

A reading's *delay* is its arrival minus its stamp. A stretch of readings **keeps pace if the delay falls by at most a tenth of the stretch's length from first to last, and varies by at most a quarter of it.** The length goes by arrivals, leaves out dropouts, and has to be at least 25 ms. A clock locks once its readings have kept pace since the end of their first packet, or else for a later 300 ms.

| The readings | It locks |
|-|-|
| Come singly, at the default rates, with up to 2 ms of jitter | About 30 ms after the first |
| Come in regular packets up to 100 ms apart | Within half a second of the first packet |
| Are collected more often than they're taken, at most 100 ms apart | Within half a second or eleven collections, whichever is longer |
| Come in regular packets that are further apart | By the sixth packet |
| Come singly, ten or more a second, after a stall or a backlog | Within half a second of catching up |
| Come in packets up to 100 ms apart, after a stall or a backlog | At the default rates, within half a second of the packet that catches up. A slower sensor may need 400 ms plus ten readings |
| Come in packets that are further apart, after a stall or a backlog | Only after up to ten times the stall's length |

**The limit is a backlog that gains a tenth.** One is caught if its delay falls by more than a tenth of the time, over every stretch of 25 ms or longer. For a sensor that's read every 10 ms, that's a cable that passes a reading every 9 ms or quicker. A backlog can pass for a healthy sensor if it drains more slowly, stands still or grows slowly, or does so just for a while: for 25 ms or more from its first packet, or for any 300 ms. A hiccup of a reading or two in its first few readings can be enough. Packets hide some of the gain: in packets 100 ms apart, a reading every 8 ms is caught, and one every 8.5 ms isn't.

**The bound on lag.** Take any reading that has arrived since the clock's last reset. A measured sample lags its aim by no more than the time that reading really took to arrive, plus 2 ms for each second between it and the newest, plus 1 ms. That's to within two parts in a thousand, for a clock whose drift is in range and whose resets are noticed.
- **Within the limit,** a clock locks only on readings that have caught up, so it lags by no more than their jitter or their wait for a packet.
- **Beyond it,** every reading so far may be stale. Frames are then marked measured though they lag by the whole backlog, however many seconds that is, until it drains.
- **A clock that was locked before the backlog** isn't fooled, at any pace. But its offset may rise as fast as the worst drift, so a frame can be measured from readings just short of its own, and lag by up to 2 ms for each second until the backlog has drained. `lens stall at 1s for 10.04s` gives one that lags by 7.3 ms, and a 90 s stall can give 180 ms if a dropout hides the burst's newest readings. Beyond the tolerance, such a frame isn't in sync.

## Limits of the comparison

- **Resets have to be counted.** A small reset looks just like a slow cable. Without a count, only a reset that makes the stamps stand still or go back is noticed, and even a jump forward of hours is blended across. Simulated sensors always count theirs.
- **The old module is a stand-in,** of a conventional design: a running average of the offset, a filter for outliers and a ring buffer. It ignores the count of resets. Its buffer has 1024 readings, so if more than that are taken between a frame's aim and its drawing, it can't measure, and holds a reading from after the frame. Its breaches of the rules are counted, and not prevented.
- **Short gaps are bridged.** One or two lost readings are blended across, and the frame is called measured, if the gap is at most 250 whole milliseconds. At the default rates it's at most 30 ms. Readings with successive numbers are blended however far apart they are.
- **A measured frame can lag after a stall,** within [the bound above](#when-a-clock-comes-into-use).

## What's proved

These hold for every take that runs to its end, whether it's simulated or recorded. They rest on three things that are only tested:
- Reading the command line, the take's lines and the recording's fields.
- The true times that samples are judged by: that a simulated reading shows the camera at its true time, and that a recorded sample is dated from the right sensor's readings.
- The printing, apart from the one rule about it below.

**Every frame**
- It gets exactly one result from each tracker, in order. It's measured if both sensors are, missing if either is, and otherwise held.
- Its aim, for each sensor, is its exposure plus the trim that's in force. So if all of a take's trims are 0s, every aim is the exposure.
- A trim moves no aim of the other sensor, or of a frame exposed before its time. That those samples stay the same too is only tested.

**The new tracker**
- It never blends two readings whose counts of clock resets differ. That the simulation counts its resets rightly is only tested.
- It never blends across more than two lost readings. If any are lost, a measured sample's two stamps are less than 251 ms apart.
- A sensor's sample time never moves backward, even across missing frames or when a trim is lowered. That holds both by the readings' numbers and by their true times, or by hindsight for a recording.
- A measured value is the Rust blend of the two received readings that the sample names, at the sample's weight. A held one is a received reading as it came, or the last sample again.

**How the new tracker chooses**

These rules go by its own estimate of when each reading was taken, and use only a clock that's [locked](#when-a-clock-comes-into-use). **It isn't proved that the estimate is close.**
- A clock locks as soon as its readings have kept pace since their first packet. It never locks unless they have, or have kept pace for a later 300 ms. That it finds such a later stretch is only tested, and so is which packets and backlogs keep pace.
- A measured sample has a reading on each side of its aim.
- If the readings on each side of the aim have arrived and may be blended, the sample is measured. Otherwise the reading before the aim is held until it's 250 ms old, and then the sample is missing.
- If a sample would go back in time, the last one is held instead.
- Whatever the trim, it drops only readings that a frame's exposure has passed, and those of a clock that was reset before it locked.

One case is only tested: if no locked clock has a reading as old as the aim, the last sample is held, however old it is.

**The comparison**
- Each reading goes to just one frame, the first that's drawn at or after its arrival, if there is one. Which simulated readings are lost, and how long the rest take, is only tested.
- For each frame, both trackers are called once with those same readings, and their own results are kept. They're given nothing else but the frame's exposure and aims, so neither sees hindsight or a reading that hasn't arrived. What the Rust does with them is only tested.
- The list has just the frames where the trackers give a sensor different marks or readings, or times that are further apart than `--tolerance`. Each is listed once, in order.
- Unless `--summary` or `--csv` is given, the printed report has two rows for each of those frames, the first beginning with its number.

**A recording**
- A well-formed reading is refused if its NUMBER, RESETS or ARRIVAL is out of order, and is otherwise kept.
- A reset is counted wherever RESETS rises or STAMP doesn't, and nowhere else.
- Each reading's time, and each sample's, is the one that [Hindsight](#hindsight) defines. Finding the incidents, and the gaps that the report judges dropouts by, are only tested.

**The time to regain sync**
- For each incident and tracker, it runs from the incident's end to that sensor's aim in the earliest frame that aims at or after that end, and that begins five in a row on which the sensor is in sync (NOTES.md). With no such frame, it's "never". Working out when an incident ends is only tested.

## What's only tested

- The new tracker's accuracy, against the simulation's true times. Generated takes of a few seconds have up to 300 readings a second, and any drift, delay, jitter, loss and incidents, and are tried with and without trims. Two examples cover the lowest and highest rates.
  - A measured sample lags by no more than its clock's newest reading was delayed, give or take drift. In a stall's burst, the limit is the jitter, three readings and the worst drift.
  - A frame is measured if the readings around its aim have arrived, their clock has kept pace since its first packet, and the aim is beyond every earlier one by more than that lag.
  - At the default rates, with up to 2 ms of jitter and no trim, it recovers within a reading or two, and holds or misses a frame only near an incident. If a reset meets a stall, that may last half a second longer.
- How soon a clock locks, and that no frame is measured from a backlog within the limit. Generated recordings have a sound sensor that's read 10 to 500 times a second, with any drift, a reset, packets, and one or two stalls that drain gradually.
- That the old tracker blends readings that have arrived, with the same blending, on generated takes.
- The simulation's dropouts, stalls and counts of resets, the report's rows and its totals. These are compared with plain models on generated takes.
- That a simulated take's readings, played as a recording, give the same marks, readings, weights and values, on generated takes.
- That a frame is the same when the readings that arrive after it's drawn are cut from the recording. This, the gaps and the incidents are checked on generated recordings, the last two against plain models.
- That trims of 0s change no frame, on generated takes, and that a trim changes neither the other sensor's samples nor an earlier frame, on generated takes and recordings.
- The simulation's stamps, jitter and loss, reading a take or a recording, the CSV and the exit codes.
- All of the Rust code, including the blend's arithmetic.

## What's checked at run time

The Rust code's results are checked against their types on every call. Arithmetic and indexes that the compiler can't prove safe are checked too, and a failure stops the program. It isn't proved that none fails, or that a take fits in memory.

NOTES.md has the finer rules, and any open questions.
