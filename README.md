# camtrack

A digital backdrop has to follow the camera, though the position and lens readings arrive on different clocks. camtrack plays a simulated take to two trackers. It lists the frames where they differ, and how long each takes to regain synchronization.

| | Old: the Rust crate in legacy/ | New: src/timing_buffer.stet and src/clock_offset.stet |
|-|-|-|
| Clock offset | A running average, which late readings drag along | The least delayed readings, with an allowance for drift |
| Clock reset | Drops 29 readings as glitches, or drifts to the new offset | Starts a new offset at once, and keeps the old one for earlier frames |
| Dropout | Holds for 500 ms, and blends across the gap when it ends | Holds for 250 ms, and bridges at most two lost readings |
| Blending | Rust | The same Rust code |

## Running it

Build it with `stet build`, which needs cargo. That writes tmp/main, and the folder tmp/main.foreign that has to stay beside it.

```
$ tmp/main takes/short.take
Frames that differ: 4 of 38

frame    time       result    position   error  lens                     error
   13  0.520s  old  held      629+630   +0.0ms  499 held               -23.6ms
               new  measured  629+630   +0.0ms  503+504                 +0.0ms
   14  0.560s  old  held      639+640   +0.0ms  499 held               -63.6ms
               new  measured  639+640   +0.0ms  511+512                 +0.0ms
   15  0.600s  old  held      649+650   +0.0ms  499 held              -103.6ms
               new  measured  649+650   +0.0ms  519+520                 +0.0ms
   16  0.640s  old  measured  659+660   +0.0ms  499+529 across reset    -0.0ms
               new  measured  659+660   +0.0ms  527+528                 +0.0ms

Time to regain sync, to within 2ms      old     new
lens reset at 500ms                 180.0ms  20.0ms

Frames                      old    new
measured                     35     38
held                          3      0
missing                       0      0
in sync                      34     38
blended across a reset        1      0
blended across a dropout      1      0
moved backward                0      0
worst measured error      0.0ms  0.0ms
```

`503+504` gives the numbers of the two readings that were blended. The error is how far the moment that they really show is from the frame's exposure. A *measured* sample is blended from readings on both sides of the frame, a *held* one repeats an earlier reading, and a *missing* one has no value. A frame has the mark of its worse sensor.

    tmp/main takes/bad_day.take --summary           # leaves out the list of frames
    tmp/main takes/drift.take --tolerance 1ms       # is stricter than the usual 2ms
    tmp/main takes/bad_day.take --csv               # every frame's position and lens
    echo 'lens stall at 2s for 200ms' | tmp/main    # reads the take from standard input

The CSV is in seconds, millimeters and degrees. The command exits with 0 whether or not the trackers differ, 1 for a mistake in the take, 2 for a wrong option or a file that can't be read, and 3 if output was lost.

## Describing a take

Each line has one setting or incident, and `#` begins a comment. Any line that begins with `lens` can begin with `position` instead.

| Line | Meaning | Default | Range |
|-|-|-|-|
| `length 30s` | How long the take lasts | 10s | up to 24h |
| `fps 23.976` | Frames a second | 24 | 1 to 1000 |
| `delay 60ms` | From a frame's exposure until it's drawn | 40ms | 0s to 1s |
| `seed 7` | Chooses the clocks' offsets, the jitter and the losses | 1 | |
| `lens rate 200` | Readings a second | position 250, lens 100 | 1 to 10000 |
| `lens drift -120` | How fast its clock runs, in parts per million | 0 | -1000 to 1000 |
| `lens jitter 1ms` | Each reading is delayed by up to this | 0s | 0s to 1s |
| `lens loss 0.5` | The percentage of readings that are lost | 0 | 0 to 100 |
| `lens dropout at 5s for 1s` | Readings taken in that time are lost | | |
| `lens stall at 5s for 1s` | Readings due in that time arrive together at its end | | |
| `lens reset at 5s` | Its clock starts again from zero | | |
| `lens reset at 5s by -80ms` | Its clock jumps | | -24h to 24h |

Every frame's results are kept in memory. At the default rates, an hour's take needs about a second and 40 MB, and a day's about 20 seconds and 900 MB.

## What's proved

For every take that runs to its end:
- Every frame gets exactly one result from each tracker, in order. It's marked measured just when both sensors are, missing just when either is, and otherwise held.
- The new tracker never pairs two readings whose counts of clock resets differ, or that have more than two lost readings between them.
- For each sensor, the new tracker's chosen sample time never moves backward, even across missing frames. That time is a place in the sensor's sequence of readings.
- The simulation gives a frame no reading that arrives after it's drawn.
- The list of differing frames has every frame where a sensor's mark or readings differ. Printing that list is only tested.

## What's only tested

- That at the default rates, with up to 2 ms of jitter, the new tracker is accurate, recovers within a reading or two, and holds or misses a frame only near an incident. Generated takes check this against the simulation's true times, and check the rules about resets and moving backward that way too.
- That a sample's value is the blend of the two readings that it names.
- The rest of the simulation, including its count of resets, reading a take, the recovery times, the totals and the CSV.
- All of the Rust code. Its results are checked against their types on every call.

Arithmetic and indexes that the compiler can't prove safe are checked at run time. NOTES.md has the open questions and the finer rules.
