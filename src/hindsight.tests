import ./helpers/logs { Fields }
import ./helpers/models
import ./helpers/sensor_events { SensorEvent, lines_after }

fn lens_timeline(lines: [Fields]) -> Timeline<camera.Lens> {
  Timeline(logs.recording_of(logs.lines_of(:lens, lines)).lenses)
}

fn lens_times(lines: [Fields]) -> List<Duration> { lens_timeline(lines).times }

expect lens_times([]) == []
expect lens_times([(0, 0, 77s, -3s)]) == [-3s]

test "a prompt reading dates the late ones on both sides, with a thousandth for drift" {
  expect lens_times([(0, 0, 10s, 500ms), (1, 0, 11s, 1s), (2, 0, 12s, 2.5s)]) == [1ms, 1s, 2001ms]
}

test "a time is rounded down, and only once" {
  expect lens_times([(0, 0, 0s, 0s), (1, 0, 999us, 1s), (2, 0, 1.998ms, 1s)]) == [0s, 999us, 1999us]
  expect lens_times([(0, 0, 0s, 0s), (1, 0, 999us, 0s), (2, 0, 1.998ms, 0s)])
    == [-1997us, -999us, 0s]
}

test "a reading isn't dated from across a reset, but is lowered to the next one's time" {
  expect lens_times([(0, 0, 10s, 0s), (1, 1, 10.5s, 5s)]) == [0s, 5s]
  expect lens_times([(0, 0, 10s, 1s), (1, 0, 9s, 1s), (2, 0, 9.5s, 1s)]) == [500500us, 500500us, 1s]
}

test "the furthest stamps and arrivals are exact" {
  expect lens_times([(0, 0, -4_000_000_000s, 172_800s), (1, 0, 4_000_000_000s, 172_800s)])
    == [172_800s - 7_992_000_000s, 172_800s]
  expect lens_times([(0, 0, -4_000_000_000s, -172_800s), (1, 0, 4_000_000_000s, -172_800s)])
    == [-172_800s - 7_992_000_000s, -172_800s]
}

test "on any recording, the times agree with a plain search" (events: List<SensorEvent>) {
  lines = lines_after(:lens, events)
  expect Timeline(logs.recording_of(lines).lenses).times == models.plain_times(lines)
}

test "a sample's time is between its readings' times, rounded down" {
  timeline = lens_timeline([(0, 0, 0s, -1s), (1, 1, 0s, -999.99ms), (2, 2, 0s, 0s)])
  ids = timeline.log.readings.map(reading => reading.id)
  expect timeline.true_time(Pairing { first: ids[0], second: ids[1], weight: 199_999 }) == -1s + 1us
  expect timeline.true_time(Pairing { first: ids[0], second: ids[2], weight: 250_000 }) == -750ms
  expect timeline.true_time(Pairing { first: ids[2], second: ids[2], weight: 0 }) == 0s
}

test "a sample's time is exact across the longest jump" {
  timeline = lens_timeline([(0, 0, -4_000_000_000s, 0s), (1, 0, 4_000_000_000s, 0s)])
  ids = timeline.log.readings.map(reading => reading.id)
  expect timeline.true_time(Pairing { first: ids[0], second: ids[1], weight: 999_999 }) == -7992s
}

test "a gap is by the stamps, or by the times across a reset" {
  timeline = lens_timeline([(0, 0, 10s, 0s), (1, 0, 11s, 5s), (2, 0, 3s, 6s)])
  ids = timeline.log.readings.map(reading => reading.id)
  expect timeline.gap(ids[0], ids[1]) == 1s
  expect timeline.gap(ids[1], ids[2]) == 4999ms
}
