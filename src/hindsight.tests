import ./helpers/models
import ./helpers/logs { Event }

// Each line has a lens reading's RESETS, STAMP and ARRIVAL.
fn lens_timeline(lines: [Str]) -> Timeline<camera.Lens> {
  var text = ""
  for number, line in lines { text.add("lens,{number},{line},50,3000\n") }
  Timeline(logs.parse(text).lenses)
}

fn lens_times(lines: [Str]) -> List<Duration> { lens_timeline(lines).times }

expect lens_times([]) == []
expect lens_times(["0,77,-3"]) == [-3s]

test "a prompt reading dates the late ones on both sides, with a thousandth for drift" {
  expect lens_times(["0,10,0.5", "0,11,1", "0,12,2.5"]) == [1ms, 1s, 2001ms]
}

test "a time is rounded down, and only once" {
  expect lens_times(["0,0,0", "0,0.000999,1", "0,0.001998,1"]) == [0s, 999us, 1999us]
  expect lens_times(["0,0,0", "0,0.000999,0", "0,0.001998,0"]) == [-1997us, -999us, 0s]
}

test "a reading isn't dated from across a reset, but is lowered to the next one's time" {
  expect lens_times(["0,10,0", "1,10.5,5"]) == [0s, 5s]
  expect lens_times(["0,10,1", "0,9,1", "0,9.5,1"]) == [500500us, 500500us, 1s]
}

test "the furthest stamps and arrivals are exact" {
  expect lens_times(["0,-4000000000,172800", "0,4000000000,172800"])
    == [172_800s - 7_992_000_000s, 172_800s]
  expect lens_times(["0,-4000000000,-172800", "0,4000000000,-172800"])
    == [-172_800s - 7_992_000_000s, -172_800s]
}

test "on any recording, the times agree with a plain search" (events: List<Event>) {
  lines = logs.lines_of(:lens, events)
  expect Timeline(logs.recording_of(lines).lenses).times == models.plain_times(lines)
}

test "a sample's time is between its readings' times, rounded down" {
  timeline = lens_timeline(["0,0,-1", "1,0,-0.99999", "2,0,0"])
  ids = timeline.log.readings.map(reading => reading.id)
  expect timeline.true_time(Pairing { first: ids[0], second: ids[1], weight: 199_999 }) == -1s + 1us
  expect timeline.true_time(Pairing { first: ids[0], second: ids[2], weight: 250_000 }) == -750ms
  expect timeline.true_time(Pairing { first: ids[2], second: ids[2], weight: 0 }) == 0s
}

test "a sample's time is exact across the longest jump" {
  timeline = lens_timeline(["0,-4000000000,0", "0,4000000000,0"])
  ids = timeline.log.readings.map(reading => reading.id)
  expect timeline.true_time(Pairing { first: ids[0], second: ids[1], weight: 999_999 }) == -7992s
}

test "a gap is by the stamps, or by the times across a reset" {
  timeline = lens_timeline(["0,10,0", "0,11,5", "0,3,6"])
  ids = timeline.log.readings.map(reading => reading.id)
  expect timeline.gap(ids[0], ids[1]) == 1s
  expect timeline.gap(ids[1], ids[2]) == 4999ms
}
