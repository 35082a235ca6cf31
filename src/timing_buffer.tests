import ./camera { ReadingId }

// These readings are taken every 10 ms, by a clock that's `ahead` of the stage's. Each one's value
// is when it was really taken, so a sample's value is the moment that it shows.
fn feed(
  edit buffer: TimingBuffer<Duration>,
  from: Int,
  to: Int,
  ahead: Duration = 1h,
  resets: Size = 0,
  stalled_until: Duration = 0s,
) {
  for number in from..=to {
    taken = 10ms * number
    id = ReadingId { number: u32(number), resets }
    buffer.receive(Reading {
      id,
      stamp: taken + ahead,
      arrival: max(taken, stalled_until),
      value: taken,
    })
  }
}

fn mix(first: Duration, second: Duration, weight: Weight) -> Duration {
  first + (second - first) * weight / full_weight
}

fn shown(edit buffer: TimingBuffer<Duration>, exposure: Duration, trim: Duration = 0s) -> Text {
  match buffer.choose(exposure, exposure + trim, mix) {
    :measured(sample) => "measured {sample.value}"
    :held(sample) => "held {sample.value}"
    :missing => "missing"
  }
}

test "a frame is missing until there's a reading from before it" {
  var buffer = TimingBuffer<Duration>()
  expect shown(edit buffer, 0s) == "missing"
  feed(edit buffer, 1, 5)
  expect shown(edit buffer, 9ms) == "missing"
  expect shown(edit buffer, 10ms) == "measured 10ms"
  expect shown(edit buffer, 27ms) == "measured 27ms"
}

test "a dropout is held for 250 ms, then missing, and measured as soon as it ends" {
  var buffer = TimingBuffer<Duration>()
  feed(edit buffer, 0, 5)
  expect shown(edit buffer, 55ms) == "held 50ms"
  expect shown(edit buffer, 300ms) == "held 50ms"
  expect shown(edit buffer, 300ms + 1us) == "missing"
  feed(edit buffer, 100, 101)
  expect shown(edit buffer, 999ms) == "missing"
  expect shown(edit buffer, 1001ms) == "measured 1.001s"
}

test "two lost readings are bridged, and three aren't" {
  var buffer = TimingBuffer<Duration>()
  feed(edit buffer, 0, 2)
  feed(edit buffer, 5, 6)
  feed(edit buffer, 10, 11)
  expect shown(edit buffer, 35ms) == "measured 35ms"
  expect shown(edit buffer, 80ms) == "held 60ms"
}

test "only a frame that falls at a reset is held, whatever the reset's size" {
  var buffer = TimingBuffer<Duration>()
  feed(edit buffer, 0, 5)
  feed(edit buffer, 6, 9, ahead: 1h + each(-1h, -10ms, -1us, 0s, 1us, 5h), resets: 1)
  expect shown(edit buffer, 45ms) == "measured 45ms"
  expect shown(edit buffer, 55ms) == "held 50ms"
  expect shown(edit buffer, 65ms) == "measured 65ms"
}

test "a stamp that doesn't advance is a reset, even if the sensor doesn't count it" {
  var buffer = TimingBuffer<Duration>()
  feed(edit buffer, 0, 5)
  feed(edit buffer, 6, 9, ahead: 1h + each(-1h, -10ms))
  expect shown(edit buffer, 55ms) == "held 50ms"
  expect shown(edit buffer, 65ms) == "measured 65ms"
}

test "an uncounted jump forward is blended by its stamps, however long it is" {
  var buffer = TimingBuffer<Duration>()
  feed(edit buffer, 0, 5)
  feed(edit buffer, 6, 9, ahead: each(24h, 1_800_000_000s, 4_000_000_000s))
  expect buffer.choose(55ms, 55ms, mix).pairing() is some(pairing) and pairing.weight == 999_999
}

test "the burst after a stall doesn't shift the frames" {
  var buffer = TimingBuffer<Duration>()
  feed(edit buffer, 0, 5)
  feed(edit buffer, 6, 100, stalled_until: 1s)
  expect shown(edit buffer, 965ms) == "measured 965ms"
}

test "stale readings from a clock that was reset during a stall don't pass for new ones" {
  var buffer = TimingBuffer<Duration>()
  feed(edit buffer, 0, 5)
  feed(edit buffer, 6, 50, ahead: 0s, resets: 1, stalled_until: 2s)
  expect shown(edit buffer, 1965ms) == "missing"

  // Nor does a second burst, after a dropout, vouch for the first.
  feed(edit buffer, 300, 350, ahead: 0s, resets: 1, stalled_until: 4500ms)
  expect shown(edit buffer, 4465ms) == "missing"
}

test "the camera waits instead of going back" {
  var buffer = TimingBuffer<Duration>()
  feed(edit buffer, 0, 9)
  expect shown(edit buffer, 45ms) == "measured 45ms"
  expect shown(edit buffer, each(44ms, 15ms)) == "held 45ms"
  expect shown(edit buffer, 46ms) == "measured 46ms"
}

test "a frame is sampled at its aim, and waits for a lowered one to catch up" {
  var buffer = TimingBuffer<Duration>()
  feed(edit buffer, 0, 9)
  expect shown(edit buffer, 10ms, trim: 35ms) == "measured 45ms"
  expect shown(edit buffer, 44ms) == "held 45ms"
  expect shown(edit buffer, 45ms) == "measured 45ms"
  expect shown(edit buffer, 50ms, trim: 290ms) == "held 90ms"
  expect shown(edit buffer, 51ms, trim: 290ms) == "missing"
}

test "a trim that was too large loses no readings, even those from before a reset" {
  var buffer = TimingBuffer<Duration>()
  feed(edit buffer, 0, 5)
  feed(edit buffer, 6, 9, resets: each(0, 1))
  expect shown(edit buffer, 5ms) == "measured 5ms"
  expect shown(edit buffer, 15ms, trim: 1s) == "missing"
  expect shown(edit buffer, 25ms) == "measured 25ms"
}

test "an aim that's lowered into a dropout is held for 250 ms, and then missing" {
  var buffer = TimingBuffer<Duration>()
  feed(edit buffer, 0, 5)
  feed(edit buffer, 50, 55)
  expect shown(edit buffer, 15ms, trim: 500ms) == "measured 515ms"
  expect shown(edit buffer, 300ms) == "held 515ms"
  expect shown(edit buffer, 301ms) == "missing"
}

test "readings that the frames have passed are dropped" {
  var buffer = TimingBuffer<Duration>()
  feed(edit buffer, 0, 500)
  feed(edit buffer, 501, 1000, resets: 1)
  expect shown(edit buffer, 9995ms) == "measured 9.995s"
  expect buffer.runs.map(run => run.readings.size) == [2]
}

test "a clock that's reset at every reading doesn't fill the buffer" {
  var buffer = TimingBuffer<Duration>()
  for number in 0..100 { feed(edit buffer, number, number, resets: number) }
  expect buffer.runs.size == 1
}
