// Plain models of README.md's rules. They're slow, and share no code with what they check.
import ../camera { Sensor }
import ../takes { Trim }
import ./logs { Line }

pub fn plain_aim(trims: [Trim], sensor: Sensor, exposure: Duration) -> Duration {
  var since = 0s, aim = exposure
  for trim in trims {
    if trim.sensor == sensor and since <= trim.start <= exposure {
      since = trim.start
      aim = exposure + trim.amount
    }
  }

  aim
}

// The rest of this file is about one sensor's lines in a recording.

pub fn has_reset_between(lines: [Line], first: Int, second: Int) -> Bool {
  any at in min(first, second)..max(first, second) {
    lines[at + 1].resets > lines[at].resets or lines[at + 1].stamp <= lines[at].stamp
  }
}

pub fn plain_times(lines: [Line]) -> List<Duration> {
  var times = List<Duration>()
  for at, line in lines {
    var least = line.arrival
    for other_at, other in lines {
      d = (line.stamp - other.stamp).micros()
      limit = other.arrival + 1us * (d + d.abs() / 1000)
      if limit < least and not has_reset_between(lines, at, other_at) { least = limit }
    }

    times.push(least)
  }

  List.filled_by(times.size, at => times[at..].min() else panic("it has its own"))
}

pub fn has_dropout_between(lines: [Line], times: [Duration], first: Int, second: Int) -> Bool {
  lost = lines[second].number - lines[first].number - 1
  gap = if has_reset_between(lines, first, second) {
    times[second] - times[first]
  } else {
    lines[second].stamp - lines[first].stamp
  }

  lost >= 3 or (lost >= 1 and gap >= 251ms)
}
