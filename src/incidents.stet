// Finds the resets, dropouts and stalls that a recording shows, by hindsight.
import ./camera { Lens, Pose, Sensor }
import ./hindsight { Timeline }
import ./takes { Incident, Length }

// A reading that arrives more than this after its time is part of a stall.
const stall_delay = 100ms

// A sensor may be silent for this long at either end of the take, and not have dropped out.
const max_silence = 250ms

data Period { start: Duration, end: Duration }

// Returns those that a take of this length meets, in the order of the report.
pub fn find(positions: Timeline<Pose>, lenses: Timeline<Lens>, length: Length) -> List<Incident> {
  // The sort is stable, so those that start together stay in the order that they're found in.
  found = of_sensor(positions, :position, length) + of_sensor(lenses, :lens, length)
  found.sorted_by(incident => incident.start)
}

fn of_sensor<V>(timeline: Timeline<V>, sensor: Sensor, length: Length) -> List<Incident> {
  var found = List<Incident>()
  for start in resets(timeline) {
    if 0s <= start < length {
      found.push(Incident { sensor, start, fault: :recorded_reset })
    }
  }

  for Period { start, end } in during_take(dropouts(timeline, length), length) {
    found.push(Incident { sensor, start, fault: :dropout(end - start) })
  }

  for Period { start, end } in during_take(stalls(timeline), length) {
    found.push(Incident { sensor, start, fault: :stall(end - start) })
  }

  found
}

// One that's under way when the take begins is shown from zero.
fn during_take(periods: [Period], length: Length) -> List<Period> {
  periods
    .filter(period => (period.start >= 0s or period.end > 0s) and period.start < length)
    .map(period => Period { ..period, start: max(period.start, 0s) })
}

// Returns the time of the first reading after each.
fn resets<V>(timeline: Timeline<V>) -> List<Duration> {
  readings = timeline.log.readings
  var starts = List<Duration>()
  for at in 1..readings.size {
    if readings[at].id.resets != readings[at - 1].id.resets { starts.push(timeline.times[at]) }
  }

  starts
}

fn dropouts<V>(timeline: Timeline<V>, length: Length) -> List<Period> {
  readings = timeline.log.readings
  if readings.is_empty() { return [Period { start: 0s, end: length }] }

  (earliest, latest) = (timeline.times[0], timeline.times[readings.size - 1])
  var periods = List<Period>()
  if earliest > max_silence { periods.push(Period { start: 0s, end: earliest }) }
  for at in 1..readings.size {
    (first, second) = (readings[at - 1].id, readings[at].id)
    lost = Int(second.number) - first.number - 1

    // Most readings follow no loss, so their gaps aren't looked up.
    if lost > 0 and camera.is_dropout(lost, timeline.gap(first, second)) {
      periods.push(Period { start: timeline.times[at - 1], end: timeline.times[at] })
    }
  }

  if length - latest > max_silence { periods.push(Period { start: latest, end: length }) }

  periods
}

fn stalls<V>(timeline: Timeline<V>) -> List<Period> {
  var periods = List<Period>(), was_late = false
  for at, reading in timeline.log.readings {
    is_late = reading.arrival - timeline.times[at] > stall_delay
    if is_late and was_late {
      periods[periods.size - 1].end = reading.arrival
    } else if is_late {
      periods.push(Period { start: timeline.times[at], end: reading.arrival })
    }

    was_late = is_late
  }

  periods
}
