import ./helpers/models
import ./helpers/small_takes { SmallTrim }

test "a trim applies from its time until that sensor's next, and a later line wins a tie" {
  plan = takes.parse("""
    lens trim at 3s to 0s
    lens trim at 1s to 50ms
    position trim at 2s to 1s
    lens trim at 1s to 20ms
    """)
  schedule = TrimSchedule(plan.trims)
  expect schedule.aims(1s - 1us) == Aims { position: 1s - 1us, lens: 1s - 1us }
  expect schedule.aims(1s) == Aims { position: 1s, lens: 1020ms }
  expect schedule.aims(2s) == Aims { position: 3s, lens: 2020ms }
  expect schedule.aims(3s) == Aims { position: 4s, lens: 3s }
}

test "the aims agree with a plain search" (small_trims: List<SmallTrim>, sensor: Sensor) {
  trims = small_trims.map(each => each.trim())
  schedule = TrimSchedule(trims)
  for number in 0..80 {
    expect schedule.aims(40ms * number).of(sensor) == models.plain_aim(trims, sensor, 40ms * number)
  }
}
