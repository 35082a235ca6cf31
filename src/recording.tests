import ./helpers/logs { parse }

test "each field goes to its own place, and each line to its own sensor" {
  recorded = parse("""
    # The sensors' lines may be mixed.
    lens, 3 ,2,\t5.04, 0.02, 50, inf  # far away

    position,7,0,1800000000.000001,-0.01,100,-20,1700.5,178,10,1e-05
    lens,5,2,5.08,0.02,60,2000
    """)
  expect recorded.positions.readings == [
    Reading {
      id: ReadingId { number: 7, resets: 0 },
      stamp: 1_800_000_000s + 1us,
      arrival: -10ms,
      value: Pose { x: 100.0, y: -20.0, z: 1700.5, pan: 178.0, tilt: 10.0, roll: 0.00001 },
    },
  ]

  expect recorded.lenses.readings.map(each => (each.id.number, each.stamp, each.value)) == [
    (3, 5040ms, Lens { focal_length: 50.0, focus: F64.infinity() }),
    (5, 5080ms, Lens { focal_length: 60.0, focus: 2000.0 }),
  ]
}

test "the ends of every range are allowed" {
  recorded = parse("""
    position,0,0,-4000000000,-172800,-1000000,-1000000,-1000000,-180,-180,-180
    position,4294967295,4294967295,4000000000,172800,1000000,1000000,1000000,180,180,180
    lens,0,0,0,0,1,1
    lens,1,0,1,1,1000000,1000000
    """)
  expect recorded.positions.readings.size == 2 and recorded.lenses.readings.size == 2
}

test "there's a reset where RESETS rises or STAMP doesn't" {
  counts_and_stamps = ["4,1", "4,2", "9,3", "9,3", "9,2", "9,999999", "10,0"]
  var text = ""
  for number, fields in counts_and_stamps { text.add("lens,{number},{fields},0,50,3000\n") }
  expect parse(text).lenses.readings.map(each => each.id.resets) == [0, 0, 1, 2, 3, 3, 4]
}

test "a bad line is refused with its number and its problem" {
  (line, expected) = each(
    ("crane,6,2,1,1,50,3000", Problem.unknown_sensor),
    (",", :unknown_sensor),
    ("position,6,2,1,1,0,0,0,0,0", :position_fields),
    ("lens,6,2,1,1,50", :lens_fields),
    ("lens,6,2,1,1,50,3000,", :lens_fields),
    ("lens,-1,2,1,1,50,3000", :bad_number),
    ("lens,6.5,2,1,1,50,3000", :bad_number),
    ("lens,4294967296,2,1,1,50,3000", :bad_number),
    ("lens,6,,1,1,50,3000", :bad_resets),
    ("lens,6,4294967296,1,1,50,3000", :bad_resets),
    ("lens,6,2,4000000000.000001,1,50,3000", :bad_stamp),
    ("lens,6,2,-4000000000.000001,1,50,3000", :bad_stamp),
    ("lens,6,2,-9223372036854.775808,1,50,3000", :bad_stamp),
    ("lens,6,2,1.0000001,1,50,3000", :bad_stamp),
    ("lens,6,2,1,172800.000001,50,3000", :bad_arrival),
    ("position,6,2,1,-172800.000001,0,0,0,0,0,0", :bad_arrival),
    ("lens,6,2,1,1s,50,3000", :bad_arrival),
    ("position,6,2,1,1,1000000.1,0,0,0,0,0", :bad_place),
    ("position,6,2,1,1,0,-1000000.1,0,0,0,0", :bad_place),
    ("position,6,2,1,1,0,0,nan,0,0,0", :bad_place),
    ("position,6,2,1,1,0,0,0,180.1,0,0", :bad_angle),
    ("position,6,2,1,1,0,0,0,0,-180.1,0", :bad_angle),
    ("position,6,2,1,1,0,0,0,0,0,181", :bad_angle),
    ("lens,6,2,1,1,0.9,3000", :bad_focal_length),
    ("lens,6,2,1,1,inf,3000", :bad_focal_length),
    ("lens,6,2,1,1,50,0.9", :bad_focus),
    ("lens,6,2,1,1,50,1000000.1", :bad_focus),
    ("lens,6,2,1,1,50,-inf", :bad_focus),
    ("lens,5,2,1,1,50,3000", :number_not_risen),
    ("lens,4,3,1,1,50,3000", :number_not_risen),
    ("lens,6,1,1,1,50,3000", :resets_fell),
    ("lens,6,3,1,0.999999,50,3000", :arrival_fell),
  )
  expect parse("lens,5,2,0,1,50,3000\n\n{line}\ncut!") fails BadLine { number: 3, problem }
    and problem == expected
}

type LineEnding = lf | cr_lf | cr

test "no line is lost or miscounted, however the lines end" (endings: List<LineEnding>) {
  var text = ""
  for number, ending in endings {
    text.add("lens,{number},0,0,0,50,3000 # a comment")
    text.add(["\n", "\r\n", "\r"][Int(ending)])
  }

  expect parse(text).lenses.readings.size == endings.size
  expect parse(text + "cut!") fails BadLine { number, .. } and number == endings.size + 1
}
