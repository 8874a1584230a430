import ./layouts { Streets }

const road = Site { id: "a", name: "A", legs: Streets { east: "Mill", west: "Mill" } }
const eastbound = Movement { from: :west, turn: :straight }
const westbound = Movement { from: :east, turn: :straight }

fn one_car(start: Minute, movement: Movement) -> Observation {
  Observation { start, minutes: 15, movement, volume: Volume { vehicles: 1 }, has_blank: false }
}

test "intervals come out in order of time" {
  var tally = Tally()
  for movement in [eastbound, westbound] {
    for start in [30, 0, 15] { tally.add(one_car(start, movement)) }
  }

  counts = tally.finish(road)
  expect counts.series.intervals.map(interval => interval.start) == [0, 15, 30]
  expect counts.series.intervals.all(interval => interval.turns.total().vehicles == 2)
}

test "a movement that's absent or has a blank leaves its interval out" {
  var tally = Tally()
  tally.add(one_car(0, eastbound))
  if each(false, true) {
    tally.add(Observation { ..one_car(0, westbound), has_blank: true })
  }

  counts = tally.finish(road)
  expect counts.series.intervals.is_empty()
  expect counts.gaps == [Gap { span: Span { start: 0, end: 15 }, cause: :lacks([westbound]) }]
}

test "a prohibited movement needs no count, but its vehicles are kept" {
  var tally = Tally()
  tally.add(one_car(0, eastbound))
  tally.add(one_car(15, eastbound))
  tally.add(one_car(15, westbound))

  counts = tally.finish(Site { ..road, entry_only: [:west] })
  expect counts.series.intervals.map(interval => interval.turns.total().vehicles) == [1, 2]
}

test "no minute is counted twice" {
  var tally = Tally()
  tally.add(one_car(0, eastbound))
  expect tally.add(one_car(0, eastbound)) fails :repeated
  expect tally.add(one_car(each(-14, -1, 1, 14), eastbound)) fails :overlaps(Span {
    start: 0,
    end: 15,
  })

  expect tally.add(Observation { ..one_car(60, eastbound), minutes: 5 }) fails :other_length(15)
}
