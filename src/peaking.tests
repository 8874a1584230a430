import ./hours { IntervalLength }

test "the factor compares the hour with its busiest quarter" {
  expect surge([[1000, 1200, 1100, 1000]]) == Surge { offset: 15, minutes: 15, factor: 0.90 }
  expect surge([[7, 7, 7, 7]]) == Surge { offset: 0, minutes: 15, factor: 1 }
  expect surge([[0, 0, 0, 7]]) == Surge { offset: 45, minutes: 15, factor: 0.25 }
}

test "with short intervals, the busiest quarter may start at any of them" {
  expect surge([[1, 1, 5, 5, 5, 1, 1, 1, 1, 1, 1, 1]])
    == Surge { offset: 10, minutes: 15, factor: 0.40 }
}

test "intervals that don't make a quarter of an hour are used as they are" {
  expect surge([[1, 1, 5, 1, 1, 1]]) == Surge { offset: 20, minutes: 10, factor: 0.33 }
}

test "sites with different intervals are added up in steps that suit both" {
  expect surge([[1, 1, 5, 5, 5, 1, 1, 1, 1, 1, 1, 1], [9, 1, 1, 1]])
    == Surge { offset: 0, minutes: 15, factor: 0.56 }
  expect surge([[1, 1, 1, 2, 2, 2], [1, 1, 2, 2]])
    == Surge { offset: 30, minutes: 30, factor: 0.75 }
}

test "there's no factor without traffic, or for an hour that was counted whole" {
  expect surge([[0, 0, 0, 0]]) is none
  expect surge([[500]]) is none
}

test "the factor is never above 1, or below the surge's share of the hour" (
  minutes: IntervalLength,
  cars: [u8; 60],
) {
  if surge([cars[..60 / minutes].map(count => Equivalents(count))]) is some(found) {
    expect 100 * found.minutes / 60 <= found.factor.units <= 100
    expect found.offset + found.minutes <= 60
  }
}
