import ./samples { refusal, three_classes }

fn refusal_of(text: Str) -> Text? {
  refusal(() => { _ = parse(text) })
}

test "weights turn vehicles into car equivalents exactly" {
  expect parse(three_classes).map(class => class.volume(3)) == [
    Volume { vehicles: 3, heavy: 0, equivalents: 3 },
    Volume { vehicles: 3, heavy: 3, equivalents: 6.9 },
    Volume { vehicles: 3, heavy: 0, equivalents: 0.75 },
  ]
}

test "a spreadsheet's habits are accepted" {
  expect parse("\u{feff}Heavy; Class ;Weight\r\nYes;Bus; 2\r\n;;\r\n")
    == [VehicleClass { name: "bus", weight: 2, is_heavy: true }]
}

test "a no-break space around a cell is dropped like any other" {
  expect parse("class,weight\u{a0},heavy\nbus\u{a0},\u{a0}2,yes")
    == [VehicleClass { name: "bus", weight: 2, is_heavy: true }]
  expect refusal_of("{three_classes}car\u{a0},1,no") == "line 5: car already has a weight"
}

test "spaces outside a quoted class are dropped, and a line of spaces is skipped" {
  expect parse("class,weight,heavy\ncar,1,no\n \n \"truck\" ,2.3,yes\n")
    == parse(three_classes)[..2]
}

test "a weight is refused rather than rounded" {
  weight = each("-1", "100.01", "0.333", "two", "")
  expect refusal_of("{three_classes}bus,{weight},yes")
    == "line 5: weight must be from 0 to 100, with at most two decimal places, not \"{weight}\""
}

test "classes that make no sense are refused" {
  expect refusal_of("{three_classes}Car,1,no") == "line 5: car already has a weight"
  expect refusal_of("{three_classes}bus,2,") == `line 5: heavy must be yes or no, not ""`
  expect refusal_of("{three_classes}minutes,2,no")
    == `line 5: class must be a name other than site, date, start, minutes, from, turn, not "minutes"`
  expect refusal_of("class,weight,heavy") == "there are no classes of vehicle"
}

test "the header must have just the right columns" {
  expect refusal_of("class,weight")
    == `the column "heavy" is missing: the columns must be class, weight, heavy`
  expect refusal_of("class,weight,heavy,axles")
    == `the column "axles" is unknown: the columns must be class, weight, heavy`
  expect refusal_of("") == `the column "class" is missing: the columns must be class, weight, heavy`
}
