test "CSV leaves out a dash that stands for no value, but not a site whose id is a dash" {
  section = Section {
    title: "Peaks",
    columns: [words("Site"), numbers("PHF")],
    rows: [["-", no_value]],
  }

  expect csv.rows(to_csv([section]), ',')[2] == ["'-", ""]
}

test "CSV marks an id that a spreadsheet would change, and leaves the amounts as numbers" {
  (id, written) = each(
    ("007", "'007"),
    ("1.10", "'1.10"),
    ("3-4", "'3-4"),
    ("1E5", "'1E5"),
    ("12", "12"),
    ("s1", "s1"),
  )
  section = Section {
    title: "Peaks",
    columns: [words("Site"), numbers("PHF")],
    rows: [[id, "0.90"]],
  }

  expect csv.rows(to_csv([section]), ',')[2] == [written, "0.90"]
}
