test "CSV leaves out a dash that stands for no value, but not a site whose id is a dash" {
  section = Section {
    title: "Peaks",
    columns: [words("Site"), numbers("PHF")],
    rows: [["-", no_value]],
  }

  expect csv.rows(to_csv([section]), ',')[2] == ["'-", ""]
}
