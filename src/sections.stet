// The parts of a report, and how they're printed.
import csv
import unicode { Align }
import ./volumes { Percent }

pub const no_value = "-"

pub fn percent_cell(percent: Percent?) -> Text {
  if percent is some(known) { "{known}%" } else { no_value }
}

pub fn signed_cell(change: Int) -> Text {
  if change > 0 { "+{change}" } else { "{change}" }
}

pub data Column { heading: Text, align: Align }

pub fn words(heading: Str) -> Column { Column { heading, align: :left } }
pub fn numbers(heading: Str) -> Column { Column { heading, align: :right } }

pub data Section {
  title: Text,
  notes: List<Text> = [],
  diagram: List<Text> = [],
  columns: List<Column> = [],
  rows: List<List<Text>> = [],
}

fn Section.rows_with_header(self) -> List<List<Text>> {
  if @rows.is_empty() { [] } else { [@columns.map(column => column.heading)] + @rows }
}

pub fn to_text(sections: [Section]) -> Text {
  // No note is left out, since one may say that a table combines days.
  claim every section in sections {
    every note in section.notes { result.contains(note) }
  }

  sections.map(section => section.to_text()).join("\n")
}

fn Section.to_text(self) -> Text {
  claim every note in @notes { result.contains(note) }

  var text = "{@title}\n{"=".repeat(unicode.display_width(@title))}\n"
  for note in @notes { text.add("{note}\n") }
  if not @diagram.is_empty() { text.add("\n{@diagram.join("\n")}\n\n") }
  text.add(unicode.format_table(@rows_with_header(), @columns.map(column => column.align)))
  text
}

// Leaves out the diagrams, but keeps the notes, which say when a table combines days.
pub fn to_csv(sections: [Section]) -> Text {
  // The first column has the sites' ids, which mustn't be taken for numbers.
  var writer = csv.Writer.for_people(',', columns: [:words])
  for position, section in sections {
    if position > 0 { writer.write_row([""]) }
    for line in [section.title] + section.notes { writer.write_row([line]) }
    for row in section.rows_with_header() {
      // The writer would put a quote before a lone dash. The first cell names the row, so it stays.
      values = row[1..].map(cell => Text(if cell == no_value { "" } else { cell }))
      writer.write_row([row[0]] + values)
    }
  }

  "\u{feff}{writer.take_text()}"  // Excel needs this mark to read the file as UTF-8.
}
