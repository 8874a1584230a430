import random { Rng }
import ./samples { refusal }

const columns: List<Text> = ["class", "weight", "heavy"]

// Each row's cells, followed by the start of an error about it.
fn read_rows(text: Str) -> List<List<Text>> {
  var rows = List<List<Text>>()
  each_row(text, columns, sheet => {
    rows.push(columns.map(column => Text(sheet.cell(column))) + [sheet.error("").message])
  })

  rows
}

// Writes a sheet with drawn quotes, spaces and lines of spaces.
type Typist { rng: Rng, separator: Text = ",", line_end: Text = "\n", text: Text = "" }

fn Typist.new(seed: u64) -> Typist {
  var typist = Typist { rng: random.new(seed) }
  typist.separator = typist.pick([",", ";", "\t", "|"])
  typist.line_end = typist.pick(["\n", "\r\n"])
  typist.text = typist.pick(["", "\u{feff}"])
  _ = typist.add_row(columns)
  typist
}

fn Typist.pick(edit self, choices: [Str]) -> Text { choices[@rng.below(choices.size)] }

fn Typist.spaces(edit self) -> Text {
  @pick(["", "", " ", "   ", "\t", "\u{a0}", " \u{3000}\t"]).replace(@separator, "")
}

// Returns the number of the line on which the row starts.
fn Typist.add_row(edit self, cells: [Text]) -> Int {
  while @rng.below(3) == 0 { @text += @pick(["", " ", "\t", " \u{a0} "]) + @line_end }
  line = @text.count("\n") + 1
  var written = List<Text>()
  for cell in cells {
    is_quoted = cell.contains(@separator) or cell.has('"') or cell.has('\n') or @rng.below(2) == 0
    content = if is_quoted { "\"{cell.replace("\"", "\"\"")}\"" } else { cell }
    written.push("{@spaces()}{content}{@spaces()}")
  }

  @text += written.join(@separator) + @line_end
  line
}

test "spaces change no cell and no line number, however a sheet is written" (seed: u64) {
  cells = ["car", "2.3", "a b", "a , b ; c \t d | e", "\" a \" , \"", "a\nb", "a \n \n b"]
  var typist = Typist(seed), expected = List<List<Text>>()
  for _ in 0..typist.rng.below(5) {
    var row: List<Text> = [typist.pick(cells), typist.pick(cells), typist.pick(["", "no"])]
    typist.rng.shuffle(edit row)
    line = typist.add_row(row)
    expected.push(row + ["line {line}: "])
    if typist.rng.below(4) == 0 { _ = typist.add_row(["", "", ""]) }
  }

  last_line = typist.spaces()
  expect read_rows(typist.text + last_line) == expected
}

test "any other text outside a cell's quotes is refused, with its line" (seed: u64) {
  var typist = Typist(seed)
  line = typist.text.count("\n") + 1
  cell = typist.pick([`"30" 0`, `"30"0`, `3 "0"`, `"3" "0"`, "\"3\"\u{a0}\"0\"", `x"30"`, `"30`])
  var row: List<Text> = ["car", "no", "{typist.spaces()}{cell}{typist.spaces()}"]
  typist.rng.shuffle(edit row)
  expect refusal(() => { _ = read_rows(typist.text + row.join(typist.separator)) }) is some(message)
    and message.starts_with("line {line}: ")
}
