// Drops the spaces that strict CSV refuses: those outside a quoted cell, and lines of nothing else.
// csv.repair would leave those lines, and no-break spaces.
import csv { Separator }
import unicode

// Each line keeps its number. Returns none if there's nothing to drop, which saves copying a large
// file. The text mustn't start with a byte-order mark.
pub fn tidy(text: Str, separator: Separator) -> Text? {
  // A quoted cell can hold separators and line breaks, and the spaces beside those are kept.
  var cuts = Cuts { text }, is_in_quotes = false, next_line = 0
  for whole_line in text.split('\n') {
    var start = next_line
    next_line += whole_line.size + 1
    line = whole_line.trim_suffix("\r")
    if not is_in_quotes and is_blank(line) { cuts.drop(start, start + line.size) }

    // Most lines can be passed over, even where every cell is quoted.
    if not line.has('"') or not (may_have_spaces(line) or has_odd_quotes(line)) { continue }
    for part in line.split(separator) {
      end = start + part.size
      (leading, rest) = unicode.split_prefix_where(part, is_space)
      (_, trailing) = unicode.split_suffix_where(rest, is_space)
      if not is_in_quotes { cuts.drop(start, start + leading.size) }
      if has_odd_quotes(part) { is_in_quotes = not is_in_quotes }
      if not is_in_quotes { cuts.drop(end - trailing.size, end) }
      start = end + 1
    }
  }

  cuts.finish()
}

pub fn is_blank(text: Str) -> Bool { unicode.trim(text).is_empty() }

fn may_have_spaces(text: Str) -> Bool { text.bytes.any(byte => byte is not '!'..='~') }
fn has_odd_quotes(text: Str) -> Bool { text.bytes.count(byte => byte == '"') % 2 == 1 }

// A stray carriage return may be meant to end a row, so it's left for the reader to refuse.
fn is_space(c: Char) -> Bool { c.is_space() and c != '\r' }

// `kept` has what's left of the text before `done`.
type Cuts { text: Str, kept: Text = "", done: Int = 0 }

fn Cuts.drop(edit self, start: Int, end: Int) {
  if start == end { return }
  @kept.add(@text[@done..start])
  @done = end
}

fn Cuts.finish(take self) -> Text? {
  if @done == 0 { none } else { @kept + @text[@done..] }
}
