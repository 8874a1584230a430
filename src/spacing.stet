// Drops the spaces that strict CSV refuses: those outside a quoted cell, and lines of nothing else.
// csv.repair would leave those lines, and no-break spaces.
import csv { Separator }
import unicode

// Each line keeps its number. Returns none if there's nothing to drop, which saves copying a large
// file. The text mustn't start with a byte-order mark.
pub fn tidy(text: Str, separator: Separator) -> Text? {
  var tidier = Tidier { cutter: Cutter { text }, separator }
  for whole_line in text.split('\n') {
    line = whole_line.trim_suffix("\r")
    tidier.read_line(line)
    tidier.cutter.keep(whole_line.size - line.size + "\n".size)
  }

  tidier.cutter.finish()
}

// A quoted cell can hold separators and line breaks, and the spaces beside those are kept.
type Tidier { cutter: Cutter, separator: Separator, is_in_quotes: Bool = false }

fn Tidier.read_line(edit self, line: Str) {
  if not @is_in_quotes and is_blank(line) {
    @cutter.drop(line.size)
  } else if can_pass_over(line) {
    @cutter.keep(line.size)
  } else {
    for position, part in line.split(@separator) {
      if position > 0 { @cutter.keep(1) }  // A separator is one byte.
      @read_part(part)
    }
  }
}

// The text between two separators is a whole cell, or just a part of a quoted one.
fn Tidier.read_part(edit self, part: Str) {
  (leading, rest) = unicode.split_prefix_where(part, is_space)
  (content, trailing) = unicode.split_suffix_where(rest, is_space)
  @read_spaces(leading)
  @cutter.keep(content.size)
  if has_odd_quotes(content) { @is_in_quotes = not @is_in_quotes }
  @read_spaces(trailing)
}

fn Tidier.read_spaces(edit self, spaces: Str) {
  if @is_in_quotes { @cutter.keep(spaces.size) } else { @cutter.drop(spaces.size) }
}

// For speed, most lines aren't split. That's safe if a line has an even number of quotes, so that
// it leaves `is_in_quotes` as it was, and no space that could be beside one. Spaces around an
// unquoted cell can stay, since the reader accepts them and `Sheet.cell` trims them.
fn can_pass_over(line: Str) -> Bool {
  not line.has('"') or (is_visible_ascii(line) and not has_odd_quotes(line))
}

// This rules out every kind of space, including those outside ASCII, without decoding the text.
fn is_visible_ascii(text: Str) -> Bool { text.bytes.all(byte => byte is '!'..='~') }

fn has_odd_quotes(text: Str) -> Bool { text.bytes.count(byte => byte == '"') % 2 == 1 }

pub fn is_blank(text: Str) -> Bool { unicode.trim(text).is_empty() }

// A stray carriage return may be meant to end a row, so it's left for the reader to refuse.
fn is_space(c: Char) -> Bool { c.is_space() and c != '\r' }

// Goes through a text from its start, and keeps or drops each run of bytes. Copying waits until
// something is dropped, so what's been kept is `copied`, if any, and then `text[run_start..at]`.
type Cutter { text: Str, copied: Text? = none, run_start: Int = 0, at: Int = 0 }

fn Cutter.keep(edit self, bytes: Int) { @at += bytes }

fn Cutter.drop(edit self, bytes: Int) {
  if bytes == 0 { return }
  run = @text[@run_start..@at]
  if edit @copied is some(copied) { copied.add(run) } else { @copied = run }
  @at += bytes
  @run_start = @at
}

// Returns none if nothing was dropped.
fn Cutter.finish(take self) -> Text? {
  copied = try take @copied
  copied + @text[@run_start..]
}
