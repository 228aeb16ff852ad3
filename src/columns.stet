// Measures indentation as Markdown does, in columns, with a tab stop at every fourth.

pub const blanks = ascii_set(" \t")
pub const code_indent = 4  // This is also how far a note's later lines are indented.

// A place in a line. Indentation is counted in columns, so it can be partway through a tab.
pub data Cursor { line: Str, at: Int = 0, column: Int = 0, tab_columns_left: Int = 0 }

fn width(byte: u8, column: Int) -> Int {
  if byte == '\t' { 4 - column % 4 } else { 1 }
}

pub fn Cursor.content_at(self) -> Int { @line.bytes.skip(@at, blanks) }

pub fn Cursor.content(self) -> Str { @line[@content_at()..] }

pub fn Cursor.indent(self) -> Int {
  var column = @column + @tab_columns_left
  for byte in @line[@at..@content_at()].bytes { column += width(byte, column) }
  column - @column
}

// Moves on by this many columns, or to the end of the line.
pub fn Cursor.advance(edit self, columns: Int) {
  for _ in 0..columns {
    if @tab_columns_left == 0 {
      byte = @line.get(@at) else return
      @tab_columns_left = width(byte, @column)
      @at += 1
    }

    @tab_columns_left -= 1
    @column += 1
  }
}

pub fn Cursor.text_until(self, end: Int) -> Text { " ".repeat(@tab_columns_left) + @line[@at..end] }

// Like `text_until`, with the spaces that each tab stands for.
pub fn Cursor.columns_until(self, end: Int) -> Text {
  var text = " ".repeat(@tab_columns_left)
  for index, part in @line[@at..end].split('\t').list() {
    if index > 0 { text.add(" ".repeat(width('\t', @column + text.size))) }
    text.add(part)
  }

  text
}

pub fn indentation(line: Str) -> Int { Cursor { line }.indent() }
