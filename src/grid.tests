// A CSV file as rows of cells, for tests that damage some of them. It splits at every comma, even
// one in quotes, so whatever isn't changed is written back as it was.
pub data Grid { rows: List<List<Text>> }

pub fn Grid.of(file: Str) -> Grid {
  Grid { rows: file.lines().map(line => line.split(',').map(text => "{text}")) }
}

// Rows and columns count from 0, so the header is row 0.
pub fn Grid.with_cell(self, row: Size, column: Size, text: Str) -> Grid {
  var rows = copy @rows
  rows[row][column] = text
  Grid { rows }
}

// Returns the row, the column and the text of each cell, in the file's order.
pub fn Grid.cells(self) -> List<(Size, Size, Text)> {
  var cells = List<(Size, Size, Text)>()
  for row, texts in @rows {
    for column, text in texts { cells.push((row, column, text)) }
  }

  cells
}

pub fn Grid.lines(self) -> List<Text> { @rows.map(cells => cells.join(",")) }

pub fn Grid.text(self) -> Text { @lines().join("\n") + "\n" }
