// A CSV file that staff have filled in. Every bad row is reported, and then none of it is used.
import csv
import unicode

pub data Problem { line: Size, message: Text }
pub data Refused { problems: List<Problem> }

pub fn by_line(problems: [Problem]) -> Refused {
  Refused { problems: problems.sorted_by(problem => problem.line) }
}

// What's wrong with the row that's being read.
pub data BadRow { message: Text }

pub fn bad_row(take message: Text) -> BadRow { BadRow { message } }

// `prefilled` has those of the optional columns that the command writes on every row.
pub data Columns { required: [Str], optional: [Str], prefilled: [Str] = [] }

pub type Cells { reader: read csv.Reader }

pub fn Cells.line(self) -> Size { @reader.line }

// An optional column that's left out reads as blank.
pub fn Cells.optional(self, column: Str) -> Str { unicode.trim(@reader.get(column) else "") }

pub fn Cells.required(self, column: Str) -> Str {
  cell = @optional(column)
  if cell.is_empty() { fail bad_row("{column} is blank") }
  cell
}

pub fn each_row(text: Str, columns: Columns, handle: fn(Cells) fails BadRow) {
  // The sheet is only accepted if it was read to its end, and no row was bad.
  claim if succeeds { last csv.Reader.next returned false }
  claim if succeeds { handle_row never failed }

  var problems = List<Problem>()
  {
    var reader = csv.named_reader(text, ',')
    reader.rename_columns(name => name.trim().lower_ascii())
    check_header(reader.names, reader.line, columns)
    while reader.next() {
      invariant if problems.is_empty() { handle_row never failed }

      if reader.row.all(cell => cell.is_blank()) { continue }
      handle_row(Cells { reader }, columns, handle) catch bad {
        problems.push(Problem { line: reader.line, message: bad.message })
      }
    }
  } catch csv.ParseError(e) {
    problems.push(Problem { line: e.line, message: "{e.kind.message()}" })
  }

  if not problems.is_empty() { fail Refused { problems } }
}

fn handle_row(cells: Cells, columns: Columns, handle: fn(Cells) fails BadRow) {
  if cells.may_hide_a_row(columns) {
    fail bad_row("a quote runs over what may be another row; remove it, or the cell's line breaks")
  }

  handle(cells)
}

// Two stray quotes in one column, such as ditto marks, make one cell of all that's between them.
// That's valid CSV, but it loses rows. Such a cell has a line break, and the commas of at least a
// row's required and prefilled cells.
fn Cells.may_hide_a_row(self, columns: Columns) -> Bool {
  @reader.row.any(cell => {
    (cell.has('\n') or cell.has('\r')) and cell.count(",") >= @filled_count(columns) - 1
  })
}

fn Cells.filled_count(self, columns: Columns) -> Int {
  columns.required.size + columns.prefilled.count(column => @reader.get(column) is not none)
}

// An unknown column is refused, since a misspelled "reported" would change marks without a word.
fn check_header(names: [Text], line: Size, columns: Columns) {
  var messages = List<Text>()
  for column in columns.required {
    if not names.any(name => name == column) { messages.push("the column \"{column}\" is missing") }
  }

  for name in names {
    if not (columns.required.has(name) or columns.optional.has(name)) {
      messages.push("the column \"{name}\" is unknown")
    }
  }

  if not messages.is_empty() {
    fail Refused { problems: messages.map(message => Problem { line, message }) }
  }
}
