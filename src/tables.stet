// Finds the rows and cells of a page's tables, which may be nested and may lack closing tags.
import ./place { Place }

// A cell takes in any tables that are inside it.
pub data Cell { start: Place, end: Place }
pub data Row { cells: List<Cell> }

data OpenRow { cells: List<Cell> = [], cell_start: Place? = none }

// `outer` has the rows that the current one is inside.
pub type Tables { rows: List<Row> = [], current: OpenRow = OpenRow {}, outer: List<OpenRow> = [] }

pub fn Tables.new() -> Tables { Tables {} }

pub fn Tables.start_tag(edit self, name: Str, here: Place) {
  match name {
    "table" if @current.cell_start is not none => @outer.push(replace(edit @current, OpenRow {}))
    "table" | "thead" | "tbody" | "tfoot" | "tr" => @end_row(here)
    "td" | "th" => {
      @end_cell(here)
      @current.cell_start = here
    }
    else => {}
  }
}

pub fn Tables.end_tag(edit self, name: Str, here: Place) {
  match name {
    "table" => @end_table(here)
    "thead" | "tbody" | "tfoot" | "tr" => @end_row(here)
    "td" | "th" => @end_cell(here)
    else => {}
  }
}

// Returns the rows that have several cells.
pub fn Tables.finish(take self, end: Place) -> List<Row> {
  while not @outer.is_empty() { @end_table(end) }
  @end_row(end)
  @rows
}

fn Tables.end_table(edit self, here: Place) {
  @end_row(here)
  if @outer.pop() is some(row) { @current = row }
}

fn Tables.end_row(edit self, here: Place) {
  @end_cell(here)
  cells = replace(edit @current.cells, [])
  if cells.size > 1 { @rows.push(Row { cells }) }
}

fn Tables.end_cell(edit self, here: Place) {
  if @current.cell_start.take() is some(start) { @current.cells.push(Cell { start, end: here }) }
}
