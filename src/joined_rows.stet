// Notices rows that have been joined into one cell. A lone quote mark, such as a ditto mark, opens
// a cell that runs on to the next one. That's valid CSV, so it only shows in what the cell holds.
//
// The two checks differ over a CR with no LF. The CSV reader never ends a row at one, so it can't
// show that a heading ran on from one row to another. But an editor may show it as a line break, so
// it counts as one in a cell that has a whole row's separators as well.
import csv

// True if a cell has a line break, and as many separators as divide this many columns.
pub fn has_taken_in_a_row(cells: [Text], columns: Size, separator: csv.Separator) -> Bool {
  cells.any(cell => {
    (cell.has('\n') or cell.has('\r'))
      and cell.bytes.count(byte => byte == separator) >= columns - 1
  })
}

// Headings that have taken in part of a row seem to be more than they are, and then no cell may
// have enough separators to show it. So a heading is also suspected if it lies between ditto marks.
pub fn are_headings_joined(headings: [Text], separator: csv.Separator) -> Bool {
  has_taken_in_a_row(headings, headings.size, separator)
    or headings.any(heading => is_between_ditto_marks(heading, separator))
}

// A ditto mark is alone in its cell, so a separator or the end of a line comes right after the one
// that opens this cell, and right before the one that closes it. The reader has dropped the marks,
// which leaves those as the cell's first and last characters.
fn is_between_ditto_marks(cell: Str, separator: csv.Separator) -> Bool {
  cell.has('\n')
    and [cell[0], cell[cell.size - 1]].all(byte => byte == separator or byte is '\r' | '\n')
}
