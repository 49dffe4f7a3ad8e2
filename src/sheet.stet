// What the CSV files that the coach types have in common.
import csv

pub data Invalid { line: Int, problem: Text }

pub Invalid is Shown {
  fn text(self) -> Text { "line {@line}: {@problem}" }
}

// Moves to the next row that has something in it, and returns false if there's none.
pub fn next_filled(edit rows: csv.Reader) -> Bool {
  while rows.next() {
    if not rows.row.all(cell => cell.is_blank()) { return true }
  }

  false
}
