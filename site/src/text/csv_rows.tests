// Reads the receipt's CSV back, so that a test can name its columns.
import csv

// The columns, in their order. receipt_lines.tests checks their headings.
pub data Row {
  tube: Text,
  verdict: Text,
  required: Text,
  allowed: Text,
  picked_up: Text,
  delivered: Text,
  warm: Text,
  too_cold: Text,
  unknown: Text,
  unsigned: Text,
  why: Text,
  warnings: Text,
  never_below: Text,
  never_above: Text,
  coldest: Text,
  warmest: Text,
}

// Returns a row for each tube, without the headings.
pub fn rows_in(spreadsheet: Str) -> List<Row> { csv.rows(spreadsheet, ',')[1..].map(row_of) }

fn row_of(cells: List<Text>) -> Row {
  [
    tube, verdict, required, allowed, picked_up, delivered, warm, too_cold, unknown, unsigned, why,
    warnings, never_below, never_above, coldest, warmest,
  ] = cells else panic("a row should have a cell for each column")
  Row {
    tube,
    verdict,
    required,
    allowed,
    picked_up,
    delivered,
    warm,
    too_cold,
    unknown,
    unsigned,
    why,
    warnings,
    never_below,
    never_above,
    coldest,
    warmest,
  }
}

pub fn Row.totals(self) -> List<Text> { [@warm, @too_cold, @unknown, @unsigned] }

pub fn Row.temperatures(self) -> List<Text> { [@never_below, @never_above, @coldest, @warmest] }
