// Reads weights that were copied from a spreadsheet. Each line has a powder's name, its book weight
// and perhaps its counted weight. Going by name means that a different order can't misplace one.
import unicode
import extra/data_table/clipboard_text
import ../../share/weights { Kg, Weight }
import ../../src/counts { Row }
import ../../src/weighing { Pasted }

pub data Reading { weights: List<Pasted> = [], problems: List<Text> = [] }

type BadLine { reason: Text }

// `groups_with_point` is whether the reader writes a million as 1.000.000.
pub fn read(text: Str, rows: [Row], groups_with_point: Bool = false) -> Reading {
  // A tab is hard to type into a field, so semicolons will do too.
  tabbed = if text.has('\t') { Text(text) } else { text.replace(";", "\t") }
  var reading = Reading {}
  for cells in clipboard_text.read(tabbed) {
    if cells.all(cell => cell.is_blank()) { continue }
    pasted = read_line(cells, rows, reading.weights, groups_with_point) catch bad {
      reading.problems.push(bad.reason)
      continue
    }

    reading.weights.push(pasted)
  }

  reading
}

fn read_line(cells: [Text], rows: [Row], earlier: [Pasted], groups_with_point: Bool) -> Pasted {
  name = unicode.trim(cells[0])
  row = rows.first_where(it => unicode.name_key(it.name) == unicode.name_key(name))
    else fail BadLine { reason: "There's no powder called “{name}”." }
  if earlier.any(it => it.powder_id == row.powder_id) {
    fail BadLine { reason: "{row.name} is listed twice." }
  }

  if not (2 <= cells.size <= 3) {
    fail BadLine { reason: "{row.name} needs one or two weights." }
  }

  Pasted {
    powder_id: row.powder_id,
    book: read_weight(cells[1], groups_with_point),
    counted: read_weight(cells.get(2) else "", groups_with_point),
  }
}

// A comma is refused, since "1,250" is a different weight in different countries. So is "1.250", in
// those that group thousands with a point.
fn read_weight(cell: Str, groups_with_point: Bool) -> Weight? {
  if cell.is_blank() { return none }
  text = cell.trim()
  if groups_with_point and could_be_thousands(text) {
    fail BadLine {
      reason: "“{text}” could be two weights. Leave out the point if it marks thousands, or else add a 0 at the end.",
    }
  }

  if Kg.read(text) is some(number) and Weight.of(number) is some(weight) { return weight }
  fail BadLine { reason: "“{text}” isn't a weight in kilograms, such as 1250.5." }
}

fn could_be_thousands(text: Str) -> Bool {
  (whole, some(rest)) = text.cut('.') else return false
  rest.size == 3 and whole.to_int() is some(1..=999)
}
