// Reads weights that were copied from a spreadsheet. Each line has a powder's name, its book weight
// and perhaps its counted weight. Going by name means that a different order can't misplace one.
import unicode
import extra/data_table/clipboard_text
import ../../share/weights { Kg, Weight }
import ../../src/counts { Row }
import ../../src/weighing { Pasted }

pub data Reading { weights: List<Pasted> = [], problems: List<Text> = [] }

type BadLine { reason: Text }

pub fn read(text: Str, rows: [Row]) -> Reading {
  // A tab is hard to type into a field, so semicolons will do too.
  tabbed = if text.has('\t') { Text(text) } else { text.replace(";", "\t") }
  var reading = Reading {}
  for cells in clipboard_text.read(tabbed) {
    if cells.all(cell => cell.is_blank()) { continue }
    pasted = read_line(cells, rows, reading.weights) catch bad {
      reading.problems.push(bad.reason)
      continue
    }

    reading.weights.push(pasted)
  }

  reading
}

fn read_line(cells: [Text], rows: [Row], earlier: [Pasted]) -> Pasted {
  name = unicode.trim(cells[0])
  row = rows.first_where(it => unicode.name_key(it.name) == unicode.name_key(name))
    else fail BadLine { reason: "There's no powder called “{name}”." }
  if earlier.any(it => it.powder_id == row.powder_id) {
    fail BadLine { reason: "{row.name} is listed twice." }
  }

  if not (2 <= cells.size <= 3) {
    fail BadLine { reason: "{row.name} needs one or two weights." }
  }

  Pasted {
    powder_id: row.powder_id,
    book: read_weight(cells[1]),
    counted: read_weight(cells.get(2) else ""),
  }
}

// A comma is refused, since "1,250" is a different weight in different countries.
fn read_weight(cell: Str) -> Weight? {
  if cell.is_blank() { return none }
  if Kg.read(cell.trim()) is some(number) and Weight.of(number) is some(weight) { return weight }
  fail BadLine { reason: "“{cell.trim()}” isn't a weight in kilograms, such as 1250.5." }
}
