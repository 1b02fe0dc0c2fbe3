// Each powder's difference from the book, before and after the accepted batches.
import fields
import extra/data_table
import ../../share/weights { Kg }
import ../../src/counts { Sheet }
import ../../src/reviews { Review }
import ./differences { Difference, Verdict }
import ./parts { Figure }

data Row {
  id: Text,
  name: Text,
  book: Kg,
  counted: Kg,
  difference: Kg,
  used: Kg,
  left: Kg,
  tolerance: Kg,
}

Row is fields.Fields

fn row_for(row: counts.Row, review: Review) -> Row? {
  (book, counted) = (try row.book, try row.counted)
  (difference, left) = (counted - book, -(try review.left.get(row.powder_id)).missing)
  Row {
    id: row.powder_id,
    name: row.name,
    book,
    counted,
    difference,
    used: left - difference,
    left,
    tolerance: row.tolerance,
  }
}

pub view ReviewTable(review: Review, sheet: Sheet) {
  live rows = sheet.rows.filter_map(row => row_for(row, review))
  live columns = [
    data_table.column("name", "Powder", width: 200, cell_class: "wrap"),
    data_table.column("book", "Book", width: 115),
    data_table.column("counted", "Counted", width: 115),
    data_table.column("difference", "Difference", width: 115, cell_class: "wide-only"),
    data_table.column("used", "In batches", width: 115),
    data_table.column("left", "Left", width: 115),
    data_table.column("tolerance", "Tolerance", width: 115, cell_class: "wide-only"),
    data_table.column("verdict", "Result", width: 180, cell_class: "card-top", has_data: false),
  ]
  live table =
    data_table.table(@rows, row => row.id, @columns, default_sort: "difference", is_paged: false)

  <section>
    <hgroup><h2>"Powder by powder"</h2><p>"In kilograms."</p></hgroup>
    <data_table.Table table={@table} label="Differences">
      view cell(row, field) {
        match field {
          "name" => "{row.name}"
          "book" => <Figure weight={row.book}/>
          "counted" => <Figure weight={row.counted}/>
          "difference" => <Difference weight={row.difference}/>
          "used" => <Figure weight={row.used}/>
          "left" => <strong><Difference weight={row.left}/></strong>
          "tolerance" => <Figure weight={row.tolerance}/>
          else => <Verdict gap={row.left} tolerance={row.tolerance}/>
        }
      }
    </data_table.Table>
  </section>
}
