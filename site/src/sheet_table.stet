// A count's weights, beside the stock book's.
import fields
import extra/data_table
import ../../share/weights { Kg, Weight }
import ../../src/counts { Sheet }
import ../../src/weighing { Confirmation }
import ./differences { Difference, Verdict, difference }
import ./missed_edits { MissedEdits }
import ./parts { Figure }
import ./unsaved_weights { CountId }
import ./weigh_again { WeighAgain }
import ./weight_field { WeightField }

data Row {
  id: Text,
  name: Text,
  tolerance: Weight,
  book: Weight?,
  counted: Weight?,
  difference: Kg?,
  to_weigh_again: Weight?,
}

Row is fields.Fields { writes_null = true }

fn Row.new(row: counts.Row) -> Row {
  counts.Row { powder_id, name, tolerance, book, counted, .. } = row
  Row {
    id: powder_id,
    name,
    tolerance,
    book,
    counted,
    difference: difference(row),
    to_weigh_again: row.doubted,
  }
}

pub view SheetTable(sheet: Sheet, may_edit: Bool) {
  live count = CountId.of(sheet)
  live rows = sheet.rows.map(row => Row(row))
  live is_returned = sheet.status is :returned
  live columns = [
    data_table.column("name", "Powder", cell_class: "wrap"),
    data_table.column("book", "Book (kg)", sortable: false),
    data_table.column("counted", "Counted (kg)", sortable: false),
    data_table.column(
      "weigh_again",
      "To check",
      hidden: not @is_returned,
      width: 240,
      has_data: false,
    ),
    data_table.column("difference", "Difference (kg)"),
    data_table.column("tolerance", "Tolerance (kg)", cell_class: "wide-only"),
    data_table.column("verdict", "Result", width: 180, cell_class: "card-top", has_data: false),
  ]

  // A table with no pages drops the rows that are scrolled away, along with any unsaved typing.
  var query = data_table.Query { page_size: 500 }
  live table = data_table.table(@rows, row => row.id, @columns, @query, on.query: @query = value)

  // Unsaved typing goes when its field does, and would no longer stop the hand-in. So its row
  // stays, above the others, even if it doesn't match the search or is on another page.
  live held = List
    .filled_by(@rows.size, position => position)
    .filter(
      position => @count.has_unsaved(@rows[position].id) and not @table.positions.has(position)
    )
  live drawn = (@held + @table.positions).filter_map(position => @table.row_at(position))

  <MissedEdits/>
  <data_table.Search table={@table} label="Find a powder"/>
  <data_table.Table table={@table} label="Weights">
    view body() {
      for index, drawn_row in @drawn key drawn_row.id {
        <data_table.TableRow table={@table} index={index} row={drawn_row}>
          view cell(row, field) {
            <Cell
              count={@count}
              returns={sheet.returns}
              row={row}
              field={field}
              may_edit={may_edit}
            />
          }
        </data_table.TableRow>
      }
    }
  </data_table.Table>
  if @table.page_count > 1 { <data_table.Footer table={@table}/> }
}

view Cell(count: CountId, returns: Int, row: Row, field: Str, may_edit: Bool) {
  match field {
    "name" => "{row.name}"
    "book" if may_edit => <WeightField
      count={count}
      powder_id={row.id}
      name={row.name}
      column={:book}
      weight={row.book}
    />
    "counted" if may_edit => <WeightField
      count={count}
      powder_id={row.id}
      name={row.name}
      column={:counted}
      weight={row.counted}
    />
    "book" => <Figure weight={row.book}/>
    "counted" => <Figure weight={row.counted}/>
    "weigh_again" => if row.to_weigh_again is some(counted) {
      <WeighAgain
        name={row.name}
        confirmation={Confirmation {
          month: count.month,
          serial: count.serial,
          returns,
          powder_id: row.id,
          counted,
        }}
        may_confirm={may_edit}
      />
    }
    "difference" => <Difference weight={row.difference}/>
    "tolerance" => <Figure weight={row.tolerance}/>
    else => <Verdict gap={row.difference} tolerance={row.tolerance}/>
  }
}
