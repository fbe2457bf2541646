// The record's shifts, newest first. Choosing one shows its report.
import fields
import extra/data_table { Query, column }
import ./game
import ./rules/record { FinishedShift }
import ./rules/shift { train_count }
import ./rules/summary { Summary }

data Row { number: Int, direction: Text, drawn: Int, length: Int, shape: Int, order: Int }
Row is fields.Fields

fn row_of(number: Int, shift: FinishedShift) -> Row {
  whole = Summary.of_shift(shift)
  Row {
    number,
    direction: shift.direction.label,
    drawn: whole.percent_of_length,
    length: whole.length,
    shape: whole.shape,
    order: whole.in_order,
  }
}

const columns = [
  column("number", "Shift"),
  column("direction", "Direction"),
  column("drawn", "Drawn at", numeric: true),
  column("length", "Length", numeric: true),
  column("shape", "Shape", numeric: true),
  column("order", "In order", numeric: true),
]

const first_page = Query { page_size: 10 }

// This outlasts the list, so that the player comes back from a report to the same page of it.
var query = first_page

pub fn reset() { @query = first_page }

pub view ShiftList(shifts: List<FinishedShift>) {
  live rows = List.filled_by(shifts.size, i => row_of(i + 1, shifts[i]))
  live table = data_table.table(
    @rows,
    row => "{row.number}",
    columns,
    query: @query,
    default_sort: "-number",
    on.query: @query = value,
  )

  <section class="shifts">
    <h2>"Shifts"</h2>
    <data_table.Table table={@table} label="Shifts" cards={false}>
      view cell(row, field) {
        match field {
          "number" => <button class="link row-link" on.click={game.show_past(row.number)}>
            "Shift {row.number}"
          </button>
          "drawn" => "{row.drawn}%"
          "order" => "{row.order} of {train_count}"
          else => "{@table.cell_text(row, field)}"
        }
      }
    </data_table.Table>
    if shifts.size > first_page.page_size {
      <data_table.Footer table={@table} label="Pages of shifts"/>
    }
  </section>
}
