// The marks of every train so far, in a table that can be sorted.
import fields
import extra/data_table { column }
import ./rules/order { pair_count }
import ./rules/shift { Entry }

data Row {
  train: Int,
  gap: Int,
  speed: Text,
  load: Text,
  drawn: Int,
  length: Int,
  shape: Int,
  order: Int,
}

Row is fields.Fields

fn row_of(entry: Entry) -> Row {
  Row {
    train: entry.slot + 1,
    gap: entry.gap.columns,
    speed: entry.pace.label + if entry.was_slowed { " (slowed)" } else { "" },
    load: entry.load.parts.map(part => part.prop.label).join(", "),
    drawn: entry.marks.percent_of_length,
    length: entry.marks.length,
    shape: entry.marks.shape,
    order: entry.marks.pairs_in_order(),
  }
}

const columns = [
  column("train", "Train"),
  column("gap", "Gap"),
  column("speed", "Speed"),
  column("load", "Load", sortable: false),
  column("drawn", "Drawn at", numeric: true),
  column("length", "Length", numeric: true),
  column("shape", "Shape", numeric: true),
  column("order", "Order", numeric: true),
]

pub view Logbook(entries: List<Entry>) {
  live table =
    data_table.table(entries.map(row_of), row => "{row.train}", columns, default_sort: "train")

  <section class="logbook">
    <h2>"Logbook"</h2>
    <data_table.Table table={@table} label="Logbook">
      view cell(row, field) {
        match field {
          "gap" => "{row.gap} cm"
          "drawn" => "{row.drawn}%"
          "order" => "{row.order} / {pair_count}"
          else => "{@table.cell_text(row, field)}"
        }
      }
    </data_table.Table>
  </section>
}
