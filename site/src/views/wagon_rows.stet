// A wagon as a row of a table, with the columns that every list of wagons has.
import fields
import extra/data_table
import ../rules/wagon { Wagon }
import ../wording

pub data WagonRow {
  id: Text,
  number: Text,
  kind: Text,
  marks: Text,
  weight: Text,
  brakes: Text,
  stop: Text,
}

pub WagonRow is fields.Fields

pub fn row_for(id: Str, wagon: Wagon) -> WagonRow {
  marks = wagon.marks.map(mark => mark.title).join(", ")
  WagonRow {
    id,
    number: "{wagon.number}",
    kind: wording.capitalized(wagon.kind.noun),
    marks: if marks.is_empty() { "none" } else { marks },
    weight: wording.weight(wagon.tonnes),
    brakes: wagon.brakes.title,
    stop: wagon.stop.title,
  }
}

// None can be sorted by, since a list's order is that of the train, or of the wait.
// row_buttons.css depends on these widths, and says what to change with them.
pub fn columns() -> List<data_table.Column> {
  [
    data_table.column("number", "Number", sortable: false, width: 80),
    data_table.column("kind", "Kind", sortable: false, width: 120),
    data_table.column("marks", "Marks", sortable: false, cell_class: "wrap"),
    data_table.column("weight", "Weight", sortable: false, width: 110, numeric: true),
    data_table.column("brakes", "Brakes", sortable: false, width: 135),
    data_table.column("stop", "Going to", sortable: false, width: 120),
  ]
}

pub fn buttons_column() -> data_table.Column { data_table.actions_column("Actions", width: 180) }
