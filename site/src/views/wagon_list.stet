// The chosen train in words, from the engine back.
import extra/data_table
import ../shift
import ./wagon_rows

pub view WagonList() {
  live rows = List.filled_by(shift.wagons.size, at => wagon_rows.row_for("{at}", shift.wagons[at]))
  live table = data_table.table(@rows, row => row.id, wagon_rows.columns(), is_paged: false)

  <section class="sheet listing wagon-list full-width">
    <h2>"The {shift.departure.time}, from the engine back"</h2>
    <data_table.Table table={@table} label="The train's wagons" empty="It's a bare engine."/>
  </section>
}
