// The wagons that are in no train, oldest first, with the trains that could take each one now.
import icons { Icon }
import extra/data_table
import ../desk
import ../refusals
import ../rules/advice
import ../rules/entry { Entry }
import ../shift
import ../wording
import ./wagon_rows

pub view WaitingList() {
  live count = shift.yard.waiting.size
  live struck = shift.yard.struck_off()

  <section class="sheet listing waiting-list full-width">
    <h2 id="waiting" tabindex="-1">
      if @count == 0 {
        "No wagon is waiting"
      } else {
        "{@count.with_noun("wagon is", "wagons are")} waiting"
      }
    </h2>
    if not @struck.is_empty() { <Offer entries={@struck}/> }
    if @count > 0 { <Entries entries={shift.yard.waiting}/> }
  </section>
}

// The wagons that were last struck off, and the button that puts them back.
view Offer(entries: [Entry]) {
  live names = wording.capitalized(wording.names(entries.map(entry => entry.wagon)))
  live is_one = entries.size == 1

  <div class="offer">
    <div role="status">
      <p>"{@names} {if @is_one { "was" } else { "were" }} struck off."</p>
      for at, reason in refusals.kept_out(shift.yard) key at {
        <p class="warning">{reason}</p>
      }
    </div>
    <button on.click={shift.put_back(entries)}>
      <Icon name={icons.undo_2}/>
      if @is_one { "Put it back" } else { "Put them back" }
    </button>
  </div>
}

view Entries(entries: [Entry]) {
  live rows = entries.map(entry => wagon_rows.row_for(entry.id, entry.wagon))
  live columns = wagon_rows.columns() + [
    data_table.column("room", "Has a place on", cell_class: "wrap", has_data: false),
    wagon_rows.buttons_column(),
  ]
  live table = data_table.table(@rows, row => row.id, @columns, is_paged: false, selectable: true)
  live ticked = entries.filter(entry => @table.selected.has(entry.id))

  <data_table.Table table={@table} label="The waiting list">
    view cell(row, field) {
      entry = entries.first_where(it => it.id == row.id) else return
      match field {
        "room" => <Room entry={entry}/>
        "actions" => <Buttons entry={entry}/>
        else => "{@table.cell_text(row, field)}"
      }
    }
  </data_table.Table>
  <footer class="row">
    <button disabled={@ticked.is_empty()} on.click={shift.strike_off(@ticked)}>
      "Strike off those ticked"
    </button>
  </footer>
}

view Room(entry: Entry) {
  live times = advice.trains_with_room(shift.yard, entry.wagon).map(it => "the {it.time}")

  <span class="room">
    if @times.is_empty() { "No train" } else { {wording.capitalized(wording.listed(@times))} }
  </span>
}

view Buttons(entry: Entry) {
  live name = wording.name(entry.wagon)

  <span class="row-buttons">
    <button class="small" aria-label="Place it: {@name}" on.click={desk.place(entry)}>
      "Place it"
    </button>
    <button
      class="ghost small"
      aria-label="Strike off {@name}"
      on.click={shift.strike_off([entry])}
    >
      "Strike off"
    </button>
  </span>
}
