// The draft of a train: what it breaks, its wagons, and the ways to change them.
import icons { Icon }
import extra/data_table
import ../drafting
import ../explaining
import ../refusals
import ../rules/draft { Draft }
import ../rules/findings
import ../rules/inspection
import ../rules/wagon { Wagon }
import ../shift
import ../wording
import ./reason { Reason }
import ./wagon_form { WagonForm }
import ./wagon_rows

pub view DraftSheet(draft: Draft) {
  live wagons = draft.wagons()
  live objection = shift.yard.objection(draft)

  <section class="sheet listing draft full-width">
    <hgroup>
      <p class="eyebrow">"Draft"</p>
      <h2 id="draft" tabindex="-1">"Correcting the {draft.departure.time}"</h2>
      <p class="muted totals">
        "{@wagons.size.with_noun("wagon", "wagons")}, at {inspection.metres(@wagons)} m and {wording.weight(inspection.tonnes(@wagons))}."
      </p>
    </hgroup>
    <Findings wagons={@wagons}/>
    <Wagons wagons={@wagons}/>
    if not draft.to_wait().is_empty() {
      <p class="taken-out">
        "Taken out, to wait once it's saved: {wording.names(draft.to_wait())}."
      </p>
    }
    if @objection is some(objection) {
      <p class="alert warning" role="status">{refusals.objection(objection, draft.departure)}</p>
    }
    <footer class="row">
      <button on.click={drafting.open_form(none)}><Icon name={icons.plus}/>"Add a wagon"</button>
      <button disabled={@wagons.is_empty()} on.click={drafting.take_out_all()}>
        "Take out all"
      </button>
      <button class="end" on.click={drafting.close()}>"Cancel"</button>
      <button class="primary" disabled={@objection is some(:unfit)} on.click={drafting.save(draft)}>
        <Icon name={icons.check}/>"Save"
      </button>
    </footer>
  </section>
  if drafting.form is some(form) { <WagonForm form={form} wagons={@wagons}/> }
}

// This stands in for the draft while another train is chosen.
pub view DraftReminder(draft: Draft) {
  <p class="alert reminder full-width">
    <span>"A draft of the {draft.departure.time} is open."</span>
    <button class="link" on.click={drafting.go_back()}>"Back to the draft"</button>
  </p>
}

view Findings(wagons: [Wagon]) {
  live found = findings.of(wagons)

  <div class="findings" class.fit={@found.is_empty()} role="status">
    if @found.is_empty() {
      <p>"It keeps every rule on every leg."</p>
    } else {
      <ul>
        for finding in @found key finding.rule {
          <Reason rule={finding.rule} words={explaining.finding(finding, wagons)}/>
        }
      </ul>
      <p>{explaining.cures(wagons)}</p>
    }
  </div>
}

view Wagons(wagons: [Wagon]) {
  // The number is in the id so that a wagon never inherits the buttons of one that's just gone.
  live rows =
    List.filled_by(wagons.size, at => wagon_rows.row_for("{at}/{wagons[at].number}", wagons[at]))
  live columns = wagon_rows.columns() + [wagon_rows.buttons_column()]
  live table = data_table.table(@rows, row => row.id, @columns, is_paged: false)

  <data_table.Table table={@table} label="The draft's wagons" empty="It's a bare engine.">
    view cell(row, field) {
      at = @rows.find(row) else return
      match field {
        "actions" => if wagons[at].kind != :spacer { <Buttons wagon={wagons[at]}/> }
        else => "{@table.cell_text(row, field)}"
      }
    }
  </data_table.Table>
}

view Buttons(wagon: Wagon) {
  live name = wording.name(wagon)

  <span class="row-buttons">
    <button class="small" aria-label="Correct {@name}" on.click={drafting.open_form(copy wagon)}>
      "Correct"
    </button>
    <button
      class="ghost small"
      aria-label="Take out {@name}"
      on.click={drafting.take_out(wagon.number)}
    >
      "Take out"
    </button>
  </span>
}
