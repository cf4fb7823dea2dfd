// Every gap's verdict in words, in a table that can be sorted by the shunting.
import fields
import extra/data_table
import ../desk
import ../explaining
import ../rules/placement
import ../rules/planner { Plan, Trial }
import ../rules/wagon { Wagon }
import ../shift
import ../wording

data GapRow { number: Int, position: Text, rule: Text, verdict: Text, minutes: Int? }

GapRow is fields.Fields

fn row_for(trial: Trial, wagons: [Wagon], late: Wagon) -> GapRow {
  number = wording.gap_number(trial.place.gap)
  position = wording.capitalized(wording.position(wagons, trial.place.gap))
  if trial.breaches.first() is some(breach) {
    verdict = explaining.breach(breach, placement.insert(wagons, late, trial.place))
    return GapRow { number, position, rule: breach.fault.rule.code, verdict, minutes: none }
  }

  verdict = "Permitted with {wording.spacers(trial.place)}."
  GapRow { number, position, rule: "", verdict, minutes: trial.minutes }
}

pub view GapList(plan: Plan, late: Wagon) {
  live rows = plan.gaps.map(trial => row_for(trial, shift.wagons, late))
  live columns = [
    data_table.column("number", "Gap", width: 80),
    data_table.column("position", "Where", sortable: false, width: 370),
    data_table.column("verdict", "Verdict", sortable: false),
    data_table.column("minutes", "Shunting", width: 110, numeric: true),
  ]
  live table = data_table.table(@rows, row => "{row.number}", @columns, is_paged: false)

  <section class="sheet gap-list full-width">
    <h2>"{plan.gaps.count(trial => trial.is_permitted())} of {plan.gaps.size} gaps permitted"</h2>
    <data_table.Table table={@table} label="Every gap">
      view cell(row, field) {
        match field {
          "number" => <button class="link" on.click={desk.show_gap(row.number - 1)}>
            "Gap {row.number}"
          </button>
          "position" => "{row.position}"
          "verdict" => <span class="outcome" class.permitted={row.rule.is_empty()}>
            if not row.rule.is_empty() { <span class="rule-code">{row.rule}</span> }
            <span>{row.verdict}</span>
          </span>
          else => if row.minutes is some(minutes) { "{minutes} min" }
        }
      }
    </data_table.Table>
  </section>
}
