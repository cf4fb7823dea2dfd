// The rulebook in full. Its numbers and marks are read from the rules, so the two can't drift
// apart.
import fields
import icons { Icon }
import extra/data_table
import widgets/dialog
import ../rules/line { Stop }
import ../rules/placement
import ../rules/rulebook { Rule, Separation }
import ../rules/shunting
import ../rules/wagon { Brakes, Kind, Mark }
import ../wording
import ./vehicles { BrakePlacard, Placard }

pub view RulebookSheet(on.close) {
  <dialog.Sheet side={:right} class="rulebook" aria-label="Rulebook" on.close={on.close()}>
    <header>
      <h2>"The rulebook"</h2>
      <button class="ghost icon" aria-label="Close" on.click={on.close()}>
        <Icon name={icons.x}/>
      </button>
    </header>
    <p class="muted">
      "It's invented, so don't run a real railway by it. Every rule applies on every leg."
    </p>
    <ul class="rules">
      for rule in Rule.all {
        <li><span class="rule-code">{rule.code}</span><span>{wording_of(rule)}</span></li>
      }
    </ul>
    <h3>"The line"</h3>
    <LineLimits/>
    <h3>"Placards"</h3>
    <Legend/>
    <h3>"Spacers"</h3>
    <p>
      "A spacer is a ballasted flat of {Kind.spacer.metres} m and {placement.spacer_tonnes} t, with working brakes. "
      "It counts toward every limit, and comes off with the wagon that it guards."
    </p>
    <h3>"Shunting"</h3>
    <ShuntingTimes/>
  </dialog.Sheet>
}

fn wording_of(rule: Rule) -> Text {
  match rule {
    :length =>
      "The train, with its {rulebook.engine_metres} m engine, is no longer than the leg allows."
    :weight => "The wagons weigh no more than the leg allows."
    :light_wagon => "A wagon under {rulebook.light_under_tonnes} t has at most {rulebook.max_tonnes_behind_light} t behind it."
    :brake_share => "The brakes hold the leg's share of the wagons' weight. Weak brakes hold half of their wagon, rounded down to a whole tonne."
    :last_wagon => "The last wagon's brakes aren't cut out."
    :unbraked_pair => "No two wagons with their brakes cut out are side by side."
    :engine => "Wagons needed between the engine and a load: {engine_clearances()}."
    :explosives => separation_rule(:explosives)
    :fire => separation_rule(:fire)
    :poison => separation_rule(:poison)
    :shifting => separation_rule(:shifting)
  }
}

fn engine_clearances() -> Text {
  marks = Mark.all.filter(mark => rulebook.clearance_from_engine(mark) > 0)
  wording.listed(marks.map(mark => "{rulebook.clearance_from_engine(mark)} if it's {mark.title}"))
}

fn separation_rule(separation: Separation) -> Text {
  others =
    Mark.all.filter(mark => rulebook.keeps_away(separation, mark)).map(mark => "“{mark.title}”")
  between = separation.between.with_noun("wagon", "wagons")
  "A load marked “{separation.hazard.title}” has at least {between} between it and any marked {wording.listed(others, last_link: "or")}."
}

data LegRow { stop: Text, length: Text, weight: Text, brakes: Text }

LegRow is fields.Fields

view LineLimits() {
  live rows = Stop.all.map(leg => LegRow {
    stop: "{wording.capitalized(leg.terrain)}, to {leg.title}",
    length: "{leg.max_metres} m",
    weight: "{leg.max_tonnes} t",
    brakes: "{leg.min_braked_percent}%",
  })

  live columns = [
    data_table.column("stop", "Leg", sortable: false, width: 280),
    data_table.column("length", "Length", sortable: false, numeric: true),
    data_table.column("weight", "Weight", sortable: false, numeric: true),
    data_table.column("brakes", "Brakes", sortable: false, numeric: true),
  ]
  live table = data_table.table(@rows, row => row.stop, @columns, is_paged: false)

  <data_table.Table table={@table} label="Each leg's limits"/>
}

view Legend() {
  <ul class="legend">
    for mark in Mark.all { <li><Placard mark={mark}/>{mark.title}</li> }
    for brakes in [Brakes.weak, Brakes.cut_out] {
      <li><BrakePlacard brakes={brakes}/>"brakes {brakes.title.lower_ascii()}"</li>
    }
  </ul>
}

view ShuntingTimes() {
  <p>
    "Coupling takes {shunting.coupling_minutes} minutes, and each spacer {shunting.minutes_per_spacer}. "
    "The shunter works from the quicker end, at {shunting.minutes_per_wagon} minutes for each wagon that's drawn aside, and {shunting.engine_minutes} more at the front to take the engine off. "
    "At a stop, each run of wagons that comes off takes a cut, and each cut that the late wagon adds costs {shunting.minutes_per_cut} minutes. "
    "A tie goes to the fewest spacers, and then to the gap nearest the rear."
  </p>
}
